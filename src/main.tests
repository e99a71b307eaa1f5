import server/scenarios { CommandResult, run_command }

fn with_tool(scene: fn()) { scenarios.run(main, autostart: false, scene) }

test "the default run shows reads, holdups and both kinds of outage" with scenarios {
  with_tool(() => {
    result = run_command("--duration 1s")
    expect result.exit_code == 0 and result.stderr == ""
    for part in ["read   A at", "held by", "crashes", "restarts", "stops hearing", "done "] {
      expect result.stdout.contains(part)
    }
  })
}

test "a chosen crash holds every region back, and replaces the random outages" with scenarios {
  with_tool(() => {
    lines = run_command("--duration 1s --crash B1@100ms..900ms --reads off").stdout
      .lines()
      .map(line => "{line}")
    expect lines[0] == "  0.100s  fault  B1 crashes"
    expect lines[1].ends_with("held by A1, waiting on B")
    expect lines[2].ends_with("held by B1, which is down")
    expect lines[3].ends_with("held by C1, waiting on B")
    expect lines[4] == "  0.900s  repair B1 restarts"
    expect lines.count(line => line.contains("fault ")) == 1
  })
}

test "--reads all prints every read that the summary counts" with scenarios {
  with_tool(() => {
    output = run_command("--duration 500ms --reads all").stdout
    expect output.contains(" and {output.count("  read   ")} reads.")
  })
}

test "a read asks for every record if there are too few" with scenarios {
  with_tool(() => {
    expect run_command("--duration 200ms --keys 2 --read-size 5 --outages 0").stdout
      .contains(": k0=")
  })
}

table Mistake   | arguments: Str                | complaint: Str {
  no_regions    | "--regions 0"                 | "must be at least 1"
  too_lossy     | "--loss 101"                  | "must be from 0 to 100"
  no_heartbeat  | "--heartbeat 0s"              | "must be at least 1ms"
  negative_skew | "--skew=-1s"                  | "has to be a length of time"
  huge_skew     | "--skew 9000h"                | "must be from 0s to 365d"
  unknown_shard | "--crash D0@1s..2s"           | "there's no such shard or region"
  local_cut     | "--cut A:A1@1s..2s"           | "expected a region, a colon and a shard or region elsewhere"
  too_many      | "--clients 72057594037927936" | "too many shards or clients"
  many_outages  | "--outages 72057594037927936" | "--outages"
  late_outage   | "--crash A0@1s..5s"           | "an outage has to end within --duration, which is 4s"
}

test "a wrong option is refused with exit code 2" with scenarios {
  mistake = each(Mistake.all)
  with_tool(() => {
    result = run_command(mistake.arguments)
    expect result.exit_code == 2
      and result.stdout == ""
      and result.stderr.contains(mistake.complaint)
  })
}
