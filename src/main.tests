// The options and the exit codes. The command's other tests are in end_to_end/, by subject, and use
// the helpers here.
import server/scenarios { CommandResult, run_command, write_file }
import /src/layout { Place }
import /src/simulator/simulation { cut_for_good }

pub fn with_tool(scene: fn()) { scenarios.run(main, autostart: false, scene) }

pub fn expect_output(arguments: Str, lines: Str) {
  with_tool(() => {
    expect run_command(arguments) == CommandResult { exit_code: 0, stdout: "{lines}\n" }
  })
}

pub fn run_script(arguments: Str, steps: Str) -> CommandResult {
  write_file("steps.txt", steps)
  run_command("--script steps.txt {arguments}")
}

pub fn expect_script(arguments: Str, steps: Str, lines: Str) {
  with_tool(() => {
    expect run_script(arguments, "{steps}\n") == CommandResult { exit_code: 0, stdout: "{lines}\n" }
  })
}

pub fn expect_brief(arguments: Str, steps: Str, rows: Str) {
  expect_script("--brief {arguments}", steps, rows)
}

pub fn expect_refusal(result: CommandResult, complaint: Str) {
  expect result.exit_code == 2 and result.stdout == "" and result.stderr.contains(complaint)
}

test "the default run shows reads, holdups and both kinds of outage" with scenarios {
  with_tool(() => {
    result = run_command("--duration 1s")
    expect result.exit_code == 0 and result.stderr == ""
    for part in ["read   A at", "held by", "crashes", "restarts", "stops hearing", "done "] {
      expect result.stdout.contains(part)
    }
  })
}

test "a read asks for --read-size records" with scenarios {
  with_tool(() => {
    output = run_command("--duration 200ms --outages 0 --read-size 5 --reads all").stdout
    reads = output.lines().filter(line => line.contains("  read   "))
    expect reads.size > 0 and reads.all(line => line.cut('(').0.count("=") == 5)
  })
}

test "a read asks for every record if there are too few" with scenarios {
  with_tool(() => {
    expect run_command("--duration 200ms --keys 2 --read-size 5 --outages 0").stdout
      .contains(": k0=")
  })
}

test "each option goes to its own part of the plan" {
  options = Options {
    seed: 11,
    duration: 12s,
    regions: 2,
    shards: 3,
    clients: 4,
    keys: 5,
    read_size: 6,
    heartbeat: 7ms,
    delay: 8ms,
    skew: 9ms,
    loss: 13,
    repeats: 14,
    crash: ["B2@1s..2s"],
    cut: ["B:A1@3s..4s"],
    outages: none,
    every: 15ms,
  }

  expect options.plan() == Plan {
    seed: 11,
    layout: Layout { regions: 2, shards: 3 },
    clients: :drawn(Workload { clients_per_region: 4, keys: 5, keys_per_read: 6 }),
    conditions: Conditions { delay: 8ms, skew: 9ms, loss: 13, repeats: 14 },
    outages: [
      Outage { fault: :crash(Place { region: 1, shard: 2 }), start: 1s, end: 2s },
      Outage { fault: :cut(1, Place { region: 0, shard: 1 }), start: 3s, end: 4s },
    ],
    duration: 12s,
    heartbeat: 7ms,
    status_interval: 15ms,
  }

  expect Options { ..options, outages: 3 }.plan().outages.size == 5
}

test "with none chosen there are two outages, which the seed picks" {
  options = Options { crash: [], cut: [], outages: none }
  expect options.plan().outages.size == 2
  expect options.plan().outages != Options { ..options, seed: 2 }.plan().outages
}

test "--loss only loses messages, and --repeats only repeats them" with scenarios {
  with_tool(() => {
    lossy = run_command("--duration 200ms --outages 0 --loss 50 --repeats 0").stdout
    expect lossy.contains(" lost and 0 repeated.") and not lossy.contains(", 0 lost")

    echoing = run_command("--duration 200ms --outages 0 --loss 0 --repeats 50").stdout
    expect echoing.contains(", 0 lost and ") and not echoing.contains(" 0 repeated.")
  })
}

// What main does, but with a link that never comes back.
fn main_that_breaks_a_rule() -> u8 {
  options = Options { duration: 200ms, regions: 2, shards: 1, crash: [], cut: [], outages: 0 }
  var run = Simulation.new(options.plan() catch _ { panic("the options are valid") })
  cut_for_good(edit run)
  run_to_end(run, :off)
}

test "a run that breaks a rule says which, exits with 1, and prints no all-clear" with scenarios {
  scenarios.run(main_that_breaks_a_rule, autostart: false, () => {
    result = run_command("")
    expect result.exit_code == 1
    expect result.stderr.starts_with("stableline: at ")
      and result.stderr.ends_with(", the regions didn't come to agree after the faults stopped\n")
    expect result.stdout.contains("  calm ")
    for part in ["  done ", "No read showed", "No line moved"] {
      expect not result.stdout.contains(part)
    }
  })
}

table Mistake   | arguments: Str                       | complaint: Str {
  no_regions    | "--regions 0"                        | "must be at least 1"
  too_lossy     | "--loss 101"                         | "must be from 0 to 100"
  no_heartbeat  | "--heartbeat 0s"                     | "must be at least 1ms"
  negative_skew | "--skew=-1s"                         | "has to be a length of time"
  huge_skew     | "--skew 9000h"                       | "must be from 0s to 365d"
  unknown_shard | "--crash D0@1s..2s"                  | "there's no such shard or region"
  local_cut     | "--cut A:A1@1s..2s"                  | "expected a region, a colon and a shard or region elsewhere"
  too_many      | "--clients 72057594037927936"        | "too many shards or clients"
  many_outages  | "--outages 72057594037927936"        | "--outages"
  only_brief    | "--brief"                            | "--brief needs --script"
  late_outage   | "--crash A0@1s..5s"                  | "an outage has to end within --duration, which is 4s"
  late_cut      | "--duration 2s --cut A:B@1s..2001ms" | "an outage has to end within --duration, which is 2s"
}

test "a wrong option is refused with exit code 2" with scenarios {
  mistake = each(Mistake.all)
  with_tool(() => expect_refusal(run_command(mistake.arguments), mistake.complaint))
}

test "a script's rows come among the others, and the summary counts them" with scenarios {
  with_tool(() => {
    result = run_script(
      "--regions 2 --shards 2 --duration 1s --crash A1@0s..200ms",
      "100ms ann@A write k1=photo\n600ms bob@B read k1 k0\n",
    )

    rows = """
        0.000s  fault  A1 crashes
        0.200s  repair A1 restarts
        0.201s  write  A by ann: k1=photo
        0.500s  line   A at 0.420s, 0.134s behind, held by A0, waiting on B
        0.500s  line   B at 0.445s, 0.110s behind, held by B0, waiting on A
        0.625s  read   B at 0.555s by bob: k0=- k1=photo
        1.000s  calm   the clients start nothing new, and no more messages are lost
        1.000s  line   A at 0.910s, 0.144s behind, held by A0, waiting on B
        1.000s  line   B at 0.965s, 0.090s behind, held by B0, waiting on A
        1.050s  done   every region shows the same records, and has dropped its old versions

      1 write and 1 read. Of 1,169 messages, 151 lost and 23 repeated.
      No read showed an effect without its cause. With no line, 0 would have.
      No line moved backward or passed an undelivered update.
      """

    expect result == CommandResult { exit_code: 0, stdout: "{rows}\n" }
  })
}

test "every kind of step has its row when it finishes" with scenarios {
  expect_script(
    "--regions 2 --shards 2 --duration 3s --every 1800ms "
      + "--cut A:B0@0s..2s --crash B1@300ms..400ms",
    """
      100ms ann@A write k0=private
      100ms ann@A write k1=photo
      100ms bob@B read k1 k0 until 1500ms
      1s ann@A move B
      1s ann@B read k0 k1
      1.2s kept k1
      """,
    """
        0.000s  fault  B0 stops hearing from A
        0.101s  write  A by ann: k0=private
        0.103s  write  A by ann: k1=photo
        0.300s  fault  B1 crashes
        0.400s  repair B1 restarts
        1.200s  kept   k1: A=photo B=photo
        1.504s  read   B at 0.000s by bob: k0=- k1=-  (withholds k1=photo, whose cause k0=private hasn't arrived)  (began again)
        1.800s  line   A at 1.704s, 0.170s behind, held by A0, waiting on B
        1.800s  line   B at 0.000s, 1.874s behind, held by B0, waiting on A
        2.000s  repair B0 hears from A again
        2.022s  move   A to B by ann
        2.027s  read   B at 1.994s by ann: k0=private k1=photo
        3.000s  calm   the clients start nothing new, and no more messages are lost
        3.050s  done   every region shows the same records, and has dropped its old versions

      2 writes and 2 reads. Of 3,604 messages, 703 lost and 87 repeated.
      No read showed an effect without its cause. With no line, 1 would have.
      No line moved backward or passed an undelivered update.
      """,
  )
}

test "a script has no random outages unless --outages asks" with scenarios {
  with_tool(() => {
    expect run_script("--duration 200ms", "").stdout.count("  fault  ") == 0
    expect run_script("--duration 200ms --outages 1", "").stdout.count("  fault  ") == 1
  })
}

test "a script is refused with an option for drawn clients, even at its default" with scenarios {
  option = each("--clients 3", "--keys 8", "--read-size 3", "--reads sample")
  with_tool(() => expect_refusal(run_script(option, ""), "--script can't be used with"))
}

test "a script that can't be read is refused" with scenarios {
  with_tool(() => {
    expect_refusal(run_command("--script missing.txt"), "no such file")
    write_file("folder/steps.txt", "")
    expect_refusal(run_command("--script folder"), "folder")
  })
}

test "a script's first wrong line is named, with what's wrong" with scenarios {
  with_tool(() => {
    steps = """
      # There are only three regions.
      1s ann@A write k0=x

      2s dee@D read k0
      1s ann@A read k0 k0
      """

    expect_refusal(run_script("", steps), "line 4: there's no such region")
  })
}

test "--brief prints only the steps' rows, in the file's order and at its times" with scenarios {
  expect_brief(
    "--crash A1@0s..1s --duration 1s",
    """
      100ms ann@A write k1=late
      200ms al@A write k0=prompt
      200ms al@A read k0
      """,
    """
        0.100s  write  A by ann: k1=late
        0.200s  write  A by al: k0=prompt
        0.200s  read   A by al: k0=prompt
      """,
  )
}

test "--brief prints nothing for a script with no steps" with scenarios {
  with_tool(() => {
    expect run_script("--brief --duration 100ms", "# none") == CommandResult { exit_code: 0 }
  })
}

test "a script may have a byte-order mark, CR LF, tabs and padded records" with scenarios {
  expect_brief(
    "--duration 5s",
    "\u{feff}# Saved with a mark and CR LF.\r\n"
      + "0s\tann@a\twrite k07=old\r\n"
      + "\r\n"
      + "  1s bob@B read k7 until 4s\r\n"
      + "1s bob@B read k007 until 2s\r\n"
      + "1s Bob@C read k7\r\n"
      + "2.5s ann@A write k7=new\r",
    """
        0.000s  write  A by ann: k7=old
        1.000s  read   B by bob: k7=old
        1.000s  read   B by bob: k7=new
        1.000s  read   C by Bob: k7=old
        2.500s  write  A by ann: k7=new
      """,
  )
}

test "a client waits for a crashed shard, while its neighbor carries on" with scenarios {
  expect_brief(
    "--crash A1@0s..4s",
    """
      1s ann@A write k1=first
      1s ann@A write k0=second
      2s al@A read k0
      2s al@A write k2=mine
      2s al@A read k0 k2
      3s kept k0
      4s ann@A read k0 k1
      """,
    """
        1.000s  write  A by ann: k1=first
        1.000s  write  A by ann: k0=second
        2.000s  read   A by al: k0=-
        2.000s  write  A by al: k2=mine
        2.000s  read   A by al: k0=- k2=mine
        3.000s  kept   k0: A=- B=- C=-
        4.000s  read   A by ann: k0=second k1=first
      """,
  )
}

test "regions that wrote apart come to agree, and a value may repeat" with scenarios {
  expect_brief(
    "--regions 2 --shards 2 --duration 5s --cut A:B@0s..3s --cut B:A@0s..3s",
    """
      500ms ann@A write k0=tea
      500ms ann@A write k999999999=on
      500ms ann@A write k999999999=off
      500ms ann@A write k999999999=on
      1.5s bob@B write k0=coffee
      2.5s ann@A read k0 k999999999
      2.5s bob@B read k0 k999999999
      2.5s kept k0
      4s ann@A read k0 k999999999
      4s bob@B read k0 k999999999
      4s kept k999999999
      """,
    """
        0.500s  write  A by ann: k0=tea
        0.500s  write  A by ann: k999999999=on
        0.500s  write  A by ann: k999999999=off
        0.500s  write  A by ann: k999999999=on
        1.500s  write  B by bob: k0=coffee
        2.500s  read   A by ann: k0=tea k999999999=on
        2.500s  read   B by bob: k0=coffee k999999999=-
        2.500s  kept   k0: A=tea B=coffee
        4.000s  read   A by ann: k0=coffee k999999999=on
        4.000s  read   B by bob: k0=coffee k999999999=on
        4.000s  kept   k999999999: A=on B=on
      """,
  )
}

test "kept lists hidden versions too, oldest first, even on a shard that's down" with scenarios {
  expect_brief(
    "--shards 2 --duration 2s --cut C:B@0s..2s --crash B0@1500ms..2s",
    """
      100ms bob@B write k0=one
      500ms ann@A write k0=two
      900ms ann@A write k0=three
      1.8s kept k0
      1.8s kept k1
      """,
    """
        0.100s  write  B by bob: k0=one
        0.500s  write  A by ann: k0=two
        0.900s  write  A by ann: k0=three
        1.800s  kept   k0: A=three B=one,two,three C=three
        1.800s  kept   k1: A=- B=- C=-
      """,
  )
}

test "kept is printed at its time, and isn't counted as a read" with scenarios {
  with_tool(() => {
    output = run_script("--duration 1s", "1s ann@A write k0=x\n1s kept k0").stdout
    expect output.contains("\n  1.000s  kept   k0: A=- B=- C=-\n")
    expect output.contains("\n1 write and 0 reads. ")
  })
}
