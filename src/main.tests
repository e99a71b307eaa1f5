// The options and the exit codes. The command's other tests are in end_to_end/, by subject, and use
// the helpers here.
import server/scenarios { CommandResult, run_command, write_file }
import /src/layout { Place }
import /src/simulator/simulation { begin_for_good }

pub fn with_tool(scene: fn()) { scenarios.run(main, autostart: false, scene) }

pub fn expect_output(arguments: Str, lines: Str) {
  with_tool(() => {
    expect run_command(arguments) == CommandResult { exit_code: 0, stdout: "{lines}\n" }
  })
}

pub fn run_script(arguments: Str, steps: Str) -> CommandResult {
  write_file("steps.txt", steps)
  run_command("--script steps.txt {arguments}")
}

pub fn expect_script(arguments: Str, steps: Str, lines: Str) {
  with_tool(() => {
    expect run_script(arguments, "{steps}\n") == CommandResult { exit_code: 0, stdout: "{lines}\n" }
  })
}

pub fn expect_brief(arguments: Str, steps: Str, rows: Str) {
  expect_script("--brief {arguments}", steps, rows)
}

pub fn expect_refusal(result: CommandResult, complaint: Str) {
  expect result.exit_code == 2 and result.stdout == "" and result.stderr.contains(complaint)
}

test "the default run shows reads, holdups and both kinds of outage" with scenarios {
  with_tool(() => {
    result = run_command("--duration 1s")
    expect result.exit_code == 0 and result.stderr == ""
    for part in ["read   A at", "held by", "crashes", "restarts", "stops hearing", "done "] {
      expect result.stdout.contains(part)
    }
  })
}

test "a read asks for --read-size records" with scenarios {
  with_tool(() => {
    output = run_command("--duration 200ms --outages 0 --read-size 5 --reads all").stdout
    reads = output.lines().filter(line => line.contains("  read   "))
    expect reads.size > 0 and reads.all(line => line.cut('(').0.count("=") == 5)
  })
}

test "a read asks for every record if there are too few" with scenarios {
  with_tool(() => {
    expect run_command("--duration 200ms --keys 2 --read-size 5 --outages 0").stdout
      .contains(": k0=")
  })
}

test "each option goes to its own part of the plan" {
  options = Options {
    seed: 11,
    duration: 12s,
    regions: 2,
    shards: 3,
    clients: 4,
    keys: 5,
    read_size: 6,
    heartbeat: 7ms,
    delay: 8ms,
    skew: 9ms,
    loss: 13,
    repeats: 14,
    crash: ["B2@1s..2s"],
    cut: ["B:A1@3s..4s"],
    outages: none,
    every: 15ms,
  }

  expect options.plan() == Plan {
    seed: 11,
    layout: Layout { regions: 2, shards: 3 },
    clients: :drawn(Workload { clients_per_region: 4, keys: 5, keys_per_read: 6 }),
    conditions: Conditions { delay: 8ms, skew: 9ms, loss: 13, repeats: 14 },
    outages: [
      Outage { fault: :crash(Place { region: 1, shard: 2 }), start: 1s, end: 2s },
      Outage { fault: :cut(1, Place { region: 0, shard: 1 }), start: 3s, end: 4s },
    ],
    duration: 12s,
    heartbeat: 7ms,
    status_interval: 15ms,
  }

  expect Options { ..options, outages: 3 }.plan().outages.size == 5
}

test "with none chosen there are two outages, which the seed picks" {
  options = Options { crash: [], cut: [], outages: none }
  expect options.plan().outages.size == 2
  expect options.plan().outages != Options { ..options, seed: 2 }.plan().outages
}

test "--loss only loses messages, and --repeats only repeats them" with scenarios {
  with_tool(() => {
    lossy = run_command("--duration 200ms --outages 0 --loss 50 --repeats 0").stdout
    expect lossy.contains(" lost and 0 repeated.") and not lossy.contains(", 0 lost")

    echoing = run_command("--duration 200ms --outages 0 --loss 0 --repeats 50").stdout
    expect echoing.contains(", 0 lost and ") and not echoing.contains(" 0 repeated.")
  })
}

table Mistake   | arguments: Str                       | complaint: Str {
  no_regions    | "--regions 0"                        | "must be at least 1"
  too_lossy     | "--loss 101"                         | "must be from 0 to 100"
  no_heartbeat  | "--heartbeat 0s"                     | "must be at least 1ms"
  negative_skew | "--skew=-1s"                         | "has to be a length of time"
  huge_skew     | "--skew 9000h"                       | "must be from 0s to 365d"
  unknown_shard | "--crash D0@1s..2s"                  | "there's no such shard or region"
  local_cut     | "--cut A:A1@1s..2s"                  | "expected a region, a colon and a shard or region elsewhere"
  too_many      | "--clients 72057594037927936"        | "too many shards or clients"
  many_outages  | "--outages 72057594037927936"        | "--outages"
  only_brief    | "--brief"                            | "--brief needs --script"
  late_outage   | "--crash A0@1s..5s"                  | "an outage has to end within --duration, which is 4s"
  late_cut      | "--duration 2s --cut A:B@1s..2001ms" | "an outage has to end within --duration, which is 2s"
}

test "a wrong option is refused with exit code 2" with scenarios {
  mistake = each(Mistake.all)
  with_tool(() => expect_refusal(run_command(mistake.arguments), mistake.complaint))
}

test "a script has no random outages unless --outages asks" with scenarios {
  with_tool(() => {
    expect run_script("--duration 200ms", "").stdout.count("  fault  ") == 0
    expect run_script("--duration 200ms --outages 1", "").stdout.count("  fault  ") == 1
  })
}

test "a script is refused with an option for drawn clients, even at its default" with scenarios {
  option = each("--clients 3", "--keys 8", "--read-size 3", "--reads sample")
  with_tool(() => expect_refusal(run_script(option, ""), "--script can't be used with"))
}

// What main does, but with a link that never comes back.
fn main_that_breaks_a_rule() -> u8 {
  options = Options { duration: 200ms, regions: 2, shards: 1, crash: [], cut: [], outages: 0 }
  var run = Simulation.new(options.plan() catch _ { panic("the options are valid") })
  begin_for_good(edit run, :cut(0, Place { region: 1, shard: 0 }))
  run_to_end(run, :off)
}

test "a run that breaks a rule says which, exits with 1, and prints no all-clear" with scenarios {
  scenarios.run(main_that_breaks_a_rule, autostart: false, () => {
    result = run_command("")
    expect result.exit_code == 1
    expect result.stderr.starts_with("stableline: at ")
      and result.stderr.ends_with(", the regions didn't come to agree after the faults stopped\n")
    expect result.stdout.contains("  calm ")
    for part in ["  done ", "No read showed", "No line moved"] {
      expect not result.stdout.contains(part)
    }
  })
}
