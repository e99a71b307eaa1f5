// The command: reads a plan from its options, runs it, and prints what happens.
import cli
import io
import random
import /src/layout { Count, Layout }
import /src/simulator/driver { Clients }
import /src/simulator/network { Conditions, Percent, Span }
import /src/simulator/outages { Outage, parse_crash, parse_cut, random_outages }
import /src/simulator/script { Script, parse_script }
import /src/simulator/simulation { Interval, Plan, Simulation }
import /src/simulator/transcript { Brief, ReadsShown, Transcript, seconds, summary }
import /src/simulator/workload { Workload }

// Simulates sharded regions that reveal remote writes only below a stable line. Prints their reads,
// and the shard that holds each region back.
data Options {
  seed: Int = 1,  // the same options and seed give the same run
  duration: Interval = 4s,  // how long the clients and faults go on, in simulated time
  regions: Count = 3,  // they're named A, B, C and so on
  shards: Count = 4,  // in each region, named A0, A1 and so on
  clients: Size? = none,  // in each region (3 by default)
  keys: Count? = none,  // how many records there are (8 by default)
  read_size: Count? = none,  // how many records each read asks for (3 by default)
  heartbeat: Interval = 10ms,  // how often a shard sends its batches and reports
  delay: Span = 60ms,  // the average trip between regions
  skew: Span = 100ms,  // how far each shard's clock may be off
  loss: Percent = 10,  // the percentage of messages that are lost
  repeats: Percent = 2,  // the percentage of messages that arrive twice
  crash: List<Text>,  // take a shard or region down, as in B1@1s..2s
  cut: List<Text>,  // cut the link from a region to a shard or region, as in A:B1@1s..2s
  outages: u32?,  // random crashes and cuts: 2 by default, or none with --crash, --cut or --script
  every: Interval = 500ms,  // how often to print each region's line
  reads: ReadsShown? = none,  // which reads to print (sample by default)
  script: cli.File? = none,  // run this file's steps in place of the drawn clients
  brief: Bool = false,  // print only the script's rows, in the file's order
}
  where script is not none or not brief, "--brief needs --script",
    script is none or (clients is none and keys is none and read_size is none and reads is none),
    "--script can't be used with --clients, --keys, --read-size or --reads"

Options is cli.Cli {
  crash as "--crash OUTAGE", cut as "--cut OUTAGE", reads as "--reads"
}

fn Options.plan(self) -> Plan {
  workload = Workload {
    clients_per_region: @clients else 3,
    keys: @keys else 8,
    keys_per_read: @read_size else 3,
  }

  // A Map holds no more entries than this.
  if i128(@regions) * max(@shards, workload.clients_per_region) > u32.max_value() {
    fail invalid("there are too many shards or clients to simulate")
  }

  shape = Layout { regions: @regions, shards: @shards }
  outages = @all_outages(shape)
  clients: Clients = match @script {
    some(file) => :scripted(read_script(file.path(), shape, @duration))
    none => :drawn(workload)
  }

  Plan {
    seed: @seed,
    layout: shape,
    clients,
    conditions: Conditions { delay: @delay, skew: @skew, loss: @loss, repeats: @repeats },
    outages,
    duration: @duration,
    heartbeat: @heartbeat,
    status_interval: @every,
  }
}

fn Options.all_outages(self, shape: Layout) -> List<Outage> {
  var chosen = List<Outage>()
  for text in @crash {
    chosen += parse_crash(text, shape) catch e { fail invalid("--crash {text}: {e.message}") }
  }

  for text in @cut {
    chosen += parse_cut(text, shape) catch e { fail invalid("--cut {text}: {e.message}") }
  }

  if chosen.any(outage => outage.end > @duration) {
    fail invalid("an outage has to end within --duration, which is {@duration}")
  }

  var rng = random.new(@seed)
  count = @outages else if chosen.is_empty() and @script is none { 2 } else { 0 }
  chosen + random_outages(count, shape, @duration, edit rng)
}

fn read_script(path: Path, shape: Layout, duration: Duration) -> Script {
  file = io.read(path) catch e { fail invalid("--script: {e}") }
  parse_script(file, shape, duration) catch wrong {
    fail invalid("--script: line {wrong.number}: {wrong.problem.message}")
  }
}

fn invalid(message: LogLine) -> cli.Error { cli.invalid("stableline", message) }

fn print_run(edit run: Simulation, reads_shown: ReadsShown) {
  var story = Transcript.new(reads_shown)
  loop {
    entry = run.next_entry()
    for line in story.lines(run.now, entry) { Console.print(line) }
    if entry is :settled { break }
  }

  Console.print("")
  for line in summary(run) { Console.print(line) }
}

fn print_briefly(edit run: Simulation) {
  var brief = Brief.new()
  loop {
    entry = run.next_entry()
    for line in brief.lines(entry) { Console.print(line) }
    if entry is :settled { break }
  }
}

// Returns the exit code.
fn run_to_end(take run: Simulation, reads_shown: ReadsShown, is_brief: Bool = false) -> u8 {
  {
    if is_brief { print_briefly(edit run) } else { print_run(edit run, reads_shown) }
  } catch violation {
    return io.report(1, "stableline: at {seconds(run.now.micros())}, {violation.description}")
  }

  0
}

fn main() -> u8 {
  // A run that breaks a rule ends with 1, and the all-clear is only for one that has settled.
  claim if Simulation.next_entry failed _ { result == 1 }
  claim before summary(_) { last Simulation.next_entry returned :settled }

  options = cli.read<Options>("stableline") catch e { return cli.report(e) }
  plan = options.plan() catch e { return cli.report(e) }
  run_to_end(Simulation.new(plan), options.reads else :sample, options.brief)
}
