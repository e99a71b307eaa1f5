// Turns a run into text.
import /src/store { Record }
import /src/versions { Region, Time, Version }
import ./entries { Answer, Entry, Read, Withheld }
import ./names { region_name, shard_name }
import ./outages { Fault }
import ./script { StepId, plain_value }
import ./simulation { Simulation }
import ./status { Status }

pub type ReadsShown = all | sample | off

pub type Transcript {
  reads_shown: ReadsShown,
  // The regions that have had a read printed since the last status, and whether it withheld a
  // write.
  sampled: Set<(Region, Bool)> = Set(),
}

pub fn Transcript.new(reads_shown: ReadsShown) -> Transcript { Transcript { reads_shown } }

// The lines to print for an entry, which may be none.
pub fn Transcript.lines(edit self, now: Duration, entry: Entry) -> List<Text> {
  texts: List<Text> = match entry {
    :read(read) => if @wants(read) { [describe_read(read, shows_line: true)] } else { [] }
    :step(step) => [describe_step(step.answer, shows_line: true)]
    :began(fault) => [describe_start(fault)]
    :ended(fault) => [describe_end(fault)]
    :statuses(statuses) => {
      @sampled.clear()
      List.filled_by(statuses.size, region => describe_status(region, statuses[region]))
    }
    :calm => ["calm   the clients start nothing new, and no more messages are lost"]
    :settled => ["done   every region shows the same records, and has dropped its old versions"]
  }

  texts.map(text => row(now, text))
}

// Only a script's rows, in the file's order and with the file's times.
pub type Brief { next: StepId = 0, waiting: Map<StepId, Text> = Map() }

pub fn Brief.new() -> Brief { Brief {} }

// The lines to print for an entry. A step's row waits for those of all the steps before it.
pub fn Brief.lines(edit self, entry: Entry) -> List<Text> {
  :step(step) = entry else return []
  @waiting[step.id] = row(step.time, describe_step(step.answer, shows_line: false))

  var ready = List<Text>()
  while @waiting.swap_remove(@next) is some(line) {
    ready.push(line)
    @next += 1
  }

  ready
}

pub fn summary(simulation: Simulation) -> List<Text> {
  totals = simulation.totals

  // A repeat can be lost like any other message, so it counts as one.
  messages = simulation.audited.cluster.sent_count + totals.repeated
  [
    "{totals.writes.with_noun("write", "writes")} and {totals.reads.with_noun("read", "reads")}. "
      + "Of {messages.with_noun("message", "messages")}, {totals.lost.with_commas()} lost "
      + "and {totals.repeated.with_commas()} repeated.",
    "No read showed an effect without its cause. "
      + "With no line, {totals.protected_reads.with_commas()} would have.",
    "No line moved backward or passed an undelivered update.",
  ]
}

// To the millisecond, rounded down.
pub fn seconds(time: Time) -> Text { "{time / 1_000_000}.{(time / 1000 % 1000).zero_pad(3)}s" }

fn row(time: Duration, text: Str) -> Text { "{seconds(time.micros()).pad_start(8)}  {text}" }

// Between two statuses, a sample has each region's first plain read, and its first that withheld.
fn Transcript.wants(edit self, read: Read) -> Bool {
  match @reads_shown {
    :all => true
    :sample => @sampled.add((read.region, read.withheld is not none))
    :off => false
  }
}

fn describe_step(answer: Answer, shows_line: Bool) -> Text {
  match answer {
    :wrote(by, version) => "write  {region_name(version.region)} by {by}: {describe_write(version)}"
    :read(read) => describe_read(read, shows_line)
    :moved(by, from, to) => "move   {region_name(from)} to {region_name(to)} by {by}"
    :kept(key, by_region) => {
      lists = List.filled_by(by_region.size, region => describe_kept(region, by_region[region]))
      "kept   k{key}: {lists.join(" ")}"
    }
  }
}

fn describe_read(read: Read, shows_line: Bool) -> Text {
  line = if shows_line { " at {seconds(read.reading.snapshot.line)}" } else { "" }
  records = describe_records(read.reading.records)
  var text = "read   {region_name(read.region)}{line} by {read.by}: {records}"
  if read.withheld is some(withheld) { text += "  ({describe_withheld(withheld)})" }
  if read.began_again { text += "  (began again)" }
  text
}

fn describe_withheld(withheld: Withheld) -> Text {
  cause = if withheld.cause is some(write) { "cause {describe_write(write)}" } else { "cause" }
  "withholds {describe_write(withheld.write)}, whose {cause} hasn't arrived"
}

fn describe_kept(region: Region, versions: [Version]) -> Text {
  values = versions.map(version => plain_value(version)).join(",")
  "{region_name(region)}={if versions.is_empty() { "-" } else { values }}"
}

fn describe_write(version: Version) -> Text { "k{version.key}={plain_value(version)}" }

fn describe_records(records: [Record]) -> Text {
  records
    .sorted_by(record => record.key)
    .map(record => "k{record.key}={record.version.map(found => plain_value(found)) else "-"}")
    .join(" ")
}

fn describe_status(region: Region, status: Status) -> Text {
  reason = match status.reason {
    :down => "which is down"
    :silent => "which has reported no progress"
    :waiting_on(other) => "waiting on {region_name(other)}"
    :own_clock => "by its own clock"
  }

  "line   {region_name(region)} at {seconds(status.line)}, {seconds(status.lag)} behind, "
    + "held by {shard_name(status.holder)}, {reason}"
}

fn describe_start(fault: Fault) -> Text {
  match fault {
    :crash(place) => "fault  {shard_name(place)} crashes"
    :cut(from, to) => "fault  {shard_name(to)} stops hearing from {region_name(from)}"
  }
}

fn describe_end(fault: Fault) -> Text {
  match fault {
    :crash(place) => "repair {shard_name(place)} restarts"
    :cut(from, to) => "repair {shard_name(to)} hears from {region_name(from)} again"
  }
}
