import /src/layout { Place }
import /src/messages { Reading }
import /src/store { Record }
import /src/versions { Snapshot, written }
import ./entries { FinishedStep }
import ./network { Percent }
import ./script { stored_value }
import ./simulation { Totals, calmed_run, with_one_sent }

const b1 = Place { region: 1, shard: 1 }

fn read_in(region: Region, withheld: Withheld? = none) -> Entry {
  records: List<Record> = [
    Record { key: 5, version: none },
    Record { key: 2, version: written(key: 2, value: "u0#1") },
  ]
  reading = Reading { snapshot: Snapshot { local: 1_200_000, line: 1_050_999 }, records }
  :read(Read { by: "u3", region, reading, withheld, began_again: false })
}

test "a read lists its records by key, and says what it withheld" {
  var transcript = Transcript.new(:all)
  expect transcript.lines(1.25s, read_in(1)) == ["  1.250s  read   B at 1.050s by u3: k2=u0#1 k5=-"]
  expect transcript.lines(1.25s, read_in(1, Withheld { write: written(key: 5, value: "u0#4") }))[0]
    .ends_with("k5=-  (withholds k5=u0#4, whose cause hasn't arrived)")
}

test "a status names the shard that holds each region back" {
  var transcript = Transcript.new(:off)
  statuses: List<Status> = [
    Status {
      line: 900_000,
      lag: 100_000,
      holder: Place { region: 0, shard: 1 },
      reason: :waiting_on(1),
    },
    Status { line: 800_000, lag: 200_000, holder: b1, reason: :down },
  ]
  expect transcript.lines(1s, :statuses(statuses)) == [
    "  1.000s  line   A at 0.900s, 0.100s behind, held by A1, waiting on B",
    "  1.000s  line   B at 0.800s, 0.200s behind, held by B1, which is down",
  ]
}

test "a holder that no region is to blame for says why" {
  status = Status { line: 0, lag: 0, holder: b1, reason: :silent }
  expect describe_status(1, status).ends_with("held by B1, which has reported no progress")
  expect describe_status(1, Status { ..status, reason: :own_clock })
    .ends_with("B1, by its own clock")
}

test "a cut names both ends of its link" {
  var transcript = Transcript.new(:off)
  expect transcript.lines(1s, :began(:cut(2, b1))) == ["  1.000s  fault  B1 stops hearing from C"]
  expect transcript.lines(2s, :ended(:cut(2, b1))) == ["  2.000s  repair B1 hears from C again"]
}

test "the summary gives each total its own place" {
  totals = Totals { writes: 1, reads: 2000, protected_reads: 3, lost: 4, repeated: 5 }
  expect summary(with_one_sent(totals)) == [
    "1 write and 2,000 reads. Of 6 messages, 4 lost and 5 repeated.",
    "No read showed an effect without its cause. With no line, 3 would have.",
    "No line moved backward or passed an undelivered update.",
  ]
}

// The number that the summary prints before this word.
fn figure(simulation: Simulation, word: Str) -> Int {
  digits = summary(simulation)[0].cut_text(" {word}").0.cut_last(' ').1 else panic("no figure")
  digits.replace(",", "").to_int() else panic("not a number")
}

test "the summary never counts more messages lost, or repeated, than there were" (
  loss: Percent,
  repeats: Percent,
  outage_count: u8,
) {
  simulation = calmed_run(loss, repeats, outage_count)
  expect figure(simulation, "lost") <= figure(simulation, "messages")
  expect figure(simulation, "repeated") <= figure(simulation, "messages")
}

test "with no outage, the summary's share of lost messages is about --loss" (
  loss: Percent,
  repeats: Percent,
) {
  simulation = calmed_run(loss, repeats, 0)
  share = figure(simulation, "lost") * 100 / figure(simulation, "messages")
  expect (share - loss).abs() <= 4
}

test "a sample starts afresh after each status" {
  var transcript = Transcript.new(:sample)
  entries = [
    read_in(0),
    read_in(0),
    read_in(1),
    read_in(0, Withheld { write: written(key: 5, value: "x") }),
    :statuses([]),
    read_in(0),
  ]
  var counts = List<Int>()
  for entry in entries { counts.push(transcript.lines(0s, entry).size) }
  expect counts == [1, 0, 1, 1, 0, 1]
}

fn write_step(id: StepId) -> Entry {
  :step(FinishedStep {
    id,
    time: id * 1s,
    answer: :wrote("ann", written(key: id, value: stored_value("x", id))),
  })
}

test "a brief row waits for those before it in the file, and has the file's time" {
  var brief = Brief.new()
  expect brief.lines(each(:calm, read_in(0), write_step(3))).is_empty()
  expect brief.lines(write_step(1)).is_empty()
  expect brief.lines(write_step(0))
    == ["  0.000s  write  A by ann: k0=x", "  1.000s  write  A by ann: k1=x"]
}
