import ./messages { Reading }
import ./replication { batch_of }
import ./reports { Progress }

// The shard under test is a0. Its neighbor is a1, and its match in the other region is b0.
const a0 = Place { region: 0, shard: 0 }
const a1 = Place { region: 0, shard: 1 }
const b0 = Place { region: 1, shard: 0 }

fn new_shard() -> Shard { Shard.new(Layout { regions: 2, shards: 2 }, a0) }

fn Shard.write(edit self, serial: Int, now: Time, seen: Snapshot = Snapshot {}) -> Version {
  request = Request { client: 0, serial, seen, operation: :write(0, "v{serial}") }
  [:reply(_, 0, Reply { outcome: :written(version), .. })] = @on_request(request, now) else {
    panic("the write wasn't answered")
  }

  version
}

fn Shard.hear_heartbeat(edit self, through: Time) {
  _ = @on_message(b0, :batch(batch_of(0, through, [])))
}

fn Shard.hear_report(edit self, heard: Time, floor: Snapshot = Snapshot {}) {
  _ = @on_message(
    a1,
    :report(Report { progress: Progress { heard, slowest: 1 }, floor }, floor.local),
  )
}

test "a write is stamped above all that its client has seen, however slow the clock" {
  var shard = new_shard()
  version = shard.write(1, now: -500, seen: Snapshot { local: 90, line: 40 })
  expect version == Version { key: 0, value: "v1", region: 0, time: 91, needs_line: 40 }
}

test "a repeated or overtaken write isn't applied again, even after a crash" {
  var shard = new_shard()
  first = shard.write(1, now: 10)
  expect shard.write(1, now: 20) == first

  second = shard.write(2, now: 30)
  shard.restart()
  _ = shard.write(1, now: 40)
  expect shard.outbox.pending == [Frozen.of(first), Frozen.of(second)]
}

test "an idle shard sends a heartbeat to each region, and a report to each neighbor" {
  var shard = new_shard()
  shard.hear_heartbeat(30)
  report = Report { progress: Progress { heard: 30, slowest: 1 }, floor: Snapshot { local: 50 } }
  expect shard.tick(50)
    == [:message(a0, b0, :batch(batch_of(0, 50, []))), :message(a0, a1, :report(report, 50))]
}

test "a shard acknowledges what it has heard with no gaps, and not all that a batch covers" {
  var shard = new_shard()
  shard.hear_heartbeat(30)
  expect shard.on_message(b0, :batch(batch_of(40, 50, []))) == [:message(a0, b0, :acknowledged(30))]
}

test "the line is the least that any shard of the region has heard" {
  var shard = new_shard()
  shard.hear_heartbeat(30)
  _ = shard.tick(50)
  expect shard.line == 0

  shard.hear_report(20)
  _ = shard.tick(60)
  expect shard.line == 20

  shard.hear_report(45)
  _ = shard.tick(70)
  expect shard.line == 30
}

test "a restart with a clock that jumped back moves neither the line nor the timestamps back" {
  var shard = new_shard()
  shard.hear_heartbeat(30)
  shard.hear_report(30)
  _ = shard.tick(50)
  shard.restart()
  _ = shard.tick(5)
  expect shard.line == 30 and shard.write(1, now: 6).time == 51
}

fn Shard.start_read(edit self, now: Time) -> Fetch {
  request = Request { client: 1, serial: 1, seen: Snapshot {}, operation: :read([0]) }
  [:message(_, _, :fetch(fetch))] = @on_request(request, now) else panic("nothing was fetched")
  fetch
}

fn Shard.answer(edit self, fetch: Fetch) -> Record? {
  [:message(_, _, :fetched(_, record))] = @on_message(a0, :fetch(fetch)) else return none
  record
}

test "a remote write that has arrived stays hidden until the line reaches it" {
  var shard = new_shard()
  remote = Version { key: 0, value: "far", region: 1, time: 25, needs_line: 0 }
  _ = shard.on_message(b0, :batch(batch_of(0, 30, [remote])))
  shard.hear_report(24)
  _ = shard.tick(50)
  expect shard.answer(shard.start_read(now: 50)) == Record { key: 0, version: none }

  shard.restart()
  shard.hear_report(25)
  _ = shard.tick(60)
  expect shard.answer(shard.start_read(now: 60)) == Record { key: 0, version: remote }
}

test "a write that comes after a fetch isn't in that fetch's snapshot" {
  var shard = new_shard()
  _ = shard.answer(Fetch { client: 1, snapshot: Snapshot { local: 900 }, key: 0 })
  expect shard.write(1, now: 10).time == 901
}

test "an old version is kept while a read is open, and dropped once it closes" {
  var shard = new_shard()
  first = shard.write(1, now: 10)
  fetch = shard.start_read(now: 20)
  _ = shard.write(2, now: 30)
  shard.hear_report(0, floor: Snapshot { local: 100 })
  _ = shard.tick(100)
  record = shard.answer(fetch) else panic("the version was dropped")
  expect record.version == first and shard.store.version_count() == 2

  _ = shard.on_message(a0, :fetched(fetch, record))
  _ = shard.tick(110)
  expect shard.store.version_count() == 1 and shard.answer(fetch) is none
}

fn Shard.ask(edit self, serial: Int, hold: Hold, now: Time) -> List<Envelope> {
  @on_request(Request { client: 1, serial, seen: Snapshot {}, operation: :read([0]), hold }, now)
}

// Delivers the one fetch of a read to the shard itself, and then the record. Returns the reply.
fn Shard.finish_read(edit self, sent: [Envelope]) -> List<Envelope> {
  [:message(_, _, :fetch(fetch))] = sent else panic("nothing was fetched")
  @on_message(a0, :fetched(fetch, @answer(fetch) else panic("the version was dropped")))
}

fn reading_in(sent: [Envelope]) -> Reading {
  [:reply(_, _, Reply { outcome: :read(reading), .. })] = sent else panic("there's no reply")
  reading
}

test "a repeated request keeps its snapshot, and a newer one replaces it" {
  var shard = new_shard()
  _ = shard.ask(1, :never_held, now: 10)
  expect shard.ask(1, :never_held, now: 20).is_empty()
  expect shard.reads.floor(shard.snapshot()) == Snapshot { local: 10 }

  _ = shard.ask(2, :never_held, now: 20)
  expect shard.reads.floor(shard.snapshot()) == Snapshot { local: 20 }
}

test "a held read fetches nothing until it's released, and then answers from its snapshot" {
  var shard = new_shard()
  first = shard.write(1, now: 10)
  expect shard.ask(1, :holding, now: 20).is_empty()
  _ = shard.write(2, now: 30)
  shard.hear_report(0, floor: Snapshot { local: 100 })
  expect not shard.tick(100).any(sent => sent is :message(_, _, :fetch(_)))
  expect shard.ask(1, :holding, now: 110).is_empty()

  fetches = shard.ask(1, :released, now: 120)
  expect shard.ask(1, each(:holding, :released), now: 130).is_empty()
  expect reading_in(shard.finish_read(fetches))
    == Reading { snapshot: Snapshot { local: 20 }, records: [Record { key: 0, version: first }] }
}

test "a held read whose reply is lost gets the same one again, and holds back nothing" {
  var shard = new_shard()
  reply = shard.finish_read(shard.ask(2, :released, now: 10))
  _ = shard.write(1, now: 20)
  _ = shard.ask(1, each(Hold.all), now: 30)  // a late copy of an earlier request
  expect shard.ask(2, each(:holding, :released), now: 40) == reply
  expect shard.reads.by_client.is_empty()
  expect reading_in(shard.finish_read(shard.ask(3, :never_held, now: 50))).snapshot.local == 50
}

test "a late record for an earlier read doesn't finish a held one at the same snapshot" {
  var shard = new_shard()
  fetches = shard.ask(1, :never_held, now: 10)
  _ = shard.finish_read(fetches)
  _ = shard.ask(2, :holding, now: 10)
  expect shard.finish_read(fetches).is_empty()
}

test "a late release of an earlier read doesn't release a held one" {
  var shard = new_shard()
  _ = shard.ask(2, :holding, now: 10)
  expect shard.ask(1, :released, now: 20).is_empty() and shard.reads.all_fetches().is_empty()
}

test "a held read begins again after a crash, even if it had been answered" {
  var shard = new_shard()
  _ = shard.ask(1, :holding, now: 10)
  if each(true, false) { _ = shard.finish_read(shard.ask(1, :released, now: 20)) }
  shard.restart()
  expect reading_in(shard.finish_read(shard.ask(1, :released, now: 30))).snapshot.local == 30
}

test "a late request to hold a read that was released can't hold it for good after a crash" {
  var shard = new_shard()
  _ = shard.finish_read(shard.ask(1, :released, now: 10))
  shard.restart()
  _ = shard.finish_read(shard.ask(1, :holding, now: 20))
  expect shard.reads.by_client.is_empty()
}

test "a move is answered once the line reaches what its client has seen, and can't raise the line" {
  var shard = new_shard()
  seen = Snapshot { local: 30, line: 30 }
  request = Request { client: 1, serial: 4, seen, operation: :move(0) }
  shard.hear_heartbeat(40)
  shard.hear_report(29)
  _ = shard.tick(50)
  expect shard.on_request(request, 50).is_empty() and shard.line == 29

  shard.hear_report(30)
  _ = shard.tick(60)
  expect shard.on_request(request, 60) == [:reply(a0, 1, Reply { serial: 4, outcome: :moved(30) })]
}

// Breaks the shard, as a bug might, so that other tests can check that the audit notices.
pub fn force_line(edit shard: Shard, line: Time) {
  shard.line = line
  shard.clock = max(shard.clock, line)
}

// The same, for a shard that drops versions without regard to open reads.
pub fn force_horizon(edit shard: Shard, horizon: Snapshot) { shard.store.collect_garbage(horizon) }

// The same, for a shard that has a version which it shouldn't.
pub fn force_version(edit shard: Shard, version: Version) { shard.store.add(version) }
