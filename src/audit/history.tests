import /src/messages { Reading }
import /src/versions { Snapshot, written }

fn History.write(edit self, client: ClientId, version: Version) {
  @on_start(client, :write(version.key, version.value))
  @on_finish(client, :written(version))
}

// Reads keys 0 and 1.
fn History.read(edit self, client: ClientId, first: Version?, second: Version?) {
  records: List<Record> = [Record { key: 0, version: first }, Record { key: 1, version: second }]
  @on_start(client, :read([0, 1]))
  @on_finish(client, :read(Reading { snapshot: Snapshot {}, records }))
}

// Client 0 writes key 0 twice. Client 1 reads the second of those, and then writes key 1.
fn chain_of_writes() -> History {
  var history = History.new(4)
  history.write(0, written(key: 0, time: 10))
  history.write(0, written(key: 0, time: 20))
  history.read(1, written(key: 0, time: 20), none)
  history.write(1, written(key: 1, time: 30))
  history
}

test "a read may be stale, or show a write that replaced the cause" {
  var history = chain_of_writes()
  history.write(3, written(key: 0, time: 25))
  history.read(2, written(key: 0, time: 10), none)
  history.read(2, written(key: 0, time: 20), written(key: 1, time: 30))
  history.read(2, written(key: 0, time: 25), written(key: 1, time: 30))
}

test "an effect without its cause is caught" {
  var history = chain_of_writes()
  expect history.read(
    2,
    each(none, written(key: 0, time: 10)),
    written(key: 1, time: 30),
  ) fails :missed_cause
}

test "a cause is followed through a record that wasn't requested" {
  var history = History.new(3)
  history.write(0, written(key: 0, time: 10))
  history.write(0, written(key: 2, time: 20))
  history.on_start(1, :read([2]))
  records: List<Record> = [Record { key: 2, version: written(key: 2, time: 20) }]
  history.on_finish(1, :read(Reading { snapshot: Snapshot {}, records }))
  history.write(1, written(key: 1, time: 30))
  expect history.read(2, none, written(key: 1, time: 30)) fails :missed_cause
}

test "missing what the client wrote or read before is caught" {
  var history = chain_of_writes()
  expect history.read(each(0, 1), written(key: 0, time: 10), none) fails :went_back
}

test "a write that nobody made, or that has two timestamps, is caught" {
  var history = chain_of_writes()
  expect history.read(2, written(key: 0, time: 99), none) fails :invented_write
  expect history.read(
    2,
    Version { ..written(key: 0, time: 10), time: 40 },
    none,
  ) fails :applied_twice
}

test "a write that's stamped before its cause is caught" {
  var history = chain_of_writes()
  expect history.write(1, written(key: 0, time: 15)) fails :stamped_before_cause
}

test "a reply that leaves out a record is caught" {
  var history = History.new(1)
  history.on_start(0, :read([0]))
  expect history.on_finish(0, :read(Reading {
    snapshot: Snapshot {},
    records: [],
  })) fails :wrong_records
}

test "a reply with the wrong write, or with a write under the wrong key, is caught" {
  var history = chain_of_writes()
  expect (copy history).read(2, written(key: 1, time: 30), none) fails :wrong_records
  expect (copy history).read(2, none, written(key: 1, time: 20)) fails :invented_write

  history.on_start(0, :write(0, "another"))
  expect history.on_finish(0, :written(written(key: 0, time: 20))) fails :wrong_records
}

test "a client that has seen an effect must go on to see its cause" {
  var history = chain_of_writes()
  history.on_start(2, :read([1]))
  records: List<Record> = [Record { key: 1, version: written(key: 1, time: 30) }]
  history.on_finish(2, :read(Reading { snapshot: Snapshot {}, records }))
  history.on_start(2, :read([0]))
  stale: List<Record> = [Record { key: 0, version: written(key: 0, time: 10) }]
  expect history.on_finish(2, :read(Reading {
    snapshot: Snapshot {},
    records: stale,
  })) fails :went_back
}

fn record(key: Key, time: Int?) -> Record {
  Record { key, version: time.map(found => written(key: key, time: found)) }
}

test "a broken dependency has the lowest effect, its lowest cause, and the newest of those" {
  var history = History.new(3)
  history.write(0, written(key: 0, time: 10))
  history.write(0, written(key: 0, time: 30))
  history.write(1, written(key: 0, time: 20))
  history.write(1, written(key: 1, time: 40))
  history.read(2, written(key: 0, time: 30), written(key: 1, time: 40))
  history.write(2, written(key: 3, time: 50))
  history.write(2, written(key: 2, time: 60))
  history.write(0, written(key: 0, time: 70))  // Nothing depends on this one.

  effects = [record(3, 50), record(2, 60)]
  expect history.broken_dependency(effects + [record(1, none), record(0, each(none, 10, 20))])
    == Dependency { effect: written(key: 2, time: 60), cause: written(key: 0, time: 30) }
  expect history.broken_dependency(effects + [record(1, none), record(0, each(30, 70))])
    == Dependency { effect: written(key: 2, time: 60), cause: written(key: 1, time: 40) }
  expect history.broken_dependency(effects + [record(1, 40), record(0, 30)]) is none
}
