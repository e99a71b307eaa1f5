// Checks what clients see, knowing only what they asked and were told. It follows dependencies
// itself, with vector clocks, so it relies on neither the snapshots nor the line.
import /src/messages { ClientId, Operation, Outcome }
import /src/store { Record }
import /src/versions { Key, Version }
import ./violation { Violation }

// For each client, how many of its writes come before something.
type Past = List<Size>

data WriteId { client: ClientId, number: Size }

// The version is known once any client has been told of it.
data Write { key: Key, past: Past, version: Version? = none }

data Session { past: Past, writes: List<Write> = [], operation: Operation? = none }

// A write, and one that it depends on.
pub data Dependency { effect: Version, cause: Version }

pub type History {
  sessions: List<Session>,
  by_value: Map<Text, WriteId> = Map(),
  numbers_by_key: Map<Key, Map<ClientId, List<Size>>> = Map(),
}

pub fn History.new(clients: Size) -> History {
  History { sessions: List.filled(clients, Session { past: List.filled(clients, 0) }) }
}

// No two writes may have the same value, since that's how a read's records are traced.
pub fn History.on_start(edit self, client: ClientId, operation: Operation) {
  edit session = @sessions[client]
  session.operation = operation
  :write(key, value) = operation else return
  if @by_value.has(value) { panic("two writes have the same value") }

  number = session.writes.size
  session.writes.push(Write { key, past: session.past })
  @by_value[value] = WriteId { client, number }
  @numbers_by_key.get_or_insert(key, Map()).get_or_insert(client, []).push(number)
}

pub fn History.on_finish(edit self, client: ClientId, outcome: Outcome) {
  match (@sessions[client].operation.take(), outcome) {
    (some(:write(_, value)), :written(version)) if version.value == value => @learn(client, version)
    (some(:read(keys)), :read(reading)) => @check_read(client, keys, reading.records)
    (some(:move(_)), :moved(_)) => {}  // The client's past goes with it.
    else => fail Violation.wrong_records
  }
}

// A version among the records that depends on a write which another of them doesn't reflect.
pub fn History.effect_without_cause(self, records: [Record]) -> Version? {
  reflected = @reflected_by(records)
  for record in records {
    effect = record.version else continue
    id = @identify(effect)
    if not includes(reflected, @sessions[id.client].writes[id.number].past) { return effect }
  }

  none
}

// The same, with the write that isn't reflected. Given a choice, it takes the effect with the
// lowest key, then the cause with the lowest, and then the newest such cause.
pub fn History.broken_dependency(self, records: [Record]) -> Dependency? {
  by_key = records.sorted_by(record => record.key)
  effect = try @effect_without_cause(by_key)
  id = @identify(effect)
  past = @sessions[id.client].writes[id.number].past
  stale = by_key.first_where(record => not includes(@reflected_by([record]), past))
    else panic("none is stale")
  cause = @newest_write(stale.key, past) else panic("a record is stale, with no write to miss")
  Dependency { effect, cause }
}

fn History.newest_write(self, key: Key, past: [Size]) -> Version? {
  var newest: Version? = none
  for writer, numbers in try @numbers_by_key.get(key) {
    count = numbers.partition_point(number => number < past[writer])
    if count == 0 { continue }
    last = @version_of(writer, numbers[count - 1])
    if newest is not some(best) or last.is_newer_than(best) { newest = last }
  }

  newest
}

fn History.check_read(edit self, client: ClientId, keys: [Key], records: [Record]) {
  if records.map(record => record.key).sorted() != Set.of(keys).keys().sorted() {
    fail Violation.wrong_records
  }

  for record in records {
    version = record.version else continue
    if version.key != record.key { fail Violation.wrong_records }
    @learn(client, version)
  }

  // The client's past now has every cause of what it was shown.
  if includes(@reflected_by(records), @sessions[client].past) { return }
  if @effect_without_cause(records) is not none { fail Violation.missed_cause }
  fail Violation.went_back
}

// Adds the version, and all that it depended on, to the client's past.
fn History.learn(edit self, client: ClientId, version: Version) {
  id = @identify(version)
  write = @sessions[id.client].writes[id.number]
  if write.version is some(known) and known != version { fail Violation.applied_twice }
  for writer, count in write.past {
    if count > 0 and not version.is_newer_than(@version_of(writer, count - 1)) {
      fail Violation.stamped_before_cause
    }
  }

  for writer, edit count in @sessions[client].past {
    count = max(count, if writer == id.client { id.number + 1 } else { write.past[writer] })
  }

  @sessions[id.client].writes[id.number].version = version
}

fn History.identify(self, version: Version) -> WriteId {
  id = @by_value.get(version.value) else fail Violation.invented_write
  if @sessions[id.client].writes[id.number].key != version.key { fail Violation.invented_write }
  id
}

// The longest past that the records reflect. It stops at each client's first write that's newer
// than its record, or that nobody has been told of. Each client's writes are stamped in order.
fn History.reflected_by(self, records: [Record]) -> Past {
  var past: Past = List.filled(@sessions.size, @by_value.size)  // No client has more writes.
  for record in records {
    writers = @numbers_by_key.get(record.key) else continue
    for writer, numbers in writers {
      writes = @sessions[writer].writes
      count = numbers.partition_point(number => reflects(record, writes[number]))
      if count < numbers.size { past[writer] = min(past[writer], numbers[count]) }
    }
  }

  past
}

fn reflects(record: Record, write: Write) -> Bool {
  record.version is some(found) and write.version is some(made) and not made.is_newer_than(found)
}

fn includes(past: [Size], other: [Size]) -> Bool {
  for client, count in other {
    if count > past[client] { return false }
  }

  true
}

fn History.version_of(self, client: ClientId, number: Size) -> read Version {
  @sessions[client].writes[number].version else panic("a write is in a past, but nobody saw it")
}
