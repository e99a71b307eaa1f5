// Everything that nodes send each other. Any of it may be lost, repeated or delayed for any time.
import ./layout { Place }
import ./replication { Batch }
import ./reports { Report }
import ./store { Record }
import ./versions { Key, Region, Snapshot, Time, Version }

pub type ClientId = Size

pub type Envelope =
  | message(from: Place, to: Place, Message)
  | request(to: Place, Request)
  | reply(from: Place, to: ClientId, Reply)

// From one shard to another.
pub type Message =
  | batch(Batch)                 // to the matching shard of another region
  | acknowledged(through: Time)  // the answer to a batch
  | report(Report, clock: Time)  // to each other shard of the same region
  | fetch(Fetch)                 // from the shard that runs a read to the one that holds a key
  | fetched(Fetch, Record)       // the answer to a fetch

pub data Fetch { client: ClientId, snapshot: Snapshot, key: Key }

pub type Operation = write(Key, Text) | read(Keys) | move(to: Region)
pub type Keys = List<Key> where it.size > 0

// A held read takes its snapshot as usual, but fetches nothing until its client releases it. The
// client says when, since a shard's clock may be far off.
pub type Hold = never_held | holding | released

// A client numbers its operations, and sends the same request until it's answered, but for the
// release of a hold. `seen` shows every write that the client has made or read. The region has
// reached its line already, unless this is a move, which asks whether it has.
pub data Request {
  client: ClientId,
  serial: Int,
  seen: Snapshot,
  operation: Operation,
  hold: Hold = :never_held,
}

pub data Reply { serial: Int, outcome: Outcome }

// A move is answered with the line of the shard that lets the client in.
pub type Outcome = written(Version) | read(Reading) | moved(line: Time)

// One record for each key that was asked for, all at the same snapshot, in no set order.
pub data Reading { snapshot: Snapshot, records: List<Record> }

pub spec fn versions_in(outcome: Outcome) -> [Version] {
  match outcome {
    :written(version) => [version]
    :read(reading) => reading.records.filter_map(record => record.version)
    :moved(_) => []
  }
}

// Whether the outcome is a fair answer to a client in `region` that has seen `seen`.
pub spec fn answers(
  outcome: Outcome,
  operation: Operation,
  seen: Snapshot,
  region: Region,
) -> Bool {
  match operation {
    :write(key, value) => outcome is :written(version)
      and version.key == key
      and version.value == value
      and version.region == region
      and version.time > seen.local
      and version.needs_line == seen.line
    :read(keys) => outcome is :read(reading)
      and reading.snapshot.includes(seen)
      and has_each_key(reading.records, Set(), keys)
    :move(to) => outcome is :moved(line) and to == region and line >= seen.line
  }
}

// Whether each of the keys has a record or is still missing.
pub spec fn has_each_key(records: [Record], missing: Set<Key>, keys: [Key]) -> Bool {
  every key in keys {
    missing.has(key) or any record in records { record.key == key }
  }
}
