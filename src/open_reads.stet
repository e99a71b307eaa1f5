// The reads that a shard is running for its clients. Each stays open, and holds back garbage
// collection, until it has a record for every key.
import ./messages { ClientId, Fetch, Hold, Reading, Reply }
import ./store { Record }
import ./versions { Key, Snapshot }

pub data OpenRead {
  serial: Int,
  snapshot: Snapshot,
  hold: Hold,
  missing: Set<Key>,
  records: List<Record> = [],
}

// A client makes one request at a time, so it needs only one entry.
pub type OpenReads {
  pub readonly by_client: Map<ClientId, OpenRead>,
  // The reply to each client's last held read. If it's lost, running the read again would give it
  // another snapshot.
  pub readonly held_replies: Map<ClientId, Reply> = Map(),
}
  claim every client, read in @by_client {
    if @held_replies.get(client) is some(reply) { reply.serial < read.serial }
  }

pub fn OpenReads.new() -> OpenReads { OpenReads { by_client: Map() } }

// Opens a read in place of any earlier one by that client, and returns the fetches to send.
pub fn OpenReads.open(
  edit self,
  client: ClientId,
  serial: Int,
  snapshot: Snapshot,
  keys: [Key],
  hold: Hold = :never_held,
) -> List<Fetch> {
  proved require if @held_replies.get(client) is some(reply) { reply.serial < serial }
  proved require if @by_client.get(client) is some(read) { read.serial < serial }

  read = OpenRead { serial, snapshot, hold, missing: Set.of(keys) }
  @by_client[client] = read
  read.fetches(client)
}

// Ends the hold on the client's open read, and returns the fetches to send.
pub fn OpenReads.release(edit self, client: ClientId) -> List<Fetch> {
  edit read = @by_client[client]
  read.hold = :released
  read.fetches(client)
}

// Adds a record to the client's read. If that was the last one, closes it and returns the reply.
pub fn OpenReads.fill(edit self, client: ClientId, snapshot: Snapshot, record: Record) -> Reply? {
  edit read = try @by_client.get(client)

  // A late record for the client's previous read may be at the same snapshot.
  if read.hold is :holding { return none }
  if read.snapshot != snapshot or not read.missing.swap_remove(record.key) { return none }
  read.records.push(record)
  if not read.missing.is_empty() { return none }

  reply = Reply { serial: read.serial, outcome: :read(Reading { snapshot, records: read.records }) }
  if read.hold is :released { @held_replies[client] = reply }
  _ = @by_client.swap_remove(client)
  reply
}

// The fetches that are still unanswered, for the reads that aren't on hold.
pub fn OpenReads.all_fetches(self) -> List<Fetch> {
  claim every fetch in result { @by_client.get(fetch.client)?.snapshot == fetch.snapshot }
  claim every fetch in result { @by_client[fetch.client].hold is not :holding }

  var fetches = List<Fetch>()
  for client, read in @by_client { fetches += read.fetches(client) }
  fetches
}

// The latest snapshot that `current` and every open read include.
pub fn OpenReads.floor(self, current: Snapshot) -> Snapshot {
  claim current.includes(result)
  claim every _, read in @by_client { read.snapshot.includes(result) }

  var floor = current
  for _, read in @by_client { floor = floor.intersection(read.snapshot) }
  floor
}

fn OpenRead.fetches(self, client: ClientId) -> List<Fetch> {
  if @hold is :holding { return [] }
  @missing.map(key => Fetch { client, snapshot: @snapshot, key })
}
