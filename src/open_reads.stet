// The reads that a shard is running for its clients. Each stays open, and holds back garbage
// collection, until it has a record for every key.
import ./messages { ClientId, Fetch, Reading, Reply }
import ./store { Record }
import ./versions { Key, Snapshot }

pub data OpenRead {
  serial: Int,
  snapshot: Snapshot,
  missing: List<Key>,
  records: List<Record> = [],
}

// A client makes one request at a time, so it needs only one entry.
pub type OpenReads { pub readonly by_client: Map<ClientId, OpenRead> }

pub fn OpenReads.new() -> OpenReads { OpenReads { by_client: Map() } }

// Returns the fetches to send. A repeat of a request that's still open changes nothing.
pub fn OpenReads.open(
  edit self,
  client: ClientId,
  serial: Int,
  snapshot: Snapshot,
  keys: [Key],
) -> List<Fetch> {
  if @by_client.get(client) is some(current) and current.serial >= serial { return [] }
  read = OpenRead { serial, snapshot, missing: copy keys }
  @by_client[client] = read
  read.fetches(client)
}

// Adds a record to the client's read. If that was the last one, closes it and returns the reply.
pub fn OpenReads.fill(edit self, client: ClientId, snapshot: Snapshot, record: Record) -> Reply? {
  edit read = try @by_client.get(client)
  if read.snapshot != snapshot or not read.missing.has(record.key) { return none }
  read.missing.retain(key => key != record.key)
  read.records.push(record)
  if not read.missing.is_empty() { return none }

  reply = Reply { serial: read.serial, outcome: :read(Reading { snapshot, records: read.records }) }
  _ = @by_client.swap_remove(client)
  reply
}

// The fetches that are still unanswered.
pub fn OpenReads.all_fetches(self) -> List<Fetch> {
  claim every fetch in result { @by_client.get(fetch.client)?.snapshot == fetch.snapshot }

  var fetches = List<Fetch>()
  for client, read in @by_client { fetches += read.fetches(client) }
  fetches
}

// The latest snapshot that `current` and every open read include.
pub fn OpenReads.floor(self, current: Snapshot) -> Snapshot {
  claim current.includes(result)
  claim every _, read in @by_client { read.snapshot.includes(result) }

  var floor = current
  for _, read in @by_client { floor = floor.intersection(read.snapshot) }
  floor
}

fn OpenRead.fetches(self, client: ClientId) -> List<Fetch> {
  @missing.map(key => Fetch { client, snapshot: @snapshot, key })
}
