import ./flush { flush }
import ./replication { max_batch_size }
import ./versions { Key }

// The classic case: someone locks an album and then adds a photo, which is on another shard.
const album = 0
const photo = 1

// Three rounds are enough for a heartbeat, a report of it, and the line that follows.
fn Cluster.gossip(edit self, now: Time, is_lost: fn(Envelope) -> Bool) {
  for round in 0..3 {
    for place in @layout.places() { @tick(place, now + round) }
    _ = flush(edit self, now + round, is_lost)
  }
}

fn Cluster.write(edit self, client: ClientId, key: Key, value: Str) {
  @start(client, :write(key, value))
  expect flush(edit self, 0, _ => false).size == 1
}

fn Cluster.read_both(edit self, client: ClientId) -> Text {
  @start(client, :read([album, photo]))
  [Finished { outcome: :read(reading), .. }] =
    flush(edit self, 0, _ => false) else panic("no answer")
  reading.records
    .sorted_by(record => record.key)
    .map(record => record.version?.value else "-")
    .join(" ")
}

test "a photo stays hidden until the album's lock has arrived at its own shard" {
  var cluster = Cluster.new(Layout { regions: 2, shards: 2 }, [0, 1])
  (writer, reader) = (0, 1)
  cluster.write(writer, album, "locked")
  cluster.write(writer, photo, "party")
  expect cluster.read_both(writer) == "locked party"

  cluster.gossip(100, envelope => envelope is :message(_, to, :batch(_)) and to.shard == 0)
  expect cluster.shards[Place { region: 1, shard: 1 }].store.version_count() == 1
  expect cluster.read_both(reader) == "- -"

  cluster.gossip(200, _ => false)
  expect cluster.read_both(reader) == "locked party"
}

test "an effect from one region waits for its cause from another" {
  var cluster = Cluster.new(Layout { regions: 3, shards: 2 }, [0, 1, 2])
  cluster.write(0, album, "locked")
  cluster.gossip(100, is_from_first_to_last)
  expect cluster.read_both(1) == "locked -"

  cluster.write(1, photo, "party")
  cluster.gossip(200, is_from_first_to_last)
  expect cluster.read_both(2) == "- -"

  cluster.gossip(300, _ => false)
  expect cluster.read_both(2) == "locked party"
}

fn is_from_first_to_last(envelope: Envelope) -> Bool {
  envelope is :message(from, to, _) and from.region == 0 and to.region == 2
}

test "a write that one region still lacks outlives another's acknowledgment, and a crash" {
  var cluster = Cluster.new(Layout { regions: 3, shards: 2 }, [0, 1, 2])
  cluster.write(0, album, "locked")
  cluster.gossip(100, is_from_first_to_last)
  for place in cluster.layout.places() { cluster.crash(place) }
  cluster.gossip(200, _ => false)
  for client in 0..3 { expect cluster.read_both(client) == "locked -" }
}

test "two writes to one record at the same time end the same way in both regions" {
  var cluster = Cluster.new(Layout { regions: 2, shards: 2 }, [0, 1])
  cluster.write(0, album, "first")
  cluster.write(1, album, "second")
  cluster.gossip(100, _ => false)
  for client in 0..2 { expect cluster.read_both(client) == "second -" }
}

// Whether the client's move finishes now, without a word to any region but its new one.
fn Cluster.lets_in(edit self, client: ClientId) -> Bool {
  @send_request(client)
  region = @clients[client].region
  expect @in_flight.all((_, envelope) => envelope is :request(to, _) and to.region == region)
  flush(edit self, 0, _ => false).size == 1
}

test "a move waits until the new region shows what its client wrote or read" {
  var cluster = Cluster.new(Layout { regions: 3, shards: 2 }, [0, 1])
  cluster.write(0, album, "locked")
  cluster.gossip(100, is_from_first_to_last)
  expect cluster.read_both(1) == "locked -"

  client = each(0, 1)
  cluster.start(client, :move(2))
  expect not cluster.lets_in(client)

  cluster.gossip(200, _ => false)
  expect cluster.lets_in(client) and cluster.read_both(client) == "locked -"
}

test "a move doesn't wait for the time of a read, or for writes that its client never saw" {
  var cluster = Cluster.new(Layout { regions: 3, shards: 2 }, [0, 0])
  cluster.write(0, album, "locked")
  cluster.gossip(100, _ => false)
  cluster.gossip(200, is_from_first_to_last)
  expect cluster.read_both(0) == "locked -"

  cluster.write(1, photo, "party")
  cluster.start(0, :move(2))
  expect cluster.lets_in(0) and cluster.read_both(0) == "locked -"
}

test "a client can go back to its own writes, though the line there has never moved" {
  var cluster = Cluster.new(Layout { regions: 3, shards: 2 }, [2])
  cluster.write(0, album, "locked")
  cluster.gossip(100, is_from_first_to_last)
  for region in [1, 2] {
    cluster.start(0, :move(region))
    expect cluster.lets_in(0) and cluster.read_both(0) == "locked -"
  }

  expect cluster.shards[Place { region: 2, shard: 0 }].line == 0
}

type OneOfThree = Int where 0 <= it < 3
data Link { from: OneOfThree, to: OneOfThree }

// A time during which these links are cut, and one region writes enough to fill some batches.
data Period { cuts: List<Link>, writer: OneOfThree, full_batches: OneOfThree, more_writes: u8 }

fn Period.loses(self, envelope: Envelope) -> Bool {
  envelope is :message(from, to, _)
    and from.region != to.region
    and @cuts.any(link => link.from == from.region and link.to == to.region)
}

test "a line catches up while the links into its region work, whatever else is or was cut" (
  first: Period,
  second: Period,
) {
  var cluster = Cluster.new(Layout { regions: 3, shards: 2 }, [0, 1, 2]), now = 0
  for period in [first, second] {
    for _ in 0..period.full_batches * max_batch_size + period.more_writes {
      cluster.write(period.writer, album, "x")
    }

    now += 10_000
    for _ in 0..4 { cluster.gossip(now, envelope => period.loses(envelope)) }
    for place, shard in cluster.shards {
      is_cut_off = period.cuts.any(link => link.from != link.to and link.to == place.region)
      expect (shard.line < now) == is_cut_off
    }
  }
}

// The proofs rule out any real fault, so the audit's tests plant theirs with these two.

pub fn forge(edit cluster: Cluster, envelope: Envelope) -> EnvelopeId {
  post(edit cluster.in_flight, edit cluster.sent_count, [envelope])
  cluster.sent_count - 1
}

pub fn tamper(edit cluster: Cluster, place: Place, change: fn(edit Shard)) {
  change(edit cluster.shards[place])
}
