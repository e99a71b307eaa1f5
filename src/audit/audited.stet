// A cluster whose every step is checked. A step that breaks a rule fails with a Violation.
import /src/cluster { Cluster, EnvelopeId, Finished }
import /src/layout { Layout, Place }
import /src/messages { ClientId, Envelope, Hold, Operation, Request }
import /src/versions { Region, Time }
import ./deliveries { Deliveries }
import ./history { History }
import ./holds { Holds }
import ./violation { Violation }
import ./whereabouts { Whereabouts }

pub type Audited {
  pub readonly cluster: Cluster,
  pub readonly history: History,
  pub readonly deliveries: Deliveries,
  pub readonly holds: Holds = Holds.new(),
  whereabouts: Whereabouts,
}

// A check is no use if its failure is swallowed, so each step claims to pass it on.
spec fn a_check_failed() -> Bool {
  History.on_finish failed _
    or Deliveries.check_line failed _
    or Deliveries.check_reading failed _
    or Holds.check_reading failed _
    or Whereabouts.check_reply failed _
}

// There's one client for each of `client_regions`, and its id is its position there.
pub fn Audited.new(layout: Layout, client_regions: [Region]) -> Audited {
  cluster = Cluster.new(layout, client_regions)
  history = History.new(client_regions.size)
  whereabouts = Whereabouts.new(client_regions)
  Audited { cluster, history, deliveries: Deliveries.new(layout), whereabouts }
}

pub fn Audited.start(edit self, client: ClientId, operation: Operation, hold: Hold = :never_held) {
  @history.on_start(client, operation)
  @holds.on_start(client, hold)
  @whereabouts.on_start(client, operation)
  @cluster.start(client, operation, hold)
}

pub fn Audited.release(edit self, client: ClientId) {
  @holds.on_release(client)
  @cluster.release(client)
}

pub fn Audited.send_request(edit self, client: ClientId) { @cluster.send_request(client) }

pub fn Audited.discard(edit self, id: EnvelopeId) { @cluster.discard(id) }

pub fn Audited.tick(edit self, place: Place, now: Time) {
  claim if succeeds { not a_check_failed() }

  @cluster.tick(place, now)
  @check_line(place)
}

pub fn Audited.crash(edit self, place: Place) {
  claim if succeeds { not a_check_failed() }

  @cluster.crash(place)
  @holds.on_crash(place)
  @check_line(place)
}

pub fn Audited.deliver(edit self, id: EnvelopeId, now: Time) -> Finished? {
  claim if succeeds { not a_check_failed() }

  next_id = @cluster.sent_count
  finished = @cluster.deliver(id, now)
  was_answered = @cluster.sent_count > next_id

  // It's still in flight. A call that edits all of `self` from here on would have it copied.
  envelope = @cluster.in_flight[id]

  if @cluster.in_flight.get(next_id) is some(:reply(_, _, reply))
      and reply.outcome is :written(version) {
    @deliveries.on_written(version)
  }

  if envelope is :message(from, to, :batch(batch)) {
    @deliveries.on_delivered(from.region, to, batch.updates)
  }

  if envelope is :request(to, request) {
    @deliveries.check_line(to, @cluster.shards[to].line)
    if @is_for_latest_held_read(request) {
      @holds.on_request(request.client, to, @cluster.shards[to].snapshot())
    }
  }

  if @is_for_open_read(envelope) and not was_answered { fail Violation.dropped_too_soon }

  done = try finished
  :reply(from, _, _) = envelope else panic("only a reply finishes an operation")
  @whereabouts.check_reply(done.client, from)
  @history.on_finish(done.client, done.outcome)
  if done.outcome is :read(reading) {
    @deliveries.check_reading(from, reading)
    @holds.check_reading(done.client, reading)
  }

  done
}

// Whether no client is waiting, and every region shows the newest write to every key and keeps
// nothing else. That should come about by itself once the faults and the writes stop.
pub fn Audited.has_settled(self) -> Bool {
  if @cluster.shards.any((_, shard) => not shard.outbox.pending.is_empty()) { return false }
  if @cluster.clients.any(client => client.pending is not none) { return false }

  // This goes through every record, so it waits until the backlogs have drained.
  winners = @deliveries.winners
  kept = @cluster.shards.map((_, shard) => shard.store.version_count()).sum()
  if kept != winners.size * @cluster.layout.regions { return false }

  for region in 0..@cluster.layout.regions {
    for key, winner in winners {
      shard = @cluster.shards[@cluster.layout.home_of(key, region)]
      if shard.store.read(key, shard.snapshot())?.version != winner { return false }
    }
  }

  true
}

fn Audited.check_line(edit self, place: Place) {
  @deliveries.check_line(place, @cluster.shards[place].line)
}

fn Audited.is_for_latest_held_read(self, request: Request) -> Bool {
  request.hold is not :never_held and request.serial == @cluster.clients[request.client].serial
}

fn Audited.is_for_open_read(self, envelope: Envelope) -> Bool {
  :message(from, _, :fetch(fetch)) = envelope else return false
  @cluster.shards[from].reads.by_client.get(fetch.client)?.snapshot == fetch.snapshot
}
