// A cluster whose every step is checked. A step that breaks a rule fails with a Violation.
import /src/cluster { Cluster, EnvelopeId, Finished }
import /src/layout { Layout, Place }
import /src/messages { ClientId, Fetch, Hold, Operation, Request }
import /src/versions { Region, Time }
import ./deliveries { Deliveries }
import ./history { History }
import ./holds { Holds }
import ./violation { Violation }
import ./whereabouts { Whereabouts }

pub type Audited {
  pub readonly cluster: Cluster,
  pub readonly history: History,
  pub readonly deliveries: Deliveries,
  pub readonly holds: Holds = Holds.new(),
  whereabouts: Whereabouts,
}

// A check is no use if its failure is swallowed, so each step claims to pass it on.
spec fn a_check_failed() -> Bool {
  Audited.check_refusal failed _
    or History.on_finish failed _
    or Deliveries.check_line failed _
    or Deliveries.check_reading failed _
    or Holds.check_reading failed _
    or Whereabouts.check_reply failed _
}

// There's one client for each of `client_regions`, and its id is its position there.
pub fn Audited.new(layout: Layout, client_regions: [Region]) -> Audited {
  cluster = Cluster.new(layout, client_regions)
  history = History.new(client_regions.size)
  whereabouts = Whereabouts.new(client_regions)
  Audited { cluster, history, deliveries: Deliveries.new(layout), whereabouts }
}

pub fn Audited.start(edit self, client: ClientId, operation: Operation, hold: Hold = :never_held) {
  @history.on_start(client, operation)
  @holds.on_start(client, hold)
  @whereabouts.on_start(client, operation)
  @cluster.start(client, operation, hold)
}

pub fn Audited.release(edit self, client: ClientId) {
  @holds.on_release(client)
  @cluster.release(client)
}

pub fn Audited.send_request(edit self, client: ClientId) { @cluster.send_request(client) }

pub fn Audited.discard(edit self, id: EnvelopeId) { @cluster.discard(id) }

pub fn Audited.tick(edit self, place: Place, now: Time) {
  claim if succeeds { not a_check_failed() }

  @cluster.tick(place, now)
  @check_line(place)
}

pub fn Audited.crash(edit self, place: Place) {
  claim if succeeds { not a_check_failed() }

  @cluster.crash(place)
  @holds.on_crash(place)
  @check_line(place)
}

pub fn Audited.deliver(edit self, id: EnvelopeId, now: Time) -> Finished? {
  claim if succeeds { not a_check_failed() }

  next_id = @cluster.sent_count
  finished = @cluster.deliver(id, now)
  was_answered = @cluster.sent_count > next_id
  if was_answered { @note_any_write(next_id) }

  // The envelope is still in flight. A method that edits `self` is given only plain values from it,
  // since a whole request or batch would have to be copied.
  match @cluster.in_flight[id] {
    :request(to, Request { client, serial, hold, .. }) => {
      if hold is not :never_held { @note_held_request(to, client, serial) }
      @check_line(to)
    }
    :message(from, to, :batch(batch)) => @deliveries.on_delivered(from.region, to, batch.updates)
    :message(from, _, :fetch(fetch)) if not was_answered => @check_refusal(from, fetch)
    :message(_, _, _) => {}
    :reply(from, _, _) => if finished is some(done) { @check_answer(from, done) }
  }

  finished
}

// Whether no client is waiting, and every region shows the newest write to every key and keeps
// nothing else. That should come about by itself once the faults and the writes stop.
pub fn Audited.has_settled(self) -> Bool {
  if @cluster.shards.any((_, shard) => not shard.outbox.pending.is_empty()) { return false }
  if @cluster.clients.any(client => client.pending is not none) { return false }

  // This goes through every record, so it waits until the backlogs have drained.
  winners = @deliveries.winners
  kept = @cluster.shards.map((_, shard) => shard.store.version_count()).sum()
  if kept != winners.size * @cluster.layout.regions { return false }

  for region in 0..@cluster.layout.regions {
    for key, winner in winners {
      shard = @cluster.shards[@cluster.layout.home_of(key, region)]
      if shard.store.read(key, shard.snapshot())?.version != winner { return false }
    }
  }

  true
}

// A shard confirms a write in the step that accepts it, and sends nothing else in that step. So the
// first envelope that a delivery sends is enough to spot every write, even if it's then lost.
fn Audited.note_any_write(edit self, first_sent: EnvelopeId) {
  if @cluster.in_flight[first_sent] is :reply(_, _, reply) and reply.outcome is :written(version) {
    @deliveries.on_written(version)
  }
}

// A late copy of an earlier request doesn't begin the client's present read.
fn Audited.note_held_request(edit self, place: Place, client: ClientId, serial: Int) {
  if serial != @cluster.clients[client].serial { return }
  @holds.on_request(client, place, @cluster.shards[place].snapshot())
}

fn Audited.check_line(edit self, place: Place) {
  @deliveries.check_line(place, @cluster.shards[place].line)
}

// A fetch may go unanswered only if the shard that sent it has since closed the read.
fn Audited.check_refusal(self, sender: Place, fetch: Fetch) {
  if @cluster.shards[sender].reads.by_client.get(fetch.client)?.snapshot == fetch.snapshot {
    fail Violation.dropped_too_soon
  }
}

// The client has taken a reply from this shard as its answer.
fn Audited.check_answer(edit self, from: Place, finished: Finished) {
  @whereabouts.check_reply(finished.client, from)
  @history.on_finish(finished.client, finished.outcome)
  if finished.outcome is :read(reading) {
    @deliveries.check_reading(from, reading)
    @holds.check_reading(finished.client, reading)
  }
}
