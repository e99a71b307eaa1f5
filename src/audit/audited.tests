// An adversary runs a small cluster. Unlike the command's network, it may hold a message for any
// length of time, repeat it much later, and set any clock to anything.
import random
import /src/cluster { forge, tamper }
import /src/flush { flush }
import /src/messages { Envelope, Reading, Reply }
import /src/shard { force_horizon, force_line, force_version }
import /src/store { Record }
import /src/versions { Key, Snapshot, Version }

type Adversary {
  audited: Audited,
  rng: random.Rng,
  holds_reads: Bool,
  moves: Bool,
  writes: Int = 0,
}

fn Adversary.step(edit self) {
  layout = @audited.cluster.layout
  place = Place { region: @rng.below(layout.regions), shard: @rng.below(layout.shards) }
  now = @rng.between(-20, 20) + @audited.cluster.sent_count / 10
  match @rng.below(100) {
    0 => @audited.crash(place)
    1..=10 => @audited.tick(place, now)
    11..=25 => @prompt_client()
    else => @move_message(now)
  }
}

fn Adversary.prompt_client(edit self) {
  client = @rng.below(@audited.cluster.clients.size)
  if @audited.cluster.clients[client].hold is :holding and @rng.chance(0.3) {
    @audited.release(client)
  } else if @audited.cluster.clients[client].pending is not none {
    @audited.send_request(client)
  } else if @moves and @rng.chance(0.25) {
    @audited.start(client, :move(@rng.below(@audited.cluster.layout.regions)))
  } else if @rng.chance(0.5) {
    @writes += 1
    @audited.start(client, :write(@rng.below(3), "v{@writes}"))
  } else {
    hold = if @holds_reads { Hold.all[@rng.below(3)] } else { Hold.never_held }
    @audited.start(client, :read([@rng.below(3), @rng.below(3), @rng.below(3)]), hold)
  }
}

fn Adversary.move_message(edit self, now: Time) {
  id = @rng.choice(@audited.cluster.in_flight.keys()) else return
  if @rng.chance(0.9) { _ = @audited.deliver(id, now) }
  if @rng.chance(0.9) { @audited.discard(id) }
}

// One round with no faults, in which every node takes a turn and every message arrives.
fn Audited.run_calm_round(edit self) { @run_round(_ => false) }

fn Audited.run_round(edit self, is_lost: fn(Envelope) -> Bool) {
  for client in 0..@cluster.clients.size { @send_request(client) }
  for place in @cluster.layout.places() { @tick(place, 0) }
  _ = flush(edit self, 0, is_lost)
}

type Few = Int where 1 <= it <= 3

test "no schedule breaks a rule, and the regions then agree" (
  seed: u32,
  regions: Few,
  shards: Few,
  holds_reads: Bool,
  moves: Bool,
) {
  audited = Audited.new(Layout { regions, shards }, List.filled_by(regions * 2, id => id / 2))
  var adversary = Adversary { audited, rng: random.new(seed), holds_reads, moves }
  for _ in 0..3000 { adversary.step() }
  for client in copy adversary.audited.cluster.clients {
    if client.hold is :holding { adversary.audited.release(client.id) }
  }

  for _ in 0..8 { adversary.audited.run_calm_round() }
  expect adversary.audited.has_settled()
}

test "a cluster hasn't settled while a write is still on its way" {
  var audited = Audited.new(Layout { regions: 2, shards: 2 }, [0, 1])
  audited.start(0, :write(0, "x"))
  expect not audited.has_settled()

  audited.run_calm_round()
  expect not audited.has_settled()

  for _ in 0..7 { audited.run_calm_round() }
  expect audited.has_settled()
}

// The rest plant a fault in the cluster, and check that the step which meets it fails.

const a0 = Place { region: 0, shard: 0 }
const b0 = Place { region: 1, shard: 0 }

// Client 0 is in region A, and client 1 is in B. Each line has reached at least 100.
fn running_cluster() -> Audited {
  var audited = Audited.new(Layout { regions: 2, shards: 2 }, [0, 1])
  for place in audited.cluster.layout.places() { audited.tick(place, 100) }
  audited.run_calm_rounds()
  audited
}

fn Audited.run_calm_rounds(edit self) {
  for _ in 0..8 { @run_calm_round() }
}

fn Audited.deliver_latest(edit self) -> Finished? { @deliver(@cluster.sent_count - 1, 0) }

// Client 0 writes, and no other region hears of it yet.
fn Audited.write(edit self, key: Key, value: Str) -> Version {
  @start(0, :write(key, value))
  _ = @deliver_latest()
  some(Finished { outcome: :written(version), .. }) = @deliver_latest() else panic("no answer")
  version
}

// Client 1 reads keys 0 and 1, and gets this answer from B0.
fn Audited.forge_read(edit self, line: Time, first: Version?, second: Version?) {
  @start(1, :read([0, 1]))
  @forge_answer(Snapshot { local: line, line }, first, second)
}

fn Audited.forge_answer(edit self, snapshot: Snapshot, first: Version?, second: Version?) {
  records: List<Record> = [Record { key: 0, version: first }, Record { key: 1, version: second }]
  reading = Reading { snapshot, records }
  reply = Reply { serial: @cluster.clients[1].serial, outcome: :read(reading) }
  _ = @deliver(forge(edit @cluster, :reply(b0, 1, reply)), 0)
}

// The simulation's tests use this too.
pub fn force_line_at(edit audited: Audited, place: Place, line: Time) {
  tamper(edit audited.cluster, place, (edit shard) => force_line(edit shard, line))
}

type Step = tick | crash | request

fn Audited.take_step(edit self, step: Step) {
  match step {
    :tick => @tick(b0, 0)
    :crash => @crash(b0)
    :request => {
      @start(1, :read([0]))
      _ = @deliver_latest()
    }
  }
}

test "a line that moves backward is caught" {
  var audited = running_cluster()
  audited.crash(b0)  // Otherwise a tick would bring the line up again, from the reports.
  force_line_at(edit audited, b0, 99)
  expect audited.take_step(each(Step.all)) fails :line_moved_back
}

test "a line that passes an undelivered update is caught, whichever shard lacks it" {
  var audited = running_cluster()
  update = audited.write(each(0, 1), "x")
  step = each(Step.all)
  force_line_at(edit audited, b0, update.time - 1)
  expect (copy audited).take_step(step) succeeds

  force_line_at(edit audited, b0, update.time)
  expect audited.take_step(step) fails :line_passed_update
}

test "a read that shows an effect without its cause is caught" {
  var audited = running_cluster()
  cause = audited.write(0, "locked")
  effect = audited.write(1, "party")
  audited.run_calm_rounds()
  expect (copy audited).forge_read(effect.time, cause, effect) succeeds
  expect audited.forge_read(effect.time, none, effect) fails :missed_cause
}

test "a remote write that's shown above the line is caught, even if it has no cause" {
  var audited = running_cluster()
  early = audited.write(0, "x")
  line = audited.cluster.shards[b0].line
  expect (copy audited).forge_read(line, none, none) succeeds
  expect audited.forge_read(each(line, early.time), early, none) fails :shown_above_line
}

test "a version that's dropped while a read needs it is caught" {
  var audited = running_cluster()
  audited.start(0, :read([0]))
  _ = audited.deliver_latest()  // A0 opens the read, and sends itself the fetch.
  expect (copy audited).deliver_latest() succeeds

  past_the_read = Snapshot { local: audited.cluster.shards[a0].clock + 1 }
  tamper(edit audited.cluster, a0, (edit shard) => force_horizon(edit shard, past_the_read))
  expect audited.deliver_latest() fails :dropped_too_soon
}

// Client 1 holds a read of keys 0 and 1, which B0 opens. Returns its snapshot.
fn Audited.hold_read(edit self) -> Snapshot {
  @start(1, :read([0, 1]), :holding)
  _ = @deliver_latest()
  @cluster.shards[b0].snapshot()
}

test "a held read that's answered before its release is caught" {
  var audited = running_cluster()
  snapshot = audited.hold_read()
  expect (copy audited).forge_answer(snapshot, none, none) fails :answered_on_hold

  audited.release(1)
  expect audited.forge_answer(snapshot, none, none) succeeds
}

test "a held read that takes another snapshot is caught, unless its own shard crashed" {
  var audited = running_cluster()
  _ = audited.hold_read()
  crashed = each(a0, b0, Place { region: 1, shard: 1 })
  audited.crash(crashed)
  audited.tick(b0, 1000)
  audited.release(1)
  _ = audited.deliver_latest()
  expect audited.holds.began_again(1) == (crashed == b0)

  later = audited.cluster.shards[b0].snapshot()
  if crashed == b0 {
    expect audited.forge_answer(later, none, none) succeeds
  } else {
    expect audited.forge_answer(later, none, none) fails :changed_snapshot
  }
}

test "an answer from the region that a client has left is caught" {
  var audited = running_cluster()
  expect (copy audited).forge_read(0, none, none) succeeds

  audited.start(1, :move(0))
  audited.run_calm_round()
  expect audited.forge_read(0, none, none) fails :wrong_region
}

test "a client that's let in before its own write has arrived is caught" {
  var audited = running_cluster()
  update = audited.write(0, "x")
  audited.start(0, :move(1))
  reply = Reply { serial: 2, outcome: :moved(update.time) }
  expect audited.deliver(forge(edit audited.cluster, :reply(b0, 0, reply)), 0) is not none

  audited.start(0, :read([0]))
  expect audited.deliver_latest() fails :line_passed_update
}

type LooseEnd = waiting_client | old_version | hidden_write | other_write

test "any one loose end keeps a cluster from having settled" {
  var audited = running_cluster()
  winner = audited.write(0, "x")
  audited.run_calm_rounds()
  expect audited.has_settled()

  match each(LooseEnd.all) {
    :waiting_client => audited.start(1, :read([0]))
    :old_version => tamper(edit audited.cluster, b0, (edit shard) => {
      force_version(edit shard, Version { ..winner, time: winner.time - 1 })
    })
    :hidden_write => force_line_at(edit audited, b0, 0)
    :other_write => tamper(edit audited.cluster, b0, (edit shard) => {
      force_line(edit shard, winner.time + 1)
      force_version(edit shard, Version { ..winner, value: "y", time: winner.time + 1 })
      force_horizon(edit shard, shard.snapshot())
      expect shard.store.version_count() == 1
    })
  }

  expect not audited.has_settled()
}

test "a cluster hasn't settled while a shard is still resending a write" {
  var audited = running_cluster()
  _ = audited.write(0, "x")
  for _ in 0..8 {
    audited.run_round(envelope => envelope is :message(_, _, :acknowledged(_)))
  }

  expect audited.cluster.shards[b0].store.version_count() == 1 and not audited.has_settled()
}
