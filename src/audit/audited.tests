// An adversary runs a small cluster. Unlike the command's network, it may hold a message for any
// length of time, repeat it much later, and set any clock to anything.
import random

type Adversary { audited: Audited, rng: random.Rng, writes: Int = 0 }

fn Adversary.step(edit self) {
  layout = @audited.cluster.layout
  place = Place { region: @rng.below(layout.regions), shard: @rng.below(layout.shards) }
  now = @rng.between(-20, 20) + @audited.cluster.sent_count / 10
  match @rng.below(100) {
    0 => @audited.crash(place)
    1..=10 => @audited.tick(place, now)
    11..=25 => @prompt_client()
    else => @move_message(now)
  }
}

fn Adversary.prompt_client(edit self) {
  client = @rng.below(@audited.cluster.clients.size)
  if @audited.cluster.clients[client].pending is not none {
    @audited.send_request(client)
  } else if @rng.chance(0.5) {
    @writes += 1
    @audited.start(client, :write(@rng.below(3), "v{@writes}"))
  } else {
    @audited.start(client, :read([@rng.below(3), @rng.below(3), @rng.below(3)]))
  }
}

fn Adversary.move_message(edit self, now: Time) {
  id = @rng.choice(@audited.cluster.in_flight.keys()) else return
  if @rng.chance(0.9) { _ = @audited.deliver(id, now) }
  if @rng.chance(0.9) { @audited.discard(id) }
}

// One round with no faults, in which every node takes a turn and every message arrives.
fn Audited.run_calm_round(edit self) {
  for client in 0..@cluster.clients.size { @send_request(client) }
  for place in @cluster.layout.places() { @tick(place, 0) }
  while @cluster.in_flight.keys().min() is some(id) {
    _ = @deliver(id, 0)
    @discard(id)
  }
}

type Few = Int where 1 <= it <= 3

test "no schedule breaks a rule, and the regions then agree" (
  seed: u32,
  regions: Few,
  shards: Few,
) {
  audited = Audited.new(Layout { regions, shards }, 2)
  var adversary = Adversary { audited, rng: random.new(seed) }
  for _ in 0..3000 { adversary.step() }
  for _ in 0..8 { adversary.audited.run_calm_round() }
  expect adversary.audited.has_settled()
}

test "a cluster hasn't settled while a write is still on its way" {
  var audited = Audited.new(Layout { regions: 2, shards: 2 }, 1)
  audited.start(0, :write(0, "x"))
  expect not audited.has_settled()

  audited.run_calm_round()
  expect not audited.has_settled()

  for _ in 0..7 { audited.run_calm_round() }
  expect audited.has_settled()
}
