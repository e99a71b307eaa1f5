import random
import /src/flush { flush }
import /src/layout { Layout }

const b0 = Place { region: 1, shard: 0 }
const b1 = Place { region: 1, shard: 1 }

// Runs three rounds with every clock at `now`, and drops what's sent on the links that are cut.
fn gossip(edit cluster: Cluster, now: Time, is_cut: fn(Place, Place) -> Bool) {
  for _ in 0..3 {
    for place in cluster.layout.places() { cluster.tick(place, now) }
    _ = flush(edit cluster, now, sent => sent is :message(from, to, _) and is_cut(from, to))
  }
}

fn healthy_until_100(regions: Int) -> Cluster {
  var cluster = Cluster.new(Layout { regions, shards: 2 }, [])
  gossip(edit cluster, 100, (_, _) => false)
  cluster
}

test "a shard that's cut off from a region holds only its own region back" {
  var cluster = healthy_until_100(3)
  gossip(edit cluster, 250, (from, to) => from.region == 2 and to == b1)
  expect status_of(cluster, 1, 0s, _ => false)
    == Status { line: 100, lag: 150, holder: b1, reason: :waiting_on(2) }
  expect status_of(cluster, 0, 0s, _ => false).line == 250
}

test "a neighbor that has missed the holder's latest reports doesn't give an older answer" {
  var cluster = healthy_until_100(3)
  gossip(edit cluster, 250, (from, to) => (from.region == 0 and to == b1) or (from, to) == (b1, b0))
  expect status_of(cluster, 1, 0s, _ => false)
    == Status { line: 100, lag: 150, holder: b1, reason: :waiting_on(0) }
}

test "a row goes by the best-informed shard, and lags behind the latest clock anywhere" {
  var cluster = healthy_until_100(2)
  (informed, other) = each((b0, b1), (b1, b0))
  gossip(edit cluster, 250, (from, to) => (from, to) == (informed, other))
  cluster.tick(Place { region: 0, shard: 0 }, 400)
  expect cluster.shards[other].line == 100

  // Both have heard up to 250, and the first in a tie is the holder.
  expect status_of(cluster, 1, 0s, _ => false)
    == Status { line: 250, lag: 150, holder: b0, reason: :waiting_on(0) }
}

test "a shard that's the holder only because its reports are lost blames no region" {
  var cluster = Cluster.new(Layout { regions: each(1, 3), shards: 2 }, [])
  gossip(edit cluster, 100, (from, to) => from.region == to.region)
  expect status_of(cluster, 0, 0s, _ => false)
    == Status { line: 0, lag: 100, holder: Place { region: 0, shard: 1 }, reason: :silent }
}

test "a holder that has heard nothing from a region names it, even if its reports are lost" {
  var cluster = Cluster.new(Layout { regions: 3, shards: 2 }, [])
  gossip(edit cluster, 100, (from, to) => (from.region == 0 and to == b1) or (from, to) == (b1, b0))
  expect status_of(cluster, 1, 0s, _ => false)
    == Status { line: 0, lag: 100, holder: b1, reason: :waiting_on(0) }
}

test "a crashed shard holds every region back" {
  var cluster = healthy_until_100(2)
  cluster.crash(b1)
  gossip(edit cluster, 250, (from, to) => from == b1 or to == b1)
  expect status_of(cluster, 1, 0s, place => place == b1)
    == Status { line: 100, lag: 150, holder: b1, reason: :down }

  a1 = Place { region: 0, shard: 1 }
  expect status_of(cluster, 0, 0s, place => place == b1)
    == Status { line: 100, lag: 150, holder: a1, reason: :waiting_on(1) }
}

test "a region that's new, wholly down or alone still has a status" {
  expect status_of(Cluster.new(Layout { regions: 2, shards: 2 }, []), 1, 0s, _ => false).reason
    == :silent
  expect status_of(healthy_until_100(2), 1, 0s, _ => true)
    == Status { line: 100, lag: 0, holder: b0, reason: :down }
  expect status_of(healthy_until_100(1), 0, 0s, _ => false).reason == :own_clock
}

// An adversary picks each tick, crash and delivery, and may hold or repeat a message for any length
// of time. Its clocks are coarse, so shards often hear equally far from several regions.
type Adversary {
  cluster: Cluster,
  rng: random.Rng,
  down: Set<Place> = Set(),
  reported: Map<Place, List<Time>> = Map(),  // what each had heard when it last reported
  arrived: Set<(Place, Place)> = Set(),  // (from, to), if `to` has had a report since it started
}

fn Adversary.step(edit self, now: Time) {
  layout = @cluster.layout
  place = Place { region: @rng.below(layout.regions), shard: @rng.below(layout.shards) }
  match @rng.below(100) {
    0 => @crash(place)
    1..=5 => _ = @down.swap_remove(place)
    6..=25 => if not @down.has(place) { @tick(place, now) }
    else => @move_message()
  }
}

fn Adversary.crash(edit self, place: Place) {
  @cluster.crash(place)
  @down.add(place)
  _ = @reported.swap_remove(place)
  @arrived.retain(((_, to)) => to != place)
}

fn Adversary.tick(edit self, place: Place, now: Time) {
  @cluster.tick(place, now)
  @reported[place] = @cluster.shards[place].inbox.heard
  @arrived.add((place, place))
}

fn Adversary.move_message(edit self) {
  id = @rng.choice(@cluster.in_flight.keys()) else return
  :message(from, to, message) = @cluster.in_flight[id] else panic("there are no clients")
  if not @down.has(to) and @rng.chance(0.8) {
    if message is :report(_, _) { @arrived.add((from, to)) }
    _ = @cluster.deliver(id, 0)
  }

  if @rng.chance(0.8) { @cluster.discard(id) }
}

fn Adversary.check_reason(self, region: Region) {
  status = status_of(@cluster, region, 0s, place => @down.has(place))
  expect (status.reason == :down) == @down.has(status.holder)
  if status.reason == :down { return }

  running =
    @cluster.layout.places().filter(place => place.region == region and not @down.has(place))
  informed = running.count(place => @arrived.has((status.holder, place)))
  if informed == 0 { expect status.reason == :silent }
  if informed == running.size { expect status.reason != :silent }

  heard = @reported.get(status.holder) else return
  truth = true_reason(heard, region)
  is_stuck_at_start = truth is :waiting_on(other) and heard[other] == 0
  if status.reason != :silent or is_stuck_at_start { expect status.reason == truth }
}

fn true_reason(heard: [Time], region: Region) -> Reason {
  others = List.filled_by(heard.size, other => other).filter(other => other != region)
  least = others.map(other => heard[other]).min() else return :own_clock
  :waiting_on(others.last_where(other => heard[other] == least) else panic("one of them is least"))
}

type Few = Int where 1 <= it <= 4

test "under any schedule, the reason is true as of the holder's last report" (
  seed: u32,
  regions: Few,
  shards: Few,
) {
  cluster = Cluster.new(Layout { regions, shards }, [])
  var adversary = Adversary { cluster, rng: random.new(seed) }
  for step in 0..1500 {
    adversary.step(now: step / 200)
    for region in 0..regions { adversary.check_reason(region) }
  }
}
