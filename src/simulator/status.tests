import /src/layout { Layout }

const b0 = Place { region: 1, shard: 0 }
const b1 = Place { region: 1, shard: 1 }

// Runs three rounds with every clock at `now`, and drops what's sent on the links that are cut.
fn gossip(edit cluster: Cluster, now: Time, is_cut: fn(Place, Place) -> Bool) {
  for _ in 0..3 {
    for place in cluster.layout.places() { cluster.tick(place, now) }
    while cluster.in_flight.keys().min() is some(id) {
      if cluster.in_flight[id] is :message(from, to, _) and not is_cut(from, to) {
        _ = cluster.deliver(id, now)
      }

      cluster.discard(id)
    }
  }
}

fn healthy_until_100(regions: Int) -> Cluster {
  var cluster = Cluster.new(Layout { regions, shards: 2 }, [])
  gossip(edit cluster, 100, (_, _) => false)
  cluster
}

test "a shard that's cut off from a region holds only its own region back" {
  var cluster = healthy_until_100(3)
  gossip(edit cluster, 250, (from, to) => from.region == 2 and to == b1)
  expect status_of(cluster, 1, _ => false)
    == Status { line: 100, lag: 150, holder: b1, reason: :waiting_on(2) }
  expect status_of(cluster, 0, _ => false).line == 250
}

test "a crashed shard holds every region back" {
  var cluster = healthy_until_100(2)
  cluster.crash(b1)
  gossip(edit cluster, 250, (from, to) => from == b1 or to == b1)
  expect status_of(cluster, 1, place => place == b1)
    == Status { line: 100, lag: 150, holder: b1, reason: :down }

  a1 = Place { region: 0, shard: 1 }
  expect status_of(cluster, 0, place => place == b1)
    == Status { line: 100, lag: 150, holder: a1, reason: :waiting_on(1) }
}

test "a region that's new, wholly down or alone still has a status" {
  expect status_of(Cluster.new(Layout { regions: 2, shards: 2 }, []), 1, _ => false).reason
    == :silent
  expect status_of(healthy_until_100(2), 1, _ => true)
    == Status { line: 100, lag: 0, holder: b0, reason: :down }
  expect status_of(healthy_until_100(1), 0, _ => false).reason == :own_clock
}
