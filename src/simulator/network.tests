import /src/messages { Fetch, Reading, Reply, Request }
import /src/versions { Snapshot }

const a0 = Place { region: 0, shard: 0 }
const b0 = Place { region: 1, shard: 0 }
const a_to_b = Envelope.message(a0, b0, :acknowledged(0))
const b_to_a = Envelope.message(b0, a0, :acknowledged(0))

fn network_with(loss: Percent = 0, repeats: Percent = 0) -> Network {
  conditions = Conditions { delay: 100ms, skew: 1s, loss, repeats }
  Network.new(Layout { regions: 2, shards: 1 }, conditions, random.new(1))
}

test "a cut loses messages in one direction" {
  var network = network_with()
  network.begin(:cut(0, b0))
  expect network.loses(a_to_b) and not network.loses(b_to_a)
}

test "a shard is down until the last of its overlapping crashes ends" {
  var network = network_with()
  network.begin(:crash(b0))
  network.begin(:crash(b0))
  network.end(:crash(b0))
  expect network.loses(a_to_b)

  network.end(:crash(b0))
  expect not network.loses(a_to_b)
}

test "messages are lost and repeated at about the rates asked for" {
  var network = network_with(loss: 25, repeats: 50)
  var lost = 0, repeated = 0
  for _ in 0..1000 {
    if network.loses(a_to_b) { lost += 1 }
    if network.repeat_after() is not none { repeated += 1 }
  }

  expect 200 < lost < 300 and 450 < repeated < 550
}

test "clients' messages and those within a region are lost too" {
  var network = network_with(loss: 100)
  request = Request { client: 0, serial: 1, seen: Snapshot {}, operation: :read([0]) }
  reply = Reply { serial: 1, outcome: :read(Reading { snapshot: Snapshot {}, records: [] }) }
  expect network.loses(:request(a0, request)) and network.loses(:reply(a0, 0, reply))
  expect network.loses(:message(a0, a0, :fetch(Fetch { client: 0, snapshot: Snapshot {}, key: 0 })))
}

test "clocks are off in both directions, by up to the whole skew" {
  layout = Layout { regions: 1, shards: 200 }
  conditions = Conditions { delay: 100ms, skew: 1s, loss: 0, repeats: 0 }
  network = Network.new(layout, conditions, random.new(1))
  errors = layout.places().map(place => network.clock_at(place, 0s))
  expect errors.all(error => error.abs() <= 1_000_000)
  expect errors.any(error => error < -900_000) and errors.any(error => error > 900_000)
}

test "clocks differ, within the skew, and a restart changes the error" {
  var network = network_with()
  before = network.clock_at(b0, 5s)
  expect 4_000_000 <= before <= 6_000_000 and before != network.clock_at(a0, 5s)

  network.begin(:crash(b0))
  network.end(:crash(b0))
  expect network.clock_at(b0, 5s) != before
}

test "a trip between regions takes about the delay" {
  var network = network_with()
  for _ in 0..100 { expect 40ms <= network.travel_time(a_to_b) <= 180ms }
}

test "messages on one link take different times, so that they can overtake each other" {
  var network = network_with()
  (envelope, spread) = each((a_to_b, 15ms), (Envelope.message(a0, a0, :acknowledged(0)), 1ms))
  var times = List<Duration>()
  for _ in 0..100 { times.push(network.travel_time(envelope)) }
  times.sort()
  expect times[99] - times[0] > spread
}

test "a region's shards hear from another region at different speeds" {
  conditions = Conditions { delay: 100ms, skew: 0s, loss: 0, repeats: 0 }
  var network = Network.new(Layout { regions: 2, shards: 100 }, conditions, random.new(1))
  var times = List<Duration>()
  for shard in 0..100 {
    envelope = Envelope.message(Place { ..a0, shard }, Place { ..b0, shard }, :acknowledged(0))
    times.push(network.travel_time(envelope))
  }

  // Jitter alone would keep them all from 80ms to 120ms.
  expect times.any(time => time < 65ms) and times.any(time => time > 135ms)
}
