const three_by_two = Layout { regions: 3, shards: 2 }
const b1 = Place { region: 1, shard: 1 }

test "a crash names a shard or a whole region" {
  expect parse_crash("B1@1s..1.5s", three_by_two)
    == [Outage { fault: :crash(b1), start: 1s, end: 1.5s }]
  expect parse_crash("b@0s..200ms", three_by_two).size == 2
  expect parse_crash(each("D0@1s..2s", "B2@1s..2s", "@1s..2s"), three_by_two) fails :no_such_shard
}

test "a cut goes from a region to shards elsewhere" {
  expect parse_cut("C:B1@1s..2s", three_by_two)
    == [Outage { fault: :cut(2, b1), start: 1s, end: 2s }]
  expect parse_cut("C:B@1s..2s", three_by_two).size == 2
  expect parse_cut(each("B1@1s..2s", "B:B1@1s..2s", "C1:B1@1s..2s"), three_by_two) fails :bad_link
}

test "a period has to end after it starts" {
  text = each("B1", "B1@1s", "B1@1..2", "B1@2s..1s", "B1@1s..1s", "B1@-1s..1s")
  expect parse_crash(text, three_by_two) fails :bad_period
}

test "random outages are over within the run" (seed: u32, extra_ms: u16) {
  var rng = random.new(seed)
  duration = 1ms + Int(extra_ms) * 1ms
  outages = random_outages(4, three_by_two, duration, edit rng)
  expect outages.all(outage => outage.end <= duration)
  expect outages.count(outage => outage.fault is :cut(from, to) and from != to.region) == 2
}
