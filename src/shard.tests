import ./reports { Progress }

// The shard under test is a0. Its neighbor is a1, and its match in the other region is b0.
const a0 = Place { region: 0, shard: 0 }
const a1 = Place { region: 0, shard: 1 }
const b0 = Place { region: 1, shard: 0 }

fn new_shard() -> Shard { Shard.new(Layout { regions: 2, shards: 2 }, a0) }

fn Shard.write(edit self, serial: Int, now: Time, seen: Snapshot = Snapshot {}) -> Version {
  request = Request { client: 0, serial, seen, operation: :write(0, "v{serial}") }
  [:reply(0, Reply { outcome: :written(version), .. })] = @on_request(request, now) else {
    panic("the write wasn't answered")
  }

  version
}

fn Shard.hear_heartbeat(edit self, through: Time) {
  _ = @on_message(b0, :batch(Batch { after: 0, through, updates: [] }))
}

fn Shard.hear_report(edit self, heard: Time, floor: Snapshot = Snapshot {}) {
  _ = @on_message(a1, :report(Report { progress: Progress { heard, slowest: 1 }, floor }))
}

test "a write is stamped above all that its client has seen, however slow the clock" {
  var shard = new_shard()
  version = shard.write(1, now: -500, seen: Snapshot { local: 90, line: 40 })
  expect version == Version { key: 0, value: "v1", region: 0, time: 91, needs_line: 40 }
}

test "a repeated or overtaken write isn't applied again, even after a crash" {
  var shard = new_shard()
  first = shard.write(1, now: 10)
  expect shard.write(1, now: 20) == first

  second = shard.write(2, now: 30)
  shard.restart()
  _ = shard.write(1, now: 40)
  expect shard.outbox.pending == [first, second]
}

test "an idle shard sends a heartbeat to each region, and a report to each neighbor" {
  var shard = new_shard()
  shard.hear_heartbeat(30)
  report = Report { progress: Progress { heard: 30, slowest: 1 }, floor: Snapshot { local: 50 } }
  expect shard.tick(50) == [
    :message(a0, b0, :batch(Batch { after: 0, through: 50, updates: [] })),
    :message(a0, a1, :report(report)),
  ]
}

test "the line is the least that any shard of the region has heard" {
  var shard = new_shard()
  shard.hear_heartbeat(30)
  _ = shard.tick(50)
  expect shard.line == 0

  shard.hear_report(20)
  _ = shard.tick(60)
  expect shard.line == 20

  shard.hear_report(45)
  _ = shard.tick(70)
  expect shard.line == 30
}

test "a restart with a clock that jumped back moves neither the line nor the timestamps back" {
  var shard = new_shard()
  shard.hear_heartbeat(30)
  shard.hear_report(30)
  _ = shard.tick(50)
  shard.restart()
  _ = shard.tick(5)
  expect shard.line == 30 and shard.write(1, now: 6).time == 51
}
