import /src/store { Record }
import /src/versions { Snapshot }

const b0 = Place { region: 1, shard: 0 }
const b1 = Place { region: 1, shard: 1 }

test "a line may not pass an update that another shard of its region is missing" {
  var deliveries = Deliveries.new(Layout { regions: 2, shards: 2 })
  update = Version { key: 1, value: "x", region: 0, time: 10, needs_line: 0 }
  deliveries.on_written(update)
  deliveries.check_line(b0, 9)
  expect deliveries.check_line(b0, 10) fails :line_passed_update

  deliveries.on_delivered(0, b1, [Frozen.of(update)])
  deliveries.on_written(update)  // The shard answers a repeat of the request.
  deliveries.check_line(b0, 10)
}

test "an update is owed to every other region, and a repeat of an earlier one doesn't pay it" {
  var deliveries = Deliveries.new(Layout { regions: 3, shards: 1 })
  first = Version { key: 0, value: "x", region: 0, time: 10, needs_line: 0 }
  deliveries.on_written(first)
  deliveries.on_written(Version { ..first, value: "y", time: 20 })

  place = Place { region: each(1, 2), shard: 0 }
  for _ in 0..2 { deliveries.on_delivered(0, place, [Frozen.of(first)]) }
  deliveries.check_line(place, 19)
  expect deliveries.check_line(place, 20) fails :line_passed_update
}

test "an update that overtakes another counts as delivered, but doesn't stand in for it" {
  var deliveries = Deliveries.new(Layout { regions: 2, shards: 1 })
  updates = [10, 20, 30, 40].map(time => {
    Frozen.of(Version { key: 0, value: "x", region: 0, time, needs_line: 0 })
  })

  for update in updates { deliveries.on_written(update) }
  deliveries.on_delivered(0, b0, [updates[1], updates[3]])
  expect (copy deliveries).check_line(b0, 10) fails :line_passed_update

  deliveries.on_delivered(0, b0, [updates[0]])
  deliveries.check_line(b0, 29)
  expect deliveries.check_line(b0, 30) fails :line_passed_update
}

test "a line may not move backward" {
  var deliveries = Deliveries.new(Layout { regions: 2, shards: 2 })
  deliveries.check_line(b0, 10)
  deliveries.check_line(b1, 5)
  expect deliveries.check_line(b0, 9) fails :line_moved_back
}

// A reading at this line, whose second record has a write that was made in `region` at `time`.
fn reading_of(line: Time, region: Region, time: Time) -> Reading {
  version = Version { key: 1, value: "x", region, time, needs_line: 0 }
  records: List<Record> = [Record { key: 0, version: none }, Record { key: 1, version }]
  Reading { snapshot: Snapshot { local: 50, line }, records }
}

test "a read may show a remote write on its line, but only a local one above it" {
  var deliveries = Deliveries.new(Layout { regions: 3, shards: 2 })
  deliveries.check_line(b0, 20)
  remote = each(0, 2)
  deliveries.check_reading(b0, reading_of(line: 10, region: remote, time: 10))
  deliveries.check_reading(b0, reading_of(line: 10, region: 1, time: 11))
  expect deliveries.check_reading(
    b0,
    reading_of(line: 10, region: remote, time: 11),
  ) fails :shown_above_line
}

test "a read's line may not be above that of the shard that ran it" {
  var deliveries = Deliveries.new(Layout { regions: 2, shards: 2 })
  deliveries.check_line(b0, 20)
  deliveries.check_reading(b0, reading_of(line: 20, region: 0, time: 20))
  expect deliveries.check_reading(
    b0,
    reading_of(line: 21, region: 0, time: 21),
  ) fails :shown_above_line
  expect deliveries.check_reading(
    b1,
    reading_of(line: 20, region: 0, time: 20),
  ) fails :shown_above_line
}
