const b0 = Place { region: 1, shard: 0 }
const b1 = Place { region: 1, shard: 1 }

test "a line may not pass an update that another shard of its region is missing" {
  var deliveries = Deliveries.new(Layout { regions: 2, shards: 2 })
  update = Version { key: 1, value: "x", region: 0, time: 10, needs_line: 0 }
  deliveries.on_written(update)
  deliveries.check_line(b0, 9)
  expect deliveries.check_line(b0, 10) fails :line_passed_update

  deliveries.on_delivered(b1, [update])
  deliveries.on_written(update)  // The shard answers a repeat of the request.
  deliveries.check_line(b0, 10)
}

test "a line may not move backward" {
  var deliveries = Deliveries.new(Layout { regions: 2, shards: 2 })
  deliveries.check_line(b0, 10)
  deliveries.check_line(b1, 5)
  expect deliveries.check_line(b0, 9) fails :line_moved_back
}
