fn written(region: Region, time: Time, needs_line: Time = 0) -> Version {
  Version { key: 0, value: "x", region, time, needs_line }
}

const snapshot = Snapshot { local: 50, line: 20 }

test "a remote write is shown only up to the line" {
  expect snapshot.shows(written(1, 20), 0)
  expect not snapshot.shows(written(1, 21), 0)
}

test "a local write is shown above the line, unless its writer had seen a later line" {
  expect snapshot.shows(written(0, 50, needs_line: 20), 0)
  expect not snapshot.shows(written(0, 51), 0)
  expect not snapshot.shows(written(0, 30, needs_line: 21), 0)
}

test "the later time wins, and then the later region" {
  expect written(0, 6).is_newer_than(written(1, 5))
  expect written(1, 5).is_newer_than(written(0, 5))
  expect not written(0, 5).is_newer_than(written(1, 5))
  expect not written(0, 5).is_newer_than(written(0, 5))
}

test "snapshots combine part by part" {
  other = Snapshot { local: 40, line: 30 }
  expect not snapshot.includes(other) and not other.includes(snapshot)
  expect snapshot.union(other) == Snapshot { local: 50, line: 30 }
  expect snapshot.intersection(other) == Snapshot { local: 40, line: 20 }
}
