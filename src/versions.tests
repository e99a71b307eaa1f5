// Builds a version for any module's tests, which name just the parts that matter to them. Unless a
// value is given, each time has its own.
pub fn written(
  key: Key = 0,
  value: Str? = none,
  region: Region = 0,
  time: Time = 1,
  needs_line: Time = 0,
) -> Version {
  Version { key, value: value else "v{time}", region, time, needs_line }
}

const snapshot = Snapshot { local: 50, line: 20 }

test "a remote write is shown only up to the line" {
  expect snapshot.shows(written(region: 1, time: 20), 0)
  expect not snapshot.shows(written(region: 1, time: 21), 0)
}

test "a local write is shown above the line, unless its writer had seen a later line" {
  expect snapshot.shows(written(region: 0, time: 50, needs_line: 20), 0)
  expect not snapshot.shows(written(region: 0, time: 51), 0)
  expect not snapshot.shows(written(region: 0, time: 30, needs_line: 21), 0)
}

test "the later time wins, and then the later region" {
  expect written(region: 0, time: 6).is_newer_than(written(region: 1, time: 5))
  expect written(region: 1, time: 5).is_newer_than(written(region: 0, time: 5))
  expect not written(region: 0, time: 5).is_newer_than(written(region: 1, time: 5))
  expect not written(region: 0, time: 5).is_newer_than(written(region: 0, time: 5))
}

test "snapshots combine part by part" {
  other = Snapshot { local: 40, line: 30 }
  expect not snapshot.includes(other) and not other.includes(snapshot)
  expect snapshot.union(other) == Snapshot { local: 50, line: 30 }
  expect snapshot.intersection(other) == Snapshot { local: 40, line: 20 }
}
