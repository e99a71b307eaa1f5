fn report(heard: Time, floor: Snapshot = Snapshot {}) -> Report {
  Report { progress: Progress { heard, slowest: 2 }, floor }
}

test "a shard's progress is the least that it has heard from another region" {
  expect progress_of([0, 70, 40], 0, 100) == Progress { heard: 40, slowest: 2 }
  expect progress_of([0], 0, 100) == Progress { heard: 100, slowest: 0 }
}

test "the shard that has heard least sets the line" {
  var reports = Reports.new(3)
  reports.record(0, report(50))
  reports.record(2, report(30))
  expect reports.laggard() == Laggard { shard: 1, progress: none }
    and reports.laggard().heard() == 0

  reports.record(1, report(40))
  expect reports.laggard() == Laggard { shard: 2, progress: Progress { heard: 30, slowest: 2 } }
}

test "a report that arrives late changes nothing" {
  var reports = Reports.new(1)
  reports.record(0, report(50, Snapshot { local: 60, line: 45 }))
  reports.record(0, report(20, Snapshot { local: 30, line: 15 }))
  expect reports.by_shard == [report(50, Snapshot { local: 60, line: 45 })]
}

test "the floor is the latest snapshot that every shard's floor includes" {
  var reports = Reports.new(2)
  reports.record(0, report(50, Snapshot { local: 60, line: 45 }))
  expect reports.floor() == Snapshot {}

  reports.record(1, report(50, Snapshot { local: 90, line: 10 }))
  expect reports.floor() == Snapshot { local: 60, line: 10 }
}

test "when a tie for slowest is broken, a late or repeated report doesn't bring it back" {
  tied = Report { progress: progress_of([40, 40, 0], 2, 100), floor: Snapshot {} }
  broken = Report { progress: progress_of([40, 70, 0], 2, 100), floor: Snapshot {} }
  var reports = Reports.new(1)
  reports.record(0, tied)
  expect reports.laggard().progress == Progress { heard: 40, slowest: 1 }

  for arriving in [broken, tied] {
    reports.record(0, arriving)
    expect reports.laggard().progress == Progress { heard: 40, slowest: 0 }
  }
}
