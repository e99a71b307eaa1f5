fn written(value: Str, region: Region, time: Int) -> Version {
  Version { key: 7, value, region, time, needs_line: 0 }
}

fn Store.value_at(self, local: Int, line: Int) -> Text {
  record = @read(7, Snapshot { local, line }) else return "refused"
  record.version?.value else "nothing"
}

fn three_versions() -> Store {
  var store = Store.new(0)
  store.add(written("newest", 1, 30))
  store.add(written("oldest", 0, 10))
  store.add(written("middle", 0, 20))
  store
}

test "a read returns the newest version that its snapshot shows" {
  store = three_versions()
  expect store.value_at(9, 0) == "nothing"
  expect store.value_at(19, 0) == "oldest"
  expect store.value_at(99, 29) == "middle"
  expect store.value_at(99, 30) == "newest"
  expect store.read(8, Snapshot { local: 99, line: 99 }) == Record { key: 8, version: none }
}

test "a version is dropped as soon as the horizon shows a newer one" {
  var store = three_versions()
  store.collect_garbage(Snapshot { local: 19, line: 19 })
  expect store.version_count() == 3

  store.collect_garbage(Snapshot { local: 99, line: 29 })
  expect store.version_count() == 2 and store.value_at(99, 29) == "middle"

  store.collect_garbage(Snapshot { local: 99, line: 30 })
  expect store.version_count() == 1 and store.value_at(99, 30) == "newest"
}

test "a read behind the horizon is refused, even after a lower floor arrives" {
  var store = three_versions()
  store.collect_garbage(Snapshot { local: 25, line: 5 })
  store.collect_garbage(Snapshot {})
  expect store.value_at(19, 5) == "refused"
  expect store.value_at(25, 4) == "refused"
}
