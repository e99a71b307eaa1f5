import ./versions { written }

fn Store.value_at(self, local: Int, line: Int) -> Text {
  record = @read(7, Snapshot { local, line }) else return "refused"
  record.version?.value else "nothing"
}

fn three_versions() -> Store {
  var store = Store.new(0)
  store.add(written(key: 7, value: "newest", region: 1, time: 30))
  store.add(written(key: 7, value: "oldest", region: 0, time: 10))
  store.add(written(key: 7, value: "middle", region: 0, time: 20))
  store
}

test "a read returns the newest version that its snapshot shows" {
  store = three_versions()
  expect store.value_at(9, 0) == "nothing"
  expect store.value_at(19, 0) == "oldest"
  expect store.value_at(99, 29) == "middle"
  expect store.value_at(99, 30) == "newest"
  expect store.read(8, Snapshot { local: 99, line: 99 }) == Record { key: 8, version: none }
}

test "a version is dropped as soon as the horizon shows a newer one" {
  var store = three_versions()
  store.collect_garbage(Snapshot { local: 19, line: 19 })
  expect store.version_count() == 3

  store.collect_garbage(Snapshot { local: 99, line: 29 })
  expect store.version_count() == 2 and store.value_at(99, 29) == "middle"

  store.collect_garbage(Snapshot { local: 99, line: 30 })
  expect store.version_count() == 1 and store.value_at(99, 30) == "newest"
}

test "a read behind the horizon is refused, even after a lower floor arrives" {
  var store = three_versions()
  store.collect_garbage(Snapshot { local: 25, line: 5 })
  store.collect_garbage(Snapshot {})
  expect store.value_at(19, 5) == "refused"
  expect store.value_at(25, 4) == "refused"
}

type Small = Int where 0 <= it <= 2
type Tick = Int where 1 <= it <= 12

// Versions may come in any order, and so may floors.
type Step = add(key: Small, region: Small, time: Tick, needs_line: Tick) | collect(Tick, Tick)

fn snapshot_at(local: Tick, line: Tick) -> Snapshot { Snapshot { local, line: min(line, local) } }

// The plain way to do a store's job in region 0, which goes through all of its versions every time.
data PlainStore { versions: List<Version> = [], horizon: Snapshot = Snapshot {} }

fn PlainStore.newest(self, key: Key, snapshot: Snapshot) -> Version? {
  @versions
    .filter(version => version.key == key and snapshot.shows(version, 0))
    .max_by(version => (version.time, version.region))
}

fn PlainStore.collect_garbage(edit self, floor: Snapshot) {
  @horizon = @horizon.union(floor)
  @versions = @versions.filter(version => {
    @newest(version.key, @horizon) is not some(shown) or not shown.is_newer_than(version)
  })
}

test "a store keeps, drops and shows just what a plain list would, at every step" (
  steps: List<Step>,
) {
  var store = Store.new(0), plain = PlainStore {}
  for step in steps {
    match step {
      :add(key, region, time, needs_line) => {
        version = Version { key, value: "x", region, time, needs_line: needs_line % time }

        // A shard never uses a time twice.
        if plain.versions.any(had => (had.key, had.region, had.time) == (key, region, time)) {
          continue
        }

        store.add(version)
        plain.versions.push(version)
      }
      :collect(local, line) => {
        store.collect_garbage(snapshot_at(local, line))
        plain.collect_garbage(snapshot_at(local, line))
      }
    }

    expect store.version_count() == plain.versions.size
    for key in 0..3 {
      expect store.versions_of(key)
        == plain.versions
          .filter(version => version.key == key)
          .sorted_by(version => (version.time, version.region))
    }

    for floor in [Snapshot {}, snapshot_at(6, 3), snapshot_at(12, 6), snapshot_at(12, 12)] {
      snapshot = plain.horizon.union(floor)
      for key in 0..3 {
        expect store.read(key, snapshot) == Record { key, version: plain.newest(key, snapshot) }
      }
    }
  }
}

// Work that grows with the square of this is far beyond a test's limit on steps, on any machine.
const long_outage = 200_000

test "a heartbeat, a write or a read costs little, however many versions an outage holds back" {
  keys = each(1, long_outage / 4)
  var store = Store.new(0)

  // The line is stuck, while region 2's writes go on arriving.
  for time in 1..=long_outage {
    store.add(written(key: time % keys, value: "prompt", region: 2, time: time))
    store.collect_garbage(Snapshot { local: time, line: 0 })
    expect store.read(time % keys, Snapshot { local: time, line: 0 })?.version is none
  }

  expect store.version_count() == long_outage

  // Region 1's backlog arrives, and the line follows it.
  for time in 1..=long_outage {
    store.add(written(key: time % keys, value: "late", region: 1, time: time))
    store.collect_garbage(Snapshot { local: long_outage, line: time })
    expect store.read(time % keys, store.horizon)?.version?.time == time
  }

  expect store.version_count() == keys
}
