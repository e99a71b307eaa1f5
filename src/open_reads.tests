const early = Snapshot { local: 10, line: 5 }
const late = Snapshot { local: 20, line: 15 }

fn empty(key: Key) -> Record { Record { key, version: none } }

test "a read closes when it has one record for each key" {
  var reads = OpenReads.new()
  expect reads.open(0, 1, early, [3, 4, 3]).map(fetch => fetch.key) == [3, 4]
  expect reads.fill(0, early, empty(3)) is none
  expect reads.fill(0, early, empty(3)) is none
  expect reads.all_fetches() == [Fetch { client: 0, snapshot: early, key: 4 }]

  reading = Reading { snapshot: early, records: [empty(3), empty(4)] }
  expect reads.fill(0, early, empty(4)) == Reply { serial: 1, outcome: :read(reading) }
  expect reads.by_client.is_empty()
}

test "a record from another snapshot isn't mixed in" {
  var reads = OpenReads.new()
  _ = reads.open(0, 1, late, [3])
  expect reads.fill(0, early, empty(3)) is none
}
