import ./messages { Reading }
import ./versions { Version }

fn new_client() -> Client { Client.new(5, Layout { regions: 2, shards: 4 }, 1) }

fn read_reply(serial: Int, local: Int, line: Int) -> Reply {
  Reply { serial, outcome: :read(Reading { snapshot: Snapshot { local, line }, records: [] }) }
}

test "a request carries all that the client has read and written" {
  var client = new_client()
  client.start(:read([0]))
  _ = client.on_reply(read_reply(1, local: 30, line: 20))
  client.start(:write(1, "x"))
  version = Version { key: 1, value: "x", region: 1, time: 45, needs_line: 20 }
  _ = client.on_reply(Reply { serial: 2, outcome: :written(version) })

  client.start(:read([6, 1]))
  seen = Snapshot { local: 45, line: 20 }
  request = Request { client: 5, serial: 3, seen, operation: :read([6, 1]) }
  expect client.requests() == [:request(Place { region: 1, shard: 2 }, request)]
}

test "a late or repeated reply is ignored" {
  var client = new_client()
  client.start(:read([0]))
  expect client.on_reply(read_reply(1, local: 30, line: 20)) is not none
  expect client.on_reply(read_reply(1, local: 40, line: 20)) is none
  expect client.requests().is_empty()

  client.start(:read([0]))
  expect client.on_reply(read_reply(1, local: 40, line: 20)) is none
  expect client.seen == Snapshot { local: 30, line: 20 }
}

test "a request says whether its read is on hold" {
  var client = new_client()
  client.start(:read([0]), :holding)
  expect client.requests() is [:request(_, Request { serial: 1, hold: :holding, .. })]

  client.release()
  expect client.requests() is [:request(_, Request { serial: 1, hold: :released, .. })]

  _ = client.on_reply(read_reply(1, local: 30, line: 20))
  client.start(:read([0]))
  expect client.requests() is [:request(_, Request { serial: 2, hold: :never_held, .. })]
}

test "a move asks each shard of the new region for the writes that were seen, and no more" {
  var client = new_client()
  client.start(:write(1, "x"))
  version = Version { key: 1, value: "x", region: 1, time: 45, needs_line: 0 }
  _ = client.on_reply(Reply { serial: 1, outcome: :written(version) })
  client.start(:read([0]))
  _ = client.on_reply(read_reply(2, local: 900, line: 800))

  client.start(:move(0))
  seen = Snapshot { local: 45, line: 45 }
  request = Request { client: 5, serial: 3, seen, operation: :move(0) }
  expect client.requests()
    == List.filled_by(4, shard => Envelope.request(Place { region: 0, shard }, request))

  expect client.on_reply(Reply { serial: 3, outcome: :moved(70) }) is not none
  client.start(:read([1]))
  expect client.requests() is [:request(Place { region: 0, shard: 1 }, _)] and client.seen == seen
}
