// What each step of a shard, other than a crash, does for the held reads that it has begun.
import /src/messages { ClientId, Envelope, Request }
import /src/open_reads { OpenReads }
import /src/versions { Snapshot }

// Until its client's next request, a held read keeps its snapshot, and any answer is from that one.
pub spec fn keeps_snapshots(
  before: OpenReads,
  received: Request?,
  after: OpenReads,
  sent: [Envelope],
) -> Bool {
  opaque
  every client: ClientId, serial: Int, snapshot: Snapshot {
    if is_pinned(before, client, serial, snapshot) and not moves_on(received, client, serial) {
      is_pinned(after, client, serial, snapshot) and every envelope in sent {
        if envelope is :reply(_, to, reply)
            and to == client
            and reply.serial == serial
            and reply.outcome is :read(reading) {
          reading.snapshot == snapshot
        }
      }
    }
  }
}

// Until its client releases it or moves on, a held read stays open, and is neither fetched for nor
// answered.
pub spec fn keeps_holding(
  before: OpenReads,
  received: Request?,
  after: OpenReads,
  sent: [Envelope],
) -> Bool {
  opaque
  every client, read in before.by_client {
    if read.hold is :holding
        and not releases(received, client, read.serial)
        and not moves_on(received, client, read.serial) {
      after.by_client.get(client) == read
        and every envelope in sent { not serves(envelope, client, read.serial) }
    }
  }
}

// Whether the client's latest read here is this held one, and is open at the snapshot or has been
// answered from it.
pub spec fn is_pinned(reads: OpenReads, client: ClientId, serial: Int, snapshot: Snapshot) -> Bool {
  if reads.by_client.get(client) is some(read) {
    read.serial == serial and read.hold is not :never_held and read.snapshot == snapshot
  } else {
    reads.held_replies.get(client) is some(reply)
      and reply.serial == serial
      and reply.outcome is :read(reading)
      and reading.snapshot == snapshot
  }
}

spec fn serves(envelope: Envelope, client: ClientId, serial: Int) -> Bool {
  match envelope {
    :message(_, _, message) => message is :fetch(fetch) and fetch.client == client
    :reply(_, to, reply) => to == client and reply.serial == serial and reply.outcome is :read(_)
    :request(_, _) => false
  }
}

spec fn releases(received: Request?, client: ClientId, serial: Int) -> Bool {
  received is some(request)
    and request.client == client
    and request.serial == serial
    and request.hold is :released
}

spec fn moves_on(received: Request?, client: ClientId, serial: Int) -> Bool {
  received is some(request) and request.client == client and request.serial > serial
}
