// Why a client never mistakes an old or repeated reply for the one that it's waiting for. Whatever
// bears its current serial number, in flight or in a shard, comes from its current request.
import /src/client { Client }
import /src/messages { Envelope, Reply, Request, answers, has_each_key }
import /src/open_reads { OpenRead }
import /src/shard { Shard }
import /src/versions { Region }

pub spec fn envelope_fits(envelope: Envelope, client: Client) -> Bool {
  match envelope {
    :message(_, _, _) => true
    :request(to, request) => request.client != client.id or request_fits(request, to.region, client)
    :reply(from, to, reply) => to != client.id or reply_fits(reply, from.region, client)
  }
}

pub spec fn shard_fits(shard: Shard, client: Client) -> Bool {
  region = shard.place.region
  (shard.last_writes.get(client.id) is not some(reply) or reply_fits(reply, region, client))
    and (shard.reads.held_replies.get(client.id) is not some(held)
      or reply_fits(held, region, client))
    and (shard.reads.by_client.get(client.id) is not some(read) or read_fits(read, region, client))
}

// What a shard's step has to keep true, given what it received.
pub spec fn keeps_sessions(
  before: Shard,
  received: [Envelope],
  after: Shard,
  sent: [Envelope],
) -> Bool {
  every client: Client {
    if shard_fits(before, client)
        and every envelope in received { envelope_fits(envelope, client) } {
      shard_fits(after, client) and every envelope in sent { envelope_fits(envelope, client) }
    }
  }
}

// A move takes a serial number too, so only what bears an earlier one can be in another region.
spec fn was_issued(serial: Int, region: Region, client: Client) -> Bool {
  serial < client.serial or (serial == client.serial and region == client.region)
}

spec fn request_fits(request: Request, region: Region, client: Client) -> Bool {
  was_issued(request.serial, region, client)
    and if request.serial == client.serial and client.pending is some(operation) {
      request.operation == operation and request.seen == client.seen
    }
}

spec fn reply_fits(reply: Reply, region: Region, client: Client) -> Bool {
  was_issued(reply.serial, region, client)
    and if reply.serial == client.serial and client.pending is some(operation) {
      answers(reply.outcome, operation, client.seen, region)
    }
}

spec fn read_fits(read: OpenRead, region: Region, client: Client) -> Bool {
  was_issued(read.serial, region, client)
    and if read.serial == client.serial and client.pending is some(operation) {
      operation is :read(keys)
        and read.snapshot.includes(client.seen)
        and has_each_key(read.records, read.missing, keys)
    }
}
