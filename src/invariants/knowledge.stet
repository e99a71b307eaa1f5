// Why the rules hold on any network. Each message, and each thing that a node remembers, says
// something about shards: that one has heard this far, or made just these writes. The invariant is
// that all of it is true. Shards only move forward, so what was true stays true, and a message is
// harmless however late or often it arrives.
//
// Each `…_is_true` function checks what's said about one shard, the `subject`.
import /src/client { Client }
import /src/layout { Layout, Place }
import /src/messages { Envelope, Message, Reply, versions_in }
import /src/replication { Batch, covers_its_updates, is_complete }
import /src/reports { Report }
import /src/shard { Shard }
import /src/store { Record, is_newest_shown }
import /src/versions { Region, Snapshot, Time, Version }
import ./sessions { envelope_fits }

// What a shard's step has to keep true, given what it received.
pub spec fn keeps_truth(
  before: Shard,
  received: [Envelope],
  after: Shard,
  sent: [Envelope],
) -> Bool {
  moves_forward(before, after)
    and every envelope in sent { is_well_formed(envelope, after.layout) }
    and every subject: Shard {
      if subject.layout == after.layout
          and (subject.place != after.place or identical(subject, after))
          and shard_is_true(before, subject)
          and every envelope in received { envelope_is_true(envelope, subject) } {
        shard_is_true(after, subject)
          and every envelope in sent { envelope_is_true(envelope, subject) }
      }
    }
}

// The same for a client's step, given a reply that fits it.
pub spec fn client_keeps_truth(before: Client, reply: Reply, after: Client) -> Bool {
  every from: Place, subject: Shard {
    received = Envelope.reply(from, before.id, reply)
    if client_is_true(before, subject)
        and envelope_is_true(received, subject)
        and envelope_fits(received, before) {
      client_is_true(after, subject)
    }
  }
}

pub spec fn moves_forward(before: Shard, after: Shard) -> Bool {
  opaque
  after.place == before.place
    and after.layout == before.layout
    and after.snapshot().includes(before.snapshot())
    and every region, time in before.inbox.heard {
      after.inbox.heard.get(region) is some(later) and later >= time
    }
    and every client, read in after.reads.by_client {
      read.snapshot.includes(before.snapshot())
        or before.reads.by_client.get(client)?.snapshot == read.snapshot
    }
    and every version in before.store.added { after.store.added.has(version) }
    and every version in after.store.added {
      before.store.added.has(version) or version.time > sealed_through(before, version.region)
    }
    and every write in before.outbox.written { after.outbox.written.has(write) }
    and every write in after.outbox.written {
      before.outbox.written.has(write) or write.time > before.clock
    }
}

// The shard will never be given another of that region's writes at or below this time.
spec fn sealed_through(shard: Shard, region: Region) -> Time {
  if region == shard.place.region {
    shard.clock
  } else {
    shard.inbox.heard.get(region) else shard.clock
  }
}

// Whether it goes between the right shards. A batch must also have only its sender's writes, and
// none that's later than its end.
pub spec fn is_well_formed(envelope: Envelope, layout: Layout) -> Bool {
  match envelope {
    :message(from, to, message) => layout.has(from) and layout.has(to) and match message {
      :batch(batch) => from.region != to.region
        and from.shard == to.shard
        and every update in batch.updates { layout.home_of(update.key, update.region) == from }
        and covers_its_updates(batch)
      :acknowledged(_) => from.region != to.region and from.shard == to.shard
      :report(_, _) | :fetched(_, _) => from.region == to.region
      :fetch(fetch) => to == layout.home_of(fetch.key, from.region)
    }
    :request(to, request) => layout.has(to) and match request.operation {
      :write(key, _) => to == layout.home_of(key, to.region)
      :read(_) => true
      :move(region) => to.region == region
    }
    :reply(from, _, _) => layout.has(from)
  }
}

pub spec fn envelope_is_true(envelope: Envelope, subject: Shard) -> Bool {
  opaque
  match envelope {
    :message(from, to, message) => message_is_true(message, from, to, subject)
    :request(to, request) =>
      request.operation is :move(_) or has_heard(subject, to.region, request.seen.line)
    :reply(from, _, reply) => reply_is_true(reply, from, subject)
  }
}

pub spec fn shard_is_true(shard: Shard, subject: Shard) -> Bool {
  opaque
  region = shard.place.region
  has_heard(subject, region, shard.line)
    and has_all_it_heard(shard, subject)
    and early_batches_are_true(shard, subject)
    and was_truly_acknowledged(shard, subject)
    and (subject.place.region != region or reads_above(subject, shard.store.horizon))
    and every _, reply in shard.last_writes { reply_is_true(reply, shard.place, subject) }
    and every _, reply in shard.reads.held_replies { reply_is_true(reply, shard.place, subject) }
    and every version in shard.store.added { is_genuine(version, subject) }
    and every _, read in shard.reads.by_client {
      records_are_true(read.records, read.snapshot, region, subject)
    }
    and if subject.place.region == region
        and shard.reports.by_shard.get(subject.place.shard) is some(some(report)) {
          report_is_true(report, subject)
        }
}

pub spec fn client_is_true(client: Client, subject: Shard) -> Bool {
  opaque
  (client.pending is some(:move(_)) or has_heard(subject, client.region, client.seen.line))
    and every version in client.observed { is_genuine(version, subject) }
}

spec fn message_is_true(message: Message, from: Place, to: Place, subject: Shard) -> Bool {
  match message {
    :batch(batch) => if subject.place == from {
      batch.through <= subject.clock and is_complete(batch, subject.outbox.written)
    }
    :acknowledged(through) => if subject.place == from {
      has_heard_from(subject, to.region, through)
    }
    // The clock asserts nothing, since it's safe to move one forward by any amount.
    :report(report, _) => if subject.place == from { report_is_true(report, subject) }
    :fetch(fetch) => has_heard(subject, from.region, fetch.snapshot.line)
    :fetched(fetch, record) => record_is_true(record, fetch.snapshot, from.region, subject)
  }
}

spec fn reply_is_true(reply: Reply, from: Place, subject: Shard) -> Bool {
  match reply.outcome {
    :written(version) =>
      has_heard(subject, from.region, version.needs_line) and is_genuine(version, subject)
    :read(reading) => records_are_true(reading.records, reading.snapshot, from.region, subject)
      and if subject.place == from { reading.snapshot.line <= subject.line }
    :moved(line) => has_heard(subject, from.region, line)
  }
}

spec fn records_are_true(
  records: [Record],
  snapshot: Snapshot,
  region: Region,
  subject: Shard,
) -> Bool {
  has_heard(subject, region, snapshot.line)
    and every record in records { record_is_true(record, snapshot, region, subject) }
}

// If the subject holds the record's key, it would give the same answer now, and always will.
pub spec fn record_is_true(
  record: Record,
  snapshot: Snapshot,
  region: Region,
  subject: Shard,
) -> Bool {
  opaque
  (record.version is not some(version) or is_genuine(version, subject))
    and if subject.place == subject.layout.home_of(record.key, region) {
      snapshot.local <= subject.clock
        and has_heard(subject, region, snapshot.line)
        and is_newest_shown(record, subject.store.added, snapshot, region)
    }
}

// If the version says that it was written at the subject, it was.
pub spec fn is_genuine(version: Version, subject: Shard) -> Bool {
  version.region < subject.layout.regions
    and if subject.place == subject.layout.home_of(version.key, version.region) {
      subject.outbox.written.has(version)
    }
}

spec fn report_is_true(report: Report, subject: Shard) -> Bool {
  has_heard(subject, subject.place.region, report.progress.heard)
    and reads_above(subject, report.floor)
}

// If the subject is in `region`, it has heard from every other region up to `line`.
spec fn has_heard(subject: Shard, region: Region, line: Time) -> Bool {
  if subject.place.region == region {
    every other, time in subject.inbox.heard { other == region or line <= time }
  }
}

spec fn has_heard_from(subject: Shard, region: Region, time: Time) -> Bool {
  subject.inbox.heard.get(region) is some(heard) and time <= heard
}

// Every read that the subject has open, or will ever open, includes `floor`.
spec fn reads_above(subject: Shard, floor: Snapshot) -> Bool {
  subject.snapshot().includes(floor)
    and every _, read in subject.reads.by_client { read.snapshot.includes(floor) }
}

// If the subject writes to this shard, none of its writes is missing below what the shard has
// heard from it, and it will make no more there.
spec fn has_all_it_heard(shard: Shard, subject: Shard) -> Bool {
  if subject.place.shard == shard.place.shard
      and subject.place.region != shard.place.region
      and shard.inbox.heard.get(subject.place.region) is some(heard) {
    heard <= subject.clock and every write in subject.outbox.written {
      if write.time <= heard { shard.store.added.has(write) }
    }
  }
}

// A batch that's waiting for a gap to be filled says just what it did as a message.
spec fn early_batches_are_true(shard: Shard, subject: Shard) -> Bool {
  every batch: Batch {
    if subject.place.shard == shard.place.shard
        and shard.inbox.has_early(subject.place.region, batch) {
      message_is_true(:batch(batch), subject.place, shard.place, subject)
    }
  }
}

// If this shard writes to the subject, the subject has heard as far as the shard believes.
spec fn was_truly_acknowledged(shard: Shard, subject: Shard) -> Bool {
  if subject.place.shard == shard.place.shard
      and shard.outbox.acknowledged.get(subject.place.region) is some(through) {
    has_heard_from(subject, shard.place.region, through)
  }
}

proof fn a_record_stays_true(
  record: Record,
  snapshot: Snapshot,
  region: Region,
  before: Shard,
  after: Shard,
) {
  about moves_forward(before, after), record_is_true(record, snapshot, region, after)
  claim if moves_forward(before, after) and record_is_true(record, snapshot, region, before) {
    record_is_true(record, snapshot, region, after)
  }
}

proof fn an_envelope_stays_true(envelope: Envelope, before: Shard, after: Shard) {
  about moves_forward(before, after), envelope_is_true(envelope, after)
  claim if moves_forward(before, after) and envelope_is_true(envelope, before) {
    envelope_is_true(envelope, after)
  }
}

proof fn a_shard_stays_true(shard: Shard, before: Shard, after: Shard) {
  about moves_forward(before, after), shard_is_true(shard, after)
  claim if moves_forward(before, after) and shard_is_true(shard, before) {
    shard_is_true(shard, after)
  }
}

proof fn a_client_stays_true(client: Client, before: Shard, after: Shard) {
  about moves_forward(before, after), client_is_true(client, after)
  claim if moves_forward(before, after) and client_is_true(client, before) {
    client_is_true(client, after)
  }
}

pub proof fn a_reply_holds_genuine_versions(envelope: Envelope) {
  claim if envelope is :reply(_, _, reply) {
    every subject: Shard {
      if envelope_is_true(envelope, subject) {
        every version in versions_in(reply.outcome) { is_genuine(version, subject) }
      }
    }
  }
}
