// What's guaranteed of a cluster, whatever its size and whatever its network, clocks and crashes
// do. First come the rules for every state that it can reach, then one about a report between two
// shards, and then the terms. The rules for one step of the whole cluster are claims in
// cluster.stet, which use the same terms.
import ./cluster { Cluster }
import ./invariants/knowledge { shard_is_true }
import ./invariants/readings { a_caught_up_region_shows_the_last_write }
import ./layout { Place }
import ./messages { ClientId, Outcome, Reading }
import ./shard { Shard }
import ./store { Record, is_newest_shown, reflects }
import ./versions { Key, Region, Time, Version, may_depend_on }

// These hold in every state.

pub proof fn no_line_passes_an_undelivered_update(cluster: Cluster, place: Place, write: Version) {
  require cluster.shards.has(place), was_written(cluster, write)
  require write.time <= cluster.shards[place].line

  claim cluster.shards[cluster.layout.home_of(write.key, place.region)].store.added.has(write)

  home = cluster.shards[cluster.layout.home_of(write.key, place.region)]
  writer = cluster.shards[cluster.layout.home_of(write.key, write.region)]
  prove writer.outbox.written.has(write)
  prove shard_is_true(cluster.shards[place], home) and shard_is_true(home, writer)
}

// Each region has stored the write, or else the shard that accepted it still has it to send there.
pub proof fn no_accepted_write_is_lost(cluster: Cluster, write: Version, region: Region) {
  require was_written(cluster, write), region < cluster.layout.regions

  home = cluster.shards[cluster.layout.home_of(write.key, region)]
  writer = cluster.shards[cluster.layout.home_of(write.key, write.region)]
  claim home.store.added.has(write)
    or (writer.outbox.pending.has(write) and writer.outbox.acknowledged[region] < write.time)

  prove writer.outbox.written.has(write)
  prove shard_is_true(writer, home) and shard_is_true(home, writer)
}

// Any two regions whose lines have passed every write to a key show the same record for it.
pub proof fn regions_that_have_caught_up_agree(
  cluster: Cluster,
  key: Key,
  region: Region,
  other: Region,
) {
  require region < cluster.layout.regions, other < cluster.layout.regions
  require has_caught_up(cluster, key, region), has_caught_up(cluster, key, other)

  here = cluster.shards[cluster.layout.home_of(key, region)]
  there = cluster.shards[cluster.layout.home_of(key, other)]
  claim here.store.read(key, here.snapshot()) is some(record)
    and there.store.read(key, there.snapshot()) == record
    and is_the_last_write(cluster, record)

  a_caught_up_region_shows_the_last_write(cluster, key, region)
  a_caught_up_region_shows_the_last_write(cluster, key, other)
  if here.store.read(key, here.snapshot())?.version is some(ours)
      and there.store.read(key, there.snapshot())?.version is some(theirs) {
    prove ours.time == theirs.time and ours.region == theirs.region
    writer = cluster.shards[cluster.layout.home_of(key, ours.region)]
    prove writer.outbox.written.has(ours) and writer.outbox.written.has(theirs)
  }
}

// The shard that holds a key answers an open read as if it had never dropped a version.
pub proof fn an_open_read_keeps_its_versions(
  cluster: Cluster,
  place: Place,
  client: ClientId,
  key: Key,
) {
  require cluster.shards.has(place), cluster.shards[place].reads.by_client.has(client)

  snapshot = cluster.shards[place].reads.by_client[client].snapshot
  home = cluster.shards[cluster.layout.home_of(key, place.region)]
  claim home.store.read(key, snapshot) is some(record)
    and record.key == key
    and is_newest_shown(record, home.store.added, snapshot, place.region)

  prove shard_is_true(home, cluster.shards[place])
}

// This one spans two steps: sending a report, and getting it.

// What a report does for the shard that gets it, whatever state that one is in by then. The sender
// ticks, and this returns whether the envelope at `index` is a report, which the receiver then
// gets. It isn't a `proof fn` only because those can't edit a shard.
pub fn a_report_orders_writes_and_reads(
  edit sender: Shard,
  edit receiver: Shard,
  now: Time,
  index: Int,
) -> Bool {
  require sender.layout == receiver.layout

  // No read that the sender had open shows a write that the receiver has yet to accept. Those are
  // all stamped above its clock, which never goes back.
  claim if result {
    every _, read in old sender.reads.by_client {
      every write: Version {
        if write.time > receiver.clock { not read.snapshot.shows(write, sender.place.region) }
      }
    }
  }

  // The receiver's reads show all the sender's writes, once it has the line that their writers had.
  claim if result {
    every write in old sender.outbox.written {
      if write.needs_line <= receiver.line {
        receiver.snapshot().shows(write, receiver.place.region)
      }
    }
  }

  sent = sender.tick(now)
  some(:message(from, to, :report(report, clock))) = sent.get(index) else return false
  if to != receiver.place { return false }
  _ = receiver.on_message(from, :report(report, clock))
  true
}

// The rest are the terms.

// Whether any shard has accepted this write.
pub spec fn was_written(cluster: Cluster, write: Version) -> Bool {
  any _, shard in cluster.shards { shard.outbox.written.has(write) }
}

// Whether the line of the shard that holds the key in that region has passed every write to it.
pub spec fn has_caught_up(cluster: Cluster, key: Key, region: Region) -> Bool {
  cluster.shards.get(cluster.layout.home_of(key, region)) is some(home) and every write: Version {
    if was_written(cluster, write) and write.key == key { write.time <= home.line }
  }
}

// Whether the record has the newest write to its key, made anywhere, or none if there's no write.
pub spec fn is_the_last_write(cluster: Cluster, record: Record) -> Bool {
  (record.version is not some(found) or (found.key == record.key and was_written(cluster, found)))
    and every write: Version {
      if was_written(cluster, write) and write.key == record.key { reflects(record, write) }
    }
}

// Whether each record has a real write to its key, and reflects every write to that key, made
// anywhere, that another record's version may depend on.
pub spec fn shows_every_cause(cluster: Cluster, records: [Record]) -> Bool {
  every record in records {
    if record.version is some(effect) {
      effect.key == record.key and was_written(cluster, effect) and every cause: Version {
        if was_written(cluster, cause) and may_depend_on(effect, cause) {
          all_reflect(records, cause)
        }
      }
    }
  }
}

// Whether the reading's line is one that the region has reached, and no write from another region
// is above it. This doesn't use `Snapshot.shows`, so that a slip there can't hide.
pub spec fn keeps_to_the_line(cluster: Cluster, reading: Reading, region: Region) -> Bool {
  line = reading.snapshot.line
  any place, shard in cluster.shards { place.region == region and line <= shard.line }
    and every record in reading.records {
      if record.version is some(found) and found.region != region { found.time <= line }
    }
}

pub spec fn follows_all(outcome: Outcome, observed: [Version]) -> Bool {
  match outcome {
    :written(effect) => every cause in observed { may_depend_on(effect, cause) }
    :read(reading) => every version in observed { all_reflect(reading.records, version) }
    :moved(_) => true
  }
}

pub spec fn all_reflect(records: [Record], write: Version) -> Bool {
  every record in records {
    if record.key == write.key { reflects(record, write) }
  }
}
