// What holds in every state that a cluster can reach, whatever its size and whatever its network,
// clocks and crashes do. The rules about a single step are claims in cluster.stet, and use the
// terms at the end of this file.
import ./cluster { Cluster }
import ./invariants/knowledge { shard_is_true }
import ./layout { Place }
import ./messages { ClientId, Outcome }
import ./store { Record, is_newest_shown, reflects }
import ./versions { Key, Region, Version, may_depend_on }

// Whether any shard has accepted this write.
pub spec fn was_written(cluster: Cluster, write: Version) -> Bool {
  any _, shard in cluster.shards { shard.outbox.written.has(write) }
}

pub proof fn no_line_passes_an_undelivered_update(cluster: Cluster, place: Place, write: Version) {
  require cluster.shards.has(place), was_written(cluster, write)
  require write.time <= cluster.shards[place].line

  claim cluster.shards[cluster.layout.home_of(write.key, place.region)].store.added.has(write)

  home = cluster.shards[cluster.layout.home_of(write.key, place.region)]
  writer = cluster.shards[cluster.layout.home_of(write.key, write.region)]
  prove writer.outbox.written.has(write)
  prove shard_is_true(cluster.shards[place], home) and shard_is_true(home, writer)
}

// Each region has stored the write, or else the shard that accepted it still has it to send there.
pub proof fn no_accepted_write_is_lost(cluster: Cluster, write: Version, region: Region) {
  require was_written(cluster, write), region < cluster.layout.regions

  home = cluster.shards[cluster.layout.home_of(write.key, region)]
  writer = cluster.shards[cluster.layout.home_of(write.key, write.region)]
  claim home.store.added.has(write)
    or (writer.outbox.pending.has(write) and writer.outbox.acknowledged[region] < write.time)

  prove writer.outbox.written.has(write)
  prove shard_is_true(writer, home) and shard_is_true(home, writer)
}

// The shard that holds a key answers an open read as if it had never dropped a version.
pub proof fn an_open_read_keeps_its_versions(
  cluster: Cluster,
  place: Place,
  client: ClientId,
  key: Key,
) {
  require cluster.shards.has(place), cluster.shards[place].reads.by_client.has(client)

  snapshot = cluster.shards[place].reads.by_client[client].snapshot
  home = cluster.shards[cluster.layout.home_of(key, place.region)]
  claim home.store.read(key, snapshot) is some(record)
    and record.key == key
    and is_newest_shown(record, home.store.added, snapshot, place.region)

  prove shard_is_true(home, cluster.shards[place])
}

// Whether each record has a real write to its key, and reflects every write to that key, made
// anywhere, that another record's version may depend on.
pub spec fn shows_every_cause(cluster: Cluster, records: [Record]) -> Bool {
  every record in records {
    if record.version is some(effect) {
      effect.key == record.key and was_written(cluster, effect) and every cause: Version {
        if was_written(cluster, cause) and may_depend_on(effect, cause) {
          all_reflect(records, cause)
        }
      }
    }
  }
}

pub spec fn follows_all(outcome: Outcome, observed: [Version]) -> Bool {
  match outcome {
    :written(effect) => every cause in observed { may_depend_on(effect, cause) }
    :read(reading) => every version in observed { all_reflect(reading.records, version) }
  }
}

pub spec fn all_reflect(records: [Record], write: Version) -> Bool {
  every record in records {
    if record.key == write.key { reflects(record, write) }
  }
}
