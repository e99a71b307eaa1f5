// The rules in NOTES.md, proved for every state that a cluster can reach, whatever its size and
// whatever its network, clocks and crashes do.
import ./cluster { Cluster, EnvelopeId }
import ./invariants/knowledge {
  client_is_true, envelope_is_true, is_genuine, record_is_true, shard_is_true,
}
import ./layout { Place }
import ./messages { ClientId, Outcome, Reading }
import ./store { Record, is_newest_shown, reflects }
import ./versions { Key, Region, Snapshot, Version, may_depend_on }

// Whether any shard has accepted this write.
pub spec fn was_written(cluster: Cluster, write: Version) -> Bool {
  any _, shard in cluster.shards { shard.outbox.written.has(write) }
}

pub proof fn no_line_passes_an_undelivered_update(cluster: Cluster, place: Place, write: Version) {
  require cluster.shards.has(place), was_written(cluster, write)
  require write.time <= cluster.shards[place].line

  claim cluster.shards[cluster.layout.home_of(write.key, place.region)].store.added.has(write)

  home = cluster.shards[cluster.layout.home_of(write.key, place.region)]
  writer = cluster.shards[cluster.layout.home_of(write.key, write.region)]
  prove writer.outbox.written.has(write)
  prove shard_is_true(cluster.shards[place], home) and shard_is_true(home, writer)
}

// The shard that holds a key answers an open read as if it had never dropped a version.
pub proof fn an_open_read_keeps_its_versions(
  cluster: Cluster,
  place: Place,
  client: ClientId,
  key: Key,
) {
  require cluster.shards.has(place), cluster.shards[place].reads.by_client.has(client)

  snapshot = cluster.shards[place].reads.by_client[client].snapshot
  home = cluster.shards[cluster.layout.home_of(key, place.region)]
  claim home.store.read(key, snapshot) is some(record)
    and record.key == key
    and is_newest_shown(record, home.store.added, snapshot, place.region)

  prove shard_is_true(home, cluster.shards[place])
}

// Whether each record has a real write to its key, and reflects every write to that key, made
// anywhere, that another record's version may depend on.
pub spec fn shows_every_cause(cluster: Cluster, records: [Record]) -> Bool {
  every record in records {
    if record.version is some(effect) {
      effect.key == record.key and was_written(cluster, effect) and every cause: Version {
        if was_written(cluster, cause) and may_depend_on(effect, cause) {
          all_reflect(records, cause)
        }
      }
    }
  }
}

pub spec fn follows_all(outcome: Outcome, observed: [Version]) -> Bool {
  match outcome {
    :written(effect) => every cause in observed { may_depend_on(effect, cause) }
    :read(reading) => every version in observed { all_reflect(reading.records, version) }
  }
}

pub spec fn all_reflect(records: [Record], write: Version) -> Bool {
  every record in records {
    if record.key == write.key { reflects(record, write) }
  }
}

// Whether the reading has the newest version of each record that its snapshot shows, out of all
// the writes in every region.
pub spec fn is_exact(cluster: Cluster, reading: Reading, region: Region) -> Bool {
  every record in reading.records {
    if record.version is some(found) {
      found.key == record.key
        and was_written(cluster, found)
        and reading.snapshot.shows(found, region)
    }
  }
    and every write: Version {
      if was_written(cluster, write) and reading.snapshot.shows(write, region) {
        all_reflect(reading.records, write)
      }
    }
}

pub proof fn a_reading_is_consistent(cluster: Cluster, id: EnvelopeId) {
  claim if cluster.in_flight.get(id) is some(:reply(from, _, reply))
      and reply.outcome is :read(reading) {
    is_exact(cluster, reading, from.region) and shows_every_cause(cluster, reading.records)
  }

  if cluster.in_flight.get(id) is some(:reply(from, _, reply)) and reply.outcome is :read(reading) {
    prove every record in reading.records {
      if record.version is some(found) {
        found.key == record.key
          and was_written(cluster, found)
          and reading.snapshot.shows(found, from.region)
      }
    } by {
      a_record_is_real(cluster, record, reading.snapshot, from.region)
    }

    prove every record in reading.records {
      every write: Version {
        if was_written(cluster, write)
            and reading.snapshot.shows(write, from.region)
            and write.key == record.key {
          reflects(record, write)
        }
      }
    } by {
      a_record_misses_nothing(cluster, record, reading.snapshot, from.region)
    }
  }
}

pub proof fn a_client_saw_real_writes(cluster: Cluster) {
  claim every client in cluster.clients {
    every version in client.observed { was_written(cluster, version) }
  } by {
    prove client_is_true(client, cluster.shards[Place { region: 0, shard: 0 }])
    prove client_is_true(
      client,
      cluster.shards[cluster.layout.home_of(version.key, version.region)],
    )
  }
}

proof fn a_record_is_real(cluster: Cluster, record: Record, snapshot: Snapshot, region: Region) {
  require region < cluster.layout.regions
  require every _, subject in cluster.shards { record_is_true(record, snapshot, region, subject) }

  claim if record.version is some(found) {
    found.key == record.key and was_written(cluster, found) and snapshot.shows(found, region)
  }

  prove record_is_true(
    record,
    snapshot,
    region,
    cluster.shards[cluster.layout.home_of(record.key, region)],
  )

  if record.version is some(found) {
    prove is_genuine(found, cluster.shards[cluster.layout.home_of(found.key, found.region)])
  }
}

proof fn a_record_misses_nothing(
  cluster: Cluster,
  record: Record,
  snapshot: Snapshot,
  region: Region,
) {
  require region < cluster.layout.regions
  require every _, subject in cluster.shards { record_is_true(record, snapshot, region, subject) }

  claim every write: Version {
    if was_written(cluster, write) and snapshot.shows(write, region) and write.key == record.key {
      reflects(record, write)
    }
  } by {
    home = cluster.shards[cluster.layout.home_of(write.key, region)]
    writer = cluster.shards[cluster.layout.home_of(write.key, write.region)]
    prove writer.outbox.written.has(write)
    prove shard_is_true(home, writer)
    prove home.store.added.has(write)
  }
}
