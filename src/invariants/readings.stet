// From what's true of each shard to what's true of a whole read.
import /src/cluster { Cluster, EnvelopeId }
import /src/guarantees {
  all_reflect, has_caught_up, is_the_last_write, keeps_to_the_line, shows_every_cause, was_written,
}
import /src/layout { Place }
import /src/messages { Reading }
import /src/store { Record, reflects }
import /src/versions { Key, Region, Snapshot, Version }
import ./knowledge { client_is_true, is_genuine, record_is_true, shard_is_true }

// Whether the reading has the newest version of each record that its snapshot shows, out of all
// the writes in every region.
pub spec fn is_exact(cluster: Cluster, reading: Reading, region: Region) -> Bool {
  every record in reading.records {
    if record.version is some(found) {
      found.key == record.key
        and was_written(cluster, found)
        and reading.snapshot.shows(found, region)
    }
  }
    and every write: Version {
      if was_written(cluster, write) and reading.snapshot.shows(write, region) {
        all_reflect(reading.records, write)
      }
    }
}

pub proof fn a_reading_is_consistent(cluster: Cluster, id: EnvelopeId) {
  claim if cluster.in_flight.get(id) is some(:reply(from, _, reply))
      and reply.outcome is :read(reading) {
    is_exact(cluster, reading, from.region) and shows_every_cause(cluster, reading.records)
  }

  if cluster.in_flight.get(id) is some(:reply(from, _, reply)) and reply.outcome is :read(reading) {
    prove every record in reading.records {
      if record.version is some(found) {
        found.key == record.key
          and was_written(cluster, found)
          and reading.snapshot.shows(found, from.region)
      }
    } by {
      a_record_is_real(cluster, record, reading.snapshot, from.region)
    }

    prove every record in reading.records {
      every write: Version {
        if was_written(cluster, write)
            and reading.snapshot.shows(write, from.region)
            and write.key == record.key {
          reflects(record, write)
        }
      }
    } by {
      a_record_misses_nothing(cluster, record, reading.snapshot, from.region)
    }
  }
}

pub proof fn a_reading_keeps_to_the_line(cluster: Cluster, id: EnvelopeId) {
  claim if cluster.in_flight.get(id) is some(:reply(from, _, reply))
      and reply.outcome is :read(reading) {
    keeps_to_the_line(cluster, reading, from.region)
  }

  a_reading_is_consistent(cluster, id)
  if cluster.in_flight.get(id) is some(:reply(from, _, reply)) and reply.outcome is :read(reading) {
    // The shard that ran the read is the one that has reached its line.
    prove reading.snapshot.line <= cluster.shards[from].line
  }
}

pub proof fn a_client_saw_real_writes(cluster: Cluster) {
  claim every client in cluster.clients {
    every version in client.observed { was_written(cluster, version) }
  } by {
    prove client_is_true(client, cluster.shards[Place { region: 0, shard: 0 }])
    prove client_is_true(
      client,
      cluster.shards[cluster.layout.home_of(version.key, version.region)],
    )
  }
}

pub proof fn a_caught_up_region_shows_the_last_write(cluster: Cluster, key: Key, region: Region) {
  require region < cluster.layout.regions, has_caught_up(cluster, key, region)

  home = cluster.shards[cluster.layout.home_of(key, region)]
  claim home.store.read(key, home.snapshot()) is some(record)
    and record.key == key
    and is_the_last_write(cluster, record)

  prove shard_is_true(home, home)
  if home.store.read(key, home.snapshot()) is some(record) {
    a_record_is_real(cluster, record, home.snapshot(), region)
    a_record_misses_nothing(cluster, record, home.snapshot(), region)
  }
}

proof fn a_record_is_real(cluster: Cluster, record: Record, snapshot: Snapshot, region: Region) {
  require region < cluster.layout.regions
  require every _, subject in cluster.shards { record_is_true(record, snapshot, region, subject) }

  claim if record.version is some(found) {
    found.key == record.key and was_written(cluster, found) and snapshot.shows(found, region)
  }

  prove record_is_true(
    record,
    snapshot,
    region,
    cluster.shards[cluster.layout.home_of(record.key, region)],
  )

  if record.version is some(found) {
    prove is_genuine(found, cluster.shards[cluster.layout.home_of(found.key, found.region)])
  }
}

proof fn a_record_misses_nothing(
  cluster: Cluster,
  record: Record,
  snapshot: Snapshot,
  region: Region,
) {
  require region < cluster.layout.regions
  require every _, subject in cluster.shards { record_is_true(record, snapshot, region, subject) }

  claim every write: Version {
    if was_written(cluster, write) and snapshot.shows(write, region) and write.key == record.key {
      reflects(record, write)
    }
  } by {
    home = cluster.shards[cluster.layout.home_of(write.key, region)]
    writer = cluster.shards[cluster.layout.home_of(write.key, write.region)]
    prove writer.outbox.written.has(write)
    prove shard_is_true(home, writer)
    prove home.store.added.has(write)
  }
}
