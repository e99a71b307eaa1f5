// One shard's versions. It answers reads at any snapshot that includes its horizon, and drops the
// versions that no such read could return.
import ./chain { Chain }
import ./reminders { Reminders }
import ./versions { Key, Region, Snapshot, Version }

// What a read found for one key. The version is none if the snapshot shows no write to it.
pub data Record { key: Key, version: Version? }

// Whether the record has the newest of `writes` that the snapshot shows for its key.
pub spec fn is_newest_shown(
  record: Record,
  writes: [Version],
  snapshot: Snapshot,
  region: Region,
) -> Bool {
  is_shown = if record.version is some(found) {
    found.key == record.key and writes.has(found) and snapshot.shows(found, region)
  } else {
    true
  }

  is_shown and every write in writes {
    if write.key == record.key and snapshot.shows(write, region) { reflects(record, write) }
  }
}

// Whether the record has this write, or one that replaced it.
pub spec fn reflects(record: Record, write: Version) -> Bool {
  record.version is some(found) and not write.is_newer_than(found)
}

pub type Store {
  pub readonly region: Region,
  pub readonly horizon: Snapshot = Snapshot {},
  pub readonly added: ProofOnly<List<Version>> = proof_only([]),  // including those since dropped
  kept: Map<Key, Chain> = Map(),
  // one for each version but its record's oldest, which is due when the horizon shows that version
  reminders: Reminders = Reminders.new(),
}
  claim every key, chain in @kept {
    every version: Version {
      if chain.has(version) { version.key == key and @added.has(version) }
    }
  }
  claim every version in @added {
    @kept.get(version.key) is some(chain) and accounts_for(chain, version, @horizon, @region)
  }

// Whether the chain has the version, or else one that hides it from the horizon onward.
spec fn accounts_for(chain: Chain, version: Version, horizon: Snapshot, region: Region) -> Bool {
  chain.has(version) or any newer: Version {
    chain.has(newer) and newer.is_newer_than(version) and horizon.shows(newer, region)
  }
}

pub fn Store.new(region: Region) -> Store { Store { region } }

pub fn Store.add(edit self, version: Version) {
  claim @added == old @added + [version]
  claim @region == old @region and @horizon == old @horizon

  if edit @kept.get(version.key) is some(chain) {
    @reminders.add(version.key, chain.add(version, @region))
  } else {
    @kept[version.key] = Chain.new(version)
  }

  @added = proof_only(@added + [version])
}

// Returns none for a snapshot that's behind the horizon, since its version may have been dropped.
pub fn Store.read(self, key: Key, snapshot: Snapshot) -> Record? {
  claim (result is not none) == snapshot.includes(@horizon)

  // The answer is the same as if nothing had ever been dropped.
  claim if result is some(record) {
    record.key == key and is_newest_shown(record, @added, snapshot, @region)
  }

  if not snapshot.includes(@horizon) { return none }
  chain = @kept.get(key) else return Record { key, version: none }
  Record { key, version: chain.newest_shown(snapshot, @region) }
}

// Raises the horizon to include `floor`, and drops the versions that are now hidden for good.
pub fn Store.collect_garbage(edit self, floor: Snapshot) {
  claim @horizon == (old @horizon).union(floor)
  claim @added == old @added and @region == old @region

  @horizon = @horizon.union(floor)
  while @reminders.pop_due(@horizon) is some(key) {
    drop_hidden(edit @kept[key], @horizon, @region)
  }
}

pub fn Store.version_count(self) -> Int { @kept.map((_, chain) => chain.size()).sum() }

// All that it keeps of the record, revealed or not, oldest first.
pub fn Store.versions_of(self, key: Key) -> List<Version> { @kept.get(key)?.versions() else [] }

fn drop_hidden(edit chain: Chain, horizon: Snapshot, region: Region) {
  claim every version: Version {
    if chain.has(version) { (old chain).has(version) }
  }

  claim every version: Version {
    if (old chain).has(version) { accounts_for(chain, version, horizon, region) }
  }

  oldest_needed = chain.newest_shown(horizon, region) else return
  chain.drop_older_than(oldest_needed)
}
