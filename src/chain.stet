// The versions of one record. A chain grows for as long as an outage lasts, so no read, write or
// heartbeat goes through all of it, or moves it.
import ./lane { Lane }
import ./versions { Region, Snapshot, Version }

// Most records have just one version, which needs no lane.
pub type Chain { oldest: Version, lanes: Map<Region, Lane> = Map() }
  claim every region, lane in @lanes { lane.region == region }

pub fn Chain.new(first: Version) -> Chain {
  claim every version: Version { result.has(version) == (version == first) }

  Chain { oldest: first }
}

pub spec fn Chain.has(self, version: Version) -> Bool {
  version == @oldest or (@lanes.get(version.region) is some(lane) and lane.has(version))
}

pub fn Chain.size(self) -> Int { 1 + @lanes.map((_, lane) => lane.size()).sum() }

// Oldest first.
pub fn Chain.versions(self) -> List<Version> {
  var versions: List<Version> = [@oldest]
  for _, lane in @lanes {
    for version in lane.versions { versions.push(version) }
  }

  versions.sort_with((a, b) => b.is_newer_than(a))
  versions
}

// One more version now has an older one to hide: this one, or else the one that was the oldest.
// Returns the first snapshot at which it does, for a read in the region `reader`.
pub fn Chain.add(edit self, version: Version, reader: Region) -> Snapshot {
  claim every other: Version { @has(other) == ((old self).has(other) or other == version) }

  newer = if @oldest.is_newer_than(version) { replace(edit @oldest, version) } else { copy version }
  hides_from = newer.first_shown_at(reader)
  @lanes.get_or_insert(newer.region, Lane.new(newer.region)).add(newer)
  hides_from
}

// The newest version that the snapshot shows to a read in the region `reader`.
pub fn Chain.newest_shown(self, snapshot: Snapshot, reader: Region) -> Version? {
  claim if result is some(found) { @has(found) and snapshot.shows(found, reader) }
  claim every version: Version {
    if @has(version) and snapshot.shows(version, reader) {
      result is some(found) and not version.is_newer_than(found)
    }
  }

  var newest: Version? = if snapshot.shows(@oldest, reader) { @oldest } else { none }
  for _, lane in @lanes {
    invariant every version: Version {
      if @has(version)
          and snapshot.shows(version, reader)
          and (version == @oldest or not _rest.has(version.region)) {
        newest is some(best) and not version.is_newer_than(best)
      }
    }

    found = lane.newest_shown(snapshot, reader) else continue
    if newest is not some(best) or found.is_newer_than(best) { newest = found }
  }

  newest
}

pub fn Chain.drop_older_than(edit self, newer: Version) {
  proved require @has(newer)
  claim every version: Version {
    if @has(version) { (old self).has(version) }
  }

  claim every version: Version {
    if (old self).has(version) { @has(version) or newer.is_newer_than(version) }
  }

  if not newer.is_newer_than(@oldest) { return }
  for _, edit lane in @lanes { lane.drop_older_than(newer) }
  @oldest = @lanes[newer.region].pop_oldest() else panic("the newer version has left its lane")
  @lanes.retain((_, lane) => lane.size() > 0)
}
