// Versions of records, and the rule for which of them a read may show.

// A reading of a shard's hybrid clock, in microseconds. It follows the shard's own clock, but never
// goes backward, and jumps ahead of any time that the shard hears of.
pub type Time = Int

pub type Key = Size
pub type Region = Size

// One write to one record.
pub data Version {
  key: Key,
  value: Text,
  region: Region,  // where it was written
  time: Time,
  needs_line: Time,  // the stable line up to which its writer had seen other regions' writes
} where 0 <= needs_line < time

// The last writer wins. A shard never uses a time twice, so the region settles any tie.
pub fn Version.is_newer_than(self, other: Version) -> Bool {
  @time > other.time or (@time == other.time and @region > other.region)
}

// A view of one region's data: its own writes up to `local`, and other regions' up to `line`.
pub data Snapshot { local: Time = 0, line: Time = 0 } where 0 <= line <= local

// Whether a read in `region` may show the version. A local write doesn't wait for the line to reach
// it, but only for the line that its writer had already seen.
pub fn Snapshot.shows(self, version: Version, region: Region) -> Bool {
  if version.region == region {
    version.time <= @local and version.needs_line <= @line
  } else {
    version.time <= @line
  }
}

// The earliest snapshot at which a read in `region` may show the version.
pub fn Version.first_shown_at(self, region: Region) -> Snapshot {
  claim every snapshot: Snapshot { snapshot.shows(self, region) == snapshot.includes(result) }

  Snapshot { local: @time, line: if @region == region { @needs_line } else { @time } }
}

pub fn Snapshot.includes(self, other: Snapshot) -> Bool {
  @local >= other.local and @line >= other.line
}

// The earliest snapshot that includes both.
pub fn Snapshot.union(self, other: Snapshot) -> Snapshot {
  Snapshot { local: max(@local, other.local), line: max(@line, other.line) }
}

// The latest snapshot that both include.
pub fn Snapshot.intersection(self, other: Snapshot) -> Snapshot {
  Snapshot { local: min(@local, other.local), line: min(@line, other.line) }
}

// Whether the writer of `effect` could have seen `cause`. This covers every real dependency, since
// a client's writes are stamped above all that it has seen.
pub spec fn may_depend_on(effect: Version, cause: Version) -> Bool {
  if cause.region == effect.region {
    cause.time < effect.time and cause.needs_line <= effect.needs_line
  } else {
    cause.time <= effect.needs_line
  }
}

// No other proof calls the next three. The guarantees are stated in terms of `may_depend_on`, so
// these check that it behaves as a dependency should: it carries through a chain of writes, a write
// wins over its causes, and no snapshot parts a write from them. The last is why a read needs only
// one snapshot, and no list of dependencies.

pub proof fn causes_of_causes_are_causes(effect: Version, cause: Version, root: Version) {
  require may_depend_on(effect, cause), may_depend_on(cause, root)

  claim may_depend_on(effect, root)
}

pub proof fn an_effect_replaces_its_cause(effect: Version, cause: Version) {
  require may_depend_on(effect, cause)

  claim effect.is_newer_than(cause) and not cause.is_newer_than(effect)
}

pub proof fn a_snapshot_shows_the_causes_of_what_it_shows(
  snapshot: Snapshot,
  region: Region,
  effect: Version,
  cause: Version,
) {
  require snapshot.shows(effect, region), may_depend_on(effect, cause)

  claim snapshot.shows(cause, region)
}
