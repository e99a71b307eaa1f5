// The versions of one record that one region wrote, oldest first. They arrive in that order,
// however far that region is behind another, so a lane grows at the back and is dropped from the
// front.
import ./versions { Region, Snapshot, Time, Version }

pub type Lane { pub readonly region: Region, pub readonly versions: Deque<Version> = Deque() }
  claim every version in @versions { version.region == @region }
  claim every i in 0..@versions.size {
    every j in 0..i { @versions[j].time <= @versions[i].time }
  }
  claim every method { @region == old @region }

pub fn Lane.new(region: Region) -> Lane { Lane { region } }

pub spec fn Lane.has(self, version: Version) -> Bool { @versions.items().has(version) }

pub fn Lane.size(self) -> Size { @versions.size }

pub fn Lane.add(edit self, take version: Version) {
  proved require version.region == @region
  claim every other: Version { @has(other) == ((old self).has(other) or other == version) }

  @versions.insert(@count_through(version.time), version)
}

// The newest version that the snapshot shows to a read in the region `reader`.
pub fn Lane.newest_shown(self, snapshot: Snapshot, reader: Region) -> read Version? {
  claim if result is some(found) { @has(found) and snapshot.shows(found, reader) }
  claim every version: Version {
    if @has(version) and snapshot.shows(version, reader) {
      result is some(found) and not version.is_newer_than(found)
    }
  }

  // This only steps over local writes whose clients had seen a later line. There are few, since a
  // client passes its line on to each shard that it uses.
  latest = if @region == reader { snapshot.local } else { snapshot.line }
  for at in reverse 0..@count_through(latest) {
    if snapshot.shows(@versions[at], reader) { return @versions[at] }
  }

  none
}

pub fn Lane.drop_older_than(edit self, newer: Version) {
  claim every version: Version {
    if @has(version) { (old self).has(version) }
  }

  claim every version: Version {
    if (old self).has(version) { @has(version) or newer.is_newer_than(version) }
  }

  while @versions.first() is some(first) and newer.is_newer_than(first) { _ = @pop_oldest() }
}

pub fn Lane.pop_oldest(edit self) -> Version? {
  claim result == (old @versions).first()
  claim every version: Version {
    (old self).has(version) == (@has(version) or result == version)
  }

  oldest = try @versions.pop_front()
  prove every i in 0..@versions.size { @versions[i] == (old @versions)[i + 1] }
  oldest
}

// How many of the versions were written by this time.
fn Lane.count_through(self, time: Time) -> Size {
  claim result <= @versions.size
  claim every i in 0..@versions.size { (@versions[i].time <= time) == (i < result) }

  var low = 0, high = @versions.size
  while low < high {
    middle = (low + high) / 2
    if @versions[middle].time <= time { low = middle + 1 } else { high = middle }
  }

  low
}
