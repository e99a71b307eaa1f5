// What a region has to show before it can serve a client that comes from elsewhere. The client's
// last snapshot would ask too much: it runs ahead of the writes that it showed, and so during an
// outage it soon passes the line of every other region.
import ./messages { Outcome, versions_in }
import ./versions { Region, Snapshot, Version }

// Stands for some versions. `region` made the latest of them, so in any other region, that one is
// remote, and a line that reaches it shows all the rest.
pub type Footprint { region: Region = 0, needed_there: Snapshot = Snapshot {} }

pub fn Footprint.new() -> Footprint { Footprint {} }

// The earliest snapshot at which a read in `region` may show all of the versions.
pub fn Footprint.needed_in(self, region: Region) -> Snapshot {
  latest = @needed_there.local
  if region == @region { @needed_there } else { Snapshot { local: latest, line: latest } }
}

pub spec fn Footprint.covers(self, version: Version) -> Bool {
  every reader: Region { @needed_in(reader).shows(version, reader) }
}

pub fn Footprint.add_versions_in(edit self, outcome: Outcome) {
  claim every version in versions_in(outcome) { @covers(version) }
  claim every version: Version {
    if (old self).covers(version) { @covers(version) }
  }

  match outcome {
    :written(version) => @add(version)
    :read(reading) => for record in reading.records {
      if record.version is some(version) { @add(version) }
    }
    :moved(_) => {}
  }
}

fn Footprint.add(edit self, version: Version) {
  // Each region needs just what it did before, and enough to show this version.
  claim every reader: Region {
    @needed_in(reader) == (old self).needed_in(reader).union(version.first_shown_at(reader))
  }

  region = if version.time > @needed_there.local { version.region } else { @region }
  @needed_there = @needed_in(region).union(version.first_shown_at(region))
  @region = region
}
