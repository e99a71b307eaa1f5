import ./versions { written }

test "a region needs its line to reach the other regions' writes, but not its own" {
  var footprint = Footprint.new()
  expect footprint.needed_in(each(0, 1)) == Snapshot {}

  footprint.add(written(region: 1, time: 50, needs_line: 10))
  expect footprint.needed_in(1) == Snapshot { local: 50, line: 10 }
  expect footprint.needed_in(0) == Snapshot { local: 50, line: 50 }

  footprint.add(written(region: 0, time: 30, needs_line: 0))
  expect footprint.needed_in(1) == Snapshot { local: 50, line: 30 }
}

// Times are small, so that they often tie.
type Small = Int where 0 <= it <= 3
data Drawn { region: Small, needs_line: Small, later_by: Small }

test "a snapshot includes what's needed just if it shows every version" (
  drawn: List<Drawn>,
  region: Small,
) {
  versions = drawn.map(it => {
    written(region: it.region, time: it.needs_line + it.later_by + 1, needs_line: it.needs_line)
  })

  var footprint = Footprint.new()
  for version in versions { footprint.add(version) }

  for local in 0..=8 {
    for line in 0..=local {
      snapshot = Snapshot { local, line }
      expect snapshot.includes(footprint.needed_in(region))
        == versions.all(version => snapshot.shows(version, region))
    }
  }
}
