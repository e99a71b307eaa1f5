// Checks each stable line against what the network has really delivered, and not against what the
// shards say that they've heard.
import /src/layout { Layout, Place }
import /src/messages { Reading }
import /src/replication { Update }
import /src/versions { Key, Region, Time, Version }
import ./violation { Violation }

// The times of one shard's updates to another, from the oldest that's still on its way. Those in
// `overtook` have been delivered ahead of it.
data Owed { times: Deque<Time> = Deque(), overtook: Set<Time> = Set() }

pub type Deliveries {
  layout: Layout,
  undelivered: Map<Place, Map<Region, Owed>> = Map(),  // to each shard, from each other region
  last_written: Map<Place, Time> = Map(),
  lines: Map<Place, Time> = Map(),
  pub readonly winners: Map<Key, Version> = Map(),  // the newest write to each key, anywhere
}

pub fn Deliveries.new(layout: Layout) -> Deliveries { Deliveries { layout } }

// Called each time that a shard confirms a write, which may be more than once.
pub fn Deliveries.on_written(edit self, version: Version) {
  origin = @layout.home_of(version.key, version.region)
  if @last_written.get(origin) is some(last) and version.time <= last { return }
  @last_written[origin] = version.time

  edit winner = @winners.get_or_insert(version.key, version)
  if version.is_newer_than(winner) { winner = version }

  for region in @layout.regions_other_than(version.region) {
    edit by_origin = @undelivered.get_or_insert(Place { ..origin, region }, Map())
    by_origin.get_or_insert(version.region, Owed {}).times.push_back(version.time)
  }
}

pub fn Deliveries.on_delivered(edit self, from: Region, to: Place, updates: [Update]) {
  edit by_origin = @undelivered.get(to) else return
  edit owed = by_origin.get(from) else return
  for update in updates {
    oldest = owed.times.first() else return
    if update.time > oldest { owed.overtook.add(update.time) }
    if update.time != oldest { continue }

    owed.times.pop_front()
    while owed.times.first() is some(next) and owed.overtook.swap_remove(next) {
      owed.times.pop_front()
    }
  }
}

pub fn Deliveries.check_line(edit self, place: Place, line: Time) {
  edit before = @lines.get_or_insert(place, line)
  if line < before { fail Violation.line_moved_back }
  before = line

  for shard in 0..@layout.shards {
    by_origin = @undelivered.get(Place { ..place, shard }) else continue
    if by_origin.any((_, owed) => owed.times.first() is some(time) and time <= line) {
      fail Violation.line_passed_update
    }
  }
}

// `place` is the shard that ran the read, so its line was checked when the read opened.
pub fn Deliveries.check_reading(self, place: Place, reading: Reading) {
  line = reading.snapshot.line
  if line > (@lines.get(place) else 0) { fail Violation.shown_above_line }
  for record in reading.records {
    version = record.version else continue
    if version.region != place.region and version.time > line { fail Violation.shown_above_line }
  }
}
