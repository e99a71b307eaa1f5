// Checks each stable line against what the network has really delivered, and not against what the
// shards say that they've heard.
import /src/layout { Layout, Place }
import /src/messages { Reading }
import /src/replication { Update }
import /src/versions { Key, Region, Time, Version }
import ./violation { Violation }

pub type Deliveries {
  layout: Layout,
  // For each shard, and each region that writes to it, the times of the updates still on their way.
  undelivered: Map<Place, Map<Region, Deque<Time>>> = Map(),
  last_written: Map<Place, Time> = Map(),
  lines: Map<Place, Time> = Map(),
  pub readonly winners: Map<Key, Version> = Map(),  // the newest write to each key, anywhere
}

pub fn Deliveries.new(layout: Layout) -> Deliveries { Deliveries { layout } }

// Called each time that a shard confirms a write, which may be more than once.
pub fn Deliveries.on_written(edit self, version: Version) {
  origin = @layout.home_of(version.key, version.region)
  if @last_written.get(origin) is some(last) and version.time <= last { return }
  @last_written[origin] = version.time

  edit winner = @winners.get_or_insert(version.key, version)
  if version.is_newer_than(winner) { winner = version }

  for region in @layout.regions_other_than(version.region) {
    edit by_origin = @undelivered.get_or_insert(Place { ..origin, region }, Map())
    by_origin.get_or_insert(version.region, Deque()).push_back(version.time)
  }
}

pub fn Deliveries.on_delivered(edit self, to: Place, updates: [Update]) {
  edit by_origin = @undelivered.get(to) else return
  for update in updates {
    edit times = by_origin.get(update.region) else continue
    if times.first() == update.time { times.pop_front() }
  }
}

pub fn Deliveries.check_line(edit self, place: Place, line: Time) {
  edit before = @lines.get_or_insert(place, line)
  if line < before { fail Violation.line_moved_back }
  before = line

  for shard in 0..@layout.shards {
    by_origin = @undelivered.get(Place { ..place, shard }) else continue
    if by_origin.any((_, times) => times.first() is some(time) and time <= line) {
      fail Violation.line_passed_update
    }
  }
}

// `place` is the shard that ran the read, so its line was checked when the read opened.
pub fn Deliveries.check_reading(self, place: Place, reading: Reading) {
  line = reading.snapshot.line
  if line > (@lines.get(place) else 0) { fail Violation.shown_above_line }
  for record in reading.records {
    version = record.version else continue
    if version.region != place.region and version.time > line { fail Violation.shown_above_line }
  }
}
