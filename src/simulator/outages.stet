// Faults that last for a while: a crashed shard, or a link that loses everything.
import random
import time
import /src/layout { Layout, Place }
import /src/versions { Region }
import ./names { shards_named }

pub type Fault =
  | crash(Place)
  | cut(from: Region, to: Place)  // Nothing from that region reaches that shard.

// Times are counted from the start of the run.
pub data Outage { fault: Fault, start: Duration, end: Duration } where 0s <= start < end

pub table InvalidOutage | message: LogLine {
  bad_period            | "expected a period after @, as in @1s..1.5s, that ends after it starts"
  bad_link              | "expected a region, a colon and a shard or region elsewhere, as in A:B1"
  no_such_shard         | "there's no such shard or region"
}

// Reads "B1@1s..2s". A region's name crashes all of its shards.
pub fn parse_crash(text: Str, layout: Layout) -> List<Outage> {
  (name, start, end) = split_period(text)
  find_shards(name, layout).map(place => Outage { fault: :crash(place), start, end })
}

// Reads "A:B1@1s..2s", or "A:B@1s..2s" for all of B's shards.
pub fn parse_cut(text: Str, layout: Layout) -> List<Outage> {
  (link, start, end) = split_period(text)
  (source, some(target)) = link.cut(':') else fail InvalidOutage.bad_link
  from = find_shards(source, layout)[0].region
  targets = find_shards(target, layout)
  if source.bytes.any(byte => byte.is_digit()) or targets[0].region == from {
    fail InvalidOutage.bad_link
  }

  targets.map(to => Outage { fault: :cut(from, to), start, end })
}

// Crashes and cuts by turns, each over within `duration`. A lone region has no link to cut.
pub fn random_outages(
  count: Size,
  layout: Layout,
  duration: Duration,
  edit rng: random.Rng,
) -> List<Outage> {
  require duration >= 1ms

  List.filled_by(count, index => {
    place = Place { region: rng.below(layout.regions), shard: rng.below(layout.shards) }
    source = if index % 2 == 1 { rng.choice(layout.regions_other_than(place.region)) } else { none }
    fault: Fault = if source is some(from) { :cut(from, place) } else { :crash(place) }
    length = rng.between(duration.ms().ceil_div(8), duration.ms().ceil_div(4))
    start = rng.between(0, duration.ms() - length)
    Outage { fault, start: start * 1ms, end: (start + length) * 1ms }
  })
}

fn find_shards(name: Str, layout: Layout) -> List<Place> {
  places = shards_named(name, layout)
  if places.is_empty() { fail InvalidOutage.no_such_shard }
  places
}

fn split_period(text: Str) -> (Str, Duration, Duration) {
  (name, some(period)) = text.cut('@') else fail InvalidOutage.bad_period
  (first, some(last)) = period.cut_text("..") else fail InvalidOutage.bad_period
  start = time.parse_duration(first) else fail InvalidOutage.bad_period
  end = time.parse_duration(last) else fail InvalidOutage.bad_period
  if not (0s <= start < end) { fail InvalidOutage.bad_period }
  (name, start, end)
}
