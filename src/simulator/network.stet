// Decides what becomes of each message, and what each shard's clock says.
import random
import /src/layout { Layout, Place }
import /src/messages { Envelope }
import /src/versions { Region, Time }
import ./outages { Fault }

pub type Percent = Int where 0 <= it <= 100, "must be from 0 to 100"

// The limit keeps every sum of times far from overflowing.
pub type Span = Duration where 0s <= it <= 8760h, "must be from 0s to 365d"

pub data Conditions {
  delay: Span,  // between regions, on average
  skew: Span,   // how far a clock may be off, either way
  loss: Percent,
  repeats: Percent,
}

pub type Network {
  conditions: Conditions,
  rng: random.Rng,
  link_delays: Map<(Region, Place), Duration> = Map(),
  clock_errors: Map<Place, Duration> = Map(),
  outage_counts: Map<Fault, Int> = Map(),  // Outages may overlap.
}

// Each shard gets its own delay from each other region, so no two hear at the same speed.
pub fn Network.new(layout: Layout, conditions: Conditions, take rng: random.Rng) -> Network {
  var network = Network { conditions, rng }
  for place in layout.places() {
    network.reset_clock(place)
    for from in layout.regions_other_than(place.region) {
      network.link_delays[(from, place)] =
        network.draw(conditions.delay / 2, conditions.delay * 3 / 2)
    }
  }

  network
}

pub fn Network.clock_at(self, place: Place, now: Duration) -> Time {
  (now + @clock_errors[place]).micros()
}

pub fn Network.begin(edit self, fault: Fault) { @outage_counts.increment(fault) }

// A shard comes back with a new clock error, so its clock may jump either way.
pub fn Network.end(edit self, fault: Fault) {
  @outage_counts[fault] -= 1
  if fault is :crash(place) { @reset_clock(place) }
}

pub fn Network.has(self, fault: Fault) -> Bool { (@outage_counts.get(fault) else 0) > 0 }

pub fn Network.stop_losing(edit self) { @conditions.loss = 0 }

// Each message gets its own jitter, so one may overtake another.
pub fn Network.travel_time(edit self, envelope: Envelope) -> Duration {
  if envelope is :message(from, to, _) and from.region != to.region {
    usual = @link_delays[(from.region, to)]
    return @draw(usual * 4 / 5, usual * 6 / 5)
  }

  @draw(200us, 2ms)
}

// Decides whether a message that has finished its trip is lost.
pub fn Network.loses(edit self, envelope: Envelope) -> Bool {
  is_blocked = match envelope {
    :message(from, to, _) => @has(:crash(to)) or @has(:cut(from.region, to))
    :request(to, _) => @has(:crash(to))
    :reply(_, _, _) => false
  }

  is_blocked or @rng.below(100) < @conditions.loss
}

// Decides whether a message arrives a second time, and how much later.
pub fn Network.repeat_after(edit self) -> Duration? {
  if @rng.below(100) < @conditions.repeats { @draw(0s, @conditions.delay * 2) } else { none }
}

fn Network.reset_clock(edit self, place: Place) {
  @clock_errors[place] = @draw(-@conditions.skew, @conditions.skew)
}

fn Network.draw(edit self, low: Duration, high: Duration) -> Duration {
  @rng.between(low.micros(), high.micros()) * 1us
}
