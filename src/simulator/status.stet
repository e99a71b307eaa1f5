// Where each region's stable line is, and which shard is holding it back.
import /src/cluster { Cluster }
import /src/layout { Place }
import /src/reports { Laggard, Progress }
import /src/versions { Region, Time }

pub type Reason =
  | down
  | silent              // Its report hasn't arrived.
  | waiting_on(Region)  // It has heard least from that region.
  | own_clock           // There's no other region.

pub data Status {
  line: Time,
  // How far the line is behind the latest clock of any region, or how long it has stood still if
  // that's more.
  lag: Time,
  holder: Place,
  reason: Reason,
}

// The furthest that any shard of a region has got, and the simulated time when it got there.
pub type Furthest { line: Time = 0, pub readonly since: Duration = 0s }

pub fn Furthest.new() -> Furthest { Furthest {} }

pub fn Furthest.note(edit self, line: Time, now: Duration) {
  if line > @line { self = Furthest { line, since: now } }
}

// Shards learn of the line at slightly different times, so this takes the best-informed one's view.
pub fn status_of(
  cluster: Cluster,
  region: Region,
  still_for: Duration,
  is_down: fn(Place) -> Bool,
) -> Status {
  var line = 0, latest_clock = 0
  for place, shard in cluster.shards {
    latest_clock = max(latest_clock, shard.clock)
    if place.region == region { line = max(line, shard.line) }
  }

  lag = max(latest_clock - line, still_for.micros())
  running = cluster.shards.keys().filter(place => place.region == region and not is_down(place))
  views = running.map(place => cluster.shards[place].reports.laggard())
  laggard = views.max_by(view => view.heard())
    else return Status { line, lag, holder: Place { region, shard: 0 }, reason: :down }

  holder = Place { region, shard: laggard.shard }

  arrived = running.filter_map(place => {
    cluster.shards[place].reports.by_shard[holder.shard]?.progress
  })

  reason: Reason = if is_down(holder) { :down } else { reason_for(laggard, arrived, region) }
  Status { line, lag, holder, reason }
}

// `arrived` is what each running shard has from the laggard. Any one of them may have missed a
// report, so this goes by the latest, and no older answer comes back when the best view changes.
fn reason_for(laggard: Laggard, arrived: [Progress], region: Region) -> Reason {
  latest = arrived.max_by(progress => progress.recency()) else return :silent

  // If it has heard from every region, only its missing report made it the laggard.
  if laggard.progress is none and latest.heard > 0 { return :silent }
  if latest.slowest == region { :own_clock } else { :waiting_on(latest.slowest) }
}
