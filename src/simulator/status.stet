// Where each region's stable line is, and which shard is holding it back.
import /src/cluster { Cluster }
import /src/layout { Place }
import /src/versions { Region, Time }

pub type Reason =
  | down
  | silent              // It has reported no progress yet.
  | waiting_on(Region)  // It has heard least from that region.
  | own_clock           // There's no other region.

pub data Status {
  line: Time,
  lag: Time,  // how far the line is behind the latest clock of any region
  holder: Place,
  reason: Reason,
}

// Shards learn of the line at slightly different times, so this takes the best-informed one's view.
pub fn status_of(cluster: Cluster, region: Region, is_down: fn(Place) -> Bool) -> Status {
  var line = 0, latest_clock = 0
  for place, shard in cluster.shards {
    latest_clock = max(latest_clock, shard.clock)
    if place.region == region { line = max(line, shard.line) }
  }

  running = cluster.shards.keys().filter(place => place.region == region and not is_down(place))
  views = running.map(place => cluster.shards[place].reports.laggard())
  laggard = views.max_by(view => view.progress.heard) else return Status {
    line,
    lag: latest_clock - line,
    holder: Place { region, shard: 0 },
    reason: :down,
  }

  holder = Place { region, shard: laggard.shard }

  // The view may have missed the holder's latest report. Going by the latest that any running shard
  // has, an older answer can't come back when another view becomes the best.
  latest = running
      .map(place => cluster.shards[place].reports.by_shard[holder.shard].progress)
      .max_by(progress => progress.recency())
    else panic("a running shard gave the view")
  reason: Reason = if is_down(holder) {
    :down
  } else if laggard.progress.heard == 0 {
    :silent
  } else if latest.slowest == region {
    :own_clock
  } else {
    :waiting_on(latest.slowest)
  }

  Status { line, lag: latest_clock - line, holder, reason }
}
