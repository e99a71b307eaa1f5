// What the shards of one region tell each other, and the two minimums that each works out from it:
// the stable line, and the floor for garbage collection.
import ./versions { Region, Snapshot, Time }

// A shard has every remote write up to `heard`. It has heard least from the region `slowest`.
pub data Progress { heard: Time, slowest: Region }

// Puts one shard's reports in the order that it made them. While `heard` stands still, regions can
// only drop out of the tie for slowest. The last of them is named, so `slowest` can only go down.
pub fn Progress.recency(self) -> (Time, Int) { (@heard, -@slowest) }

// `floor` is included in every read that the shard has open, or will ever open.
pub data Report { progress: Progress, floor: Snapshot }

// The shard that has heard least, and so sets the line. `progress` is none until it has reported.
pub data Laggard { shard: Size, progress: Progress? }

pub fn Laggard.heard(self) -> Time { @progress?.heard else 0 }

// Whether it names the other region that a shard in `region` has heard least from, and the last of
// them if there's a tie.
spec fn describes(progress: Progress, heard: [Time], region: Region) -> Bool {
  progress.slowest != region
    and heard.get(progress.slowest) == progress.heard
    and every other, time in heard {
      other == region
        or time > progress.heard
        or (time == progress.heard and other <= progress.slowest)
    }
}

// Whether a shard could have heard `earlier`, and then `later`.
spec fn leads_to(earlier: [Time], later: [Time]) -> Bool {
  earlier.size == later.size and every region, time in earlier { time <= later[region] }
}

// How far a shard in `region` has heard from all the others. With no others, it's up to its clock.
pub fn progress_of(heard: [Time], region: Region, clock: Time) -> Progress {
  proved require region < heard.size and every time in heard { time <= clock }
  claim every other, time in heard { other == region or result.heard <= time }
  claim if heard.size > 1 {
    describes(result, heard, region)
  } else {
    result == Progress { heard: clock, slowest: region }
  }

  var progress = Progress { heard: clock, slowest: region }
  for other, time in heard {
    invariant describes(progress, heard[..other], region)
      or (progress == Progress { heard: clock, slowest: region }
        and every earlier in 0..other { earlier == region })

    if other != region and time <= progress.heard {
      progress = Progress { heard: time, slowest: other }
    }
  }

  progress
}

// The best that each shard of the region has reported. One that hasn't yet counts as having heard
// nothing, so it holds both minimums back.
pub type Reports { pub readonly by_shard: List<Report?> } where by_shard.size > 0

pub fn Reports.new(shards: Size) -> Reports {
  require shards > 0

  Reports { by_shard: List.filled(shards, none) }
}

// Reports may arrive out of order, so an earlier one never replaces a later one.
pub fn Reports.record(edit self, shard: Size, report: Report) {
  claim if (old @by_shard)[shard] is none { @by_shard[shard] == report }

  // Whichever of two reports arrives first, what's kept describes the one that was made later.
  claim every region: Region, earlier: [Time], later: [Time] {
    if (old @by_shard)[shard]?.progress is some(had)
        and leads_to(earlier, later)
        and ((describes(had, earlier, region) and describes(report.progress, later, region))
          or (describes(report.progress, earlier, region) and describes(had, later, region))) {
      @by_shard[shard] is some(kept) and describes(kept.progress, later, region)
    }
  }

  var best = @by_shard[shard] else report
  if report.progress.recency() > best.progress.recency() { best.progress = report.progress }
  best.floor = best.floor.union(report.floor)
  @by_shard[shard] = best
}

pub fn Reports.laggard(self) -> Laggard {
  claim @by_shard.get(result.shard) is some(report) and report?.progress == result.progress
  claim every report in @by_shard { result.heard() <= heard_in(report) }

  shard = @by_shard.find_min_by(report => heard_in(report)) else panic("there are no shards")
  Laggard { shard, progress: @by_shard[shard]?.progress }
}

pub fn Reports.floor(self) -> Snapshot {
  claim every report in @by_shard { floor_in(report).includes(result) }

  var floor = floor_in(@by_shard[0])
  for report in @by_shard { floor = floor.intersection(floor_in(report)) }
  floor
}

fn heard_in(report: Report?) -> Time { report?.progress.heard else 0 }

fn floor_in(report: Report?) -> Snapshot { report?.floor else Snapshot {} }
