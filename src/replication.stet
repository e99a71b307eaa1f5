// How a shard's writes reach the matching shard of each other region, over links that lose, repeat
// and reorder messages.
import ./versions { Region, Time, Version }

// Keeps each message small when a long outage has left a backlog.
pub const max_batch_size = 500

// All of the sender's writes that are later than `after`, up to and including `through`. A batch
// with no updates is a heartbeat: it says that there were none.
pub data Batch { after: Time, through: Time, updates: Frozen<List<Update>> }

// An outage has the same writes sent again for every heartbeat, so they're shared and not copied.
pub type Update = Frozen<Version>

// Whether the batch tells the truth about a shard that has made these writes.
pub spec fn is_complete(batch: Batch, writes: [Version]) -> Bool {
  every update in batch.updates { writes.has(update) } and every write in writes {
    if batch.after < write.time <= batch.through { batch.updates.has(write) }
  }
}

// A shard's own writes, which it sends again and again until every other region has them.
pub type Outbox {
  pub readonly written: ProofOnly<List<Version>> = proof_only([]),
  pub readonly latest: Time = 0,  // the time of the last write
  pub readonly pending: List<Update> = [],
  pub readonly acknowledged: Map<Region, Time>,
  // Where the sweep of each region's backlog has got to. It says nothing of what has arrived.
  swept_through: Map<Region, Time> = Map(),
}
  claim every write in @written { write.time <= @latest }
  claim every write in @written {
    every other in @written { write.time != other.time or write == other }
  }
  claim every _, time in @acknowledged { time >= 0 }
  claim every write in @pending { @written.has(write) }
  claim every i in 0..@pending.size {
    every j in 0..i { @pending[j].time < @pending[i].time }
  }
  // A write is forgotten only when every other region has acknowledged it.
  claim every write in @written {
    @pending.has(write) or every _, time in @acknowledged { write.time <= time }
  }

pub fn Outbox.new(other_regions: [Region]) -> Outbox {
  Outbox { acknowledged: Map.of(other_regions, region => (region, 0)) }
}

pub fn Outbox.add(edit self, write: Version) {
  proved require write.time > @latest
  claim @written == old @written + [write] and @latest == write.time

  if not @acknowledged.is_empty() { @pending.push(Frozen.of(write)) }
  @latest = write.time
  @written = proof_only(@written + [write])
}

// What to send the region now, given that the shard's next write will be after `clock`. The first
// batch starts at what it has acknowledged. If that leaves a backlog, a second batch sweeps through
// the rest, a step for each call, since the region may have far more than its acknowledgments say.
pub fn Outbox.batches_for(edit self, region: Region, clock: Time) -> List<Batch> {
  proved require @latest <= clock
  claim every batch in result { is_complete(batch, @written) and batch.through <= clock }
  claim every batch in result {
    every update in batch.updates { update.time <= batch.through }
  }

  oldest = @batch_after(@acknowledged[region], clock)
  if oldest.through == clock { return [oldest] }

  later = @batch_after(max(oldest.through, @swept_through.get(region) else 0), clock)
  @swept_through[region] = if later.through == clock { 0 } else { later.through }
  [oldest, later]
}

pub fn Outbox.acknowledge(edit self, region: Region, through: Time) {
  claim @written == old @written and @latest == old @latest

  @acknowledged[region] = max(@acknowledged[region], through)
  everywhere = @pending.partition_point(write => @acknowledged.all((_, time) => write.time <= time))

  // Removing them moves the rest, so it waits until they're half of the list. No batch has them.
  if everywhere * 2 >= @pending.size { @pending.remove_range(0, everywhere) }
}

fn Outbox.batch_after(self, after: Time, clock: Time) -> Batch {
  proved require @latest <= clock and any _, time in @acknowledged { time <= after }
  claim is_complete(result, @written) and result.through <= clock
  claim every update in result.updates { update.time <= result.through }

  start = @pending.partition_point(write => write.time <= after)
  end = min(start + max_batch_size, @pending.size)
  through = if end < @pending.size { @pending[end - 1].time } else { clock }
  Batch { after, through, updates: Frozen.of(copy @pending[start..end]) }
}

// How far a shard has heard from each region. It has every write up to that time, with no gaps.
pub type Inbox { pub readonly heard: List<Time> }

pub fn Inbox.new(regions: Size) -> Inbox { Inbox { heard: List.filled(regions, 0) } }

// Returns the updates that are new. A batch that would leave a gap is ignored, and will be resent.
pub fn Inbox.accept(edit self, from: Region, batch: Batch) -> List<Update> {
  before = @heard[from]
  if batch.after > before or batch.through <= before { return [] }
  @heard[from] = batch.through
  batch.updates.filter(update => update.time > before)
}
