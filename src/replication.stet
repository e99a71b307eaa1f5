// How a shard's writes reach the matching shard of each other region, over links that lose, repeat
// and reorder messages.
import ./versions { Region, Time, Version }

// Keeps each message small when a long outage has left a backlog.
pub const max_batch_size = 500

// All of the sender's writes that are later than `after`, up to and including `through`. A batch
// with no updates is a heartbeat: it says that there were none.
pub data Batch { after: Time, through: Time, updates: Frozen<List<Update>> }

// An outage has the same writes sent again for every heartbeat, so they're shared and not copied.
pub type Update = Frozen<Version>

// Whether the batch tells the truth about a shard that has made these writes.
pub spec fn is_complete(batch: Batch, writes: [Version]) -> Bool {
  every update in batch.updates { writes.has(update) } and every write in writes {
    if batch.after < write.time <= batch.through { batch.updates.has(write) }
  }
}

pub spec fn covers_its_updates(batch: Batch) -> Bool {
  every update in batch.updates { update.time <= batch.through }
}

// A shard's own writes, which it sends again and again until every other region has them.
pub type Outbox {
  pub readonly written: ProofOnly<List<Version>> = proof_only([]),
  pub readonly latest: Time = 0,  // the time of the last write
  pub readonly pending: List<Update> = [],
  pub readonly acknowledged: Map<Region, Time>,
  // Where the sweep of each region's backlog has got to. It says nothing of what has arrived.
  swept_back_to: Map<Region, Time> = Map(),
  // Each region's oldest batch, once it's full, so that an outage doesn't build it over and over.
  full_oldest: Map<Region, Batch> = Map(),
}
  claim every _, batch in @full_oldest {
    is_complete(batch, @written)
      and batch.after < batch.through <= @latest
      and covers_its_updates(batch)
  }
  claim every write in @written { write.time <= @latest }
  claim every write in @written {
    every other in @written { write.time != other.time or write == other }
  }
  claim every _, time in @acknowledged { time >= 0 }
  claim every write in @pending { @written.has(write) }
  claim every i in 0..@pending.size {
    every j in 0..i { @pending[j].time < @pending[i].time }
  }
  // A write is forgotten only when every other region has acknowledged it.
  claim every write in @written {
    @pending.has(write) or every _, time in @acknowledged { write.time <= time }
  }

pub fn Outbox.new(other_regions: [Region]) -> Outbox {
  Outbox { acknowledged: Map.of(other_regions, region => (region, 0)) }
}

pub fn Outbox.add(edit self, write: Version) {
  proved require write.time > @latest
  claim @written == old @written + [write] and @latest == write.time

  if not @acknowledged.is_empty() { @pending.push(Frozen.of(write)) }
  @latest = write.time
  @written = proof_only(@written + [write])
}

// What to send the region now, given that the shard's next write will be after `clock`. The first
// batch starts at what it has acknowledged. It may have far more than that, so a backlog doesn't
// wait for acknowledgments. The newest writes are always sent, which keeps the region up to date
// however long the backlog is. A sweep goes through the rest, a step for each call, to fill gaps.
pub fn Outbox.batches_for(edit self, region: Region, clock: Time) -> List<Batch> {
  proved require @latest <= clock
  claim every batch in result { is_complete(batch, @written) and batch.through <= clock }
  claim every batch in result { covers_its_updates(batch) }

  oldest = @oldest_batch(region, clock)
  if oldest.through == clock { return [oldest] }

  acknowledged = @acknowledged[region]
  newest = @last_batch(acknowledged, clock)
  if newest.after <= oldest.through { return [oldest, newest] }

  // The sweep goes backward, so that new writes can't keep it from finishing and starting again.
  reached = @swept_back_to.get(region) else 0
  is_sweeping = oldest.through < reached <= newest.after
  middle = @last_batch(acknowledged, if is_sweeping { reached } else { newest.after })
  @swept_back_to[region] = middle.after
  [oldest, middle, newest]
}

pub fn Outbox.acknowledge(edit self, region: Region, through: Time) {
  claim @written == old @written and @latest == old @latest

  @acknowledged[region] = max(@acknowledged[region], through)
  everywhere = @pending.partition_point(write => @acknowledged.all((_, time) => write.time <= time))

  // Removing them moves the rest, so it waits until they're half of the list. No batch has them.
  if everywhere * 2 >= @pending.size { @pending.remove_range(0, everywhere) }
}

// As much as fits from the start of what the region hasn't acknowledged.
fn Outbox.oldest_batch(edit self, region: Region, clock: Time) -> Batch {
  proved require @latest <= clock
  claim is_complete(result, @written) and result.through <= clock and covers_its_updates(result)
  claim result.through >= min(@acknowledged[region], clock)

  after = @acknowledged[region]
  if @full_oldest.get(region) is some(same) and same.after == after { return same }

  end = @count_through(after) + max_batch_size
  if end >= @pending.size { return @batch(after, clock) }

  full = @batch(after, @pending[end - 1].time)
  @full_oldest[region] = full
  full
}

// As much as fits from the end of that period.
fn Outbox.last_batch(self, after: Time, through: Time) -> Batch {
  proved require any _, time in @acknowledged { time <= after }
  claim result.after <= max(after, through) and result.through == through
  claim is_complete(result, @written) and covers_its_updates(result)

  start = @count_through(through) - max_batch_size
  @batch(if start > 0 { max(@pending[start - 1].time, after) } else { after }, through)
}

fn Outbox.batch(self, after: Time, through: Time) -> Batch {
  proved require any _, time in @acknowledged { time <= after }
  claim result.after == after and result.through == through and is_complete(result, @written)
  claim covers_its_updates(result)

  updates = copy @pending[@count_through(after)..@count_through(through)]
  Batch { after, through, updates: Frozen.of(updates) }
}

// How many of the pending writes were made by this time.
fn Outbox.count_through(self, time: Time) -> Size {
  claim result <= @pending.size
  claim every i in 0..@pending.size { (@pending[i].time <= time) == (i < result) }

  @pending.partition_point(write => write.time <= time)
}

// How far a shard has heard from each region. It has every write up to that time, with no gaps.
pub type Inbox {
  pub readonly heard: List<Time>,
  // Each region's batches that are beyond a gap. Otherwise one lost batch would waste all the rest.
  early: List<Heap<Batch>>,
}
  claim @early.size == @heard.size

// Whether the batch from that region is waiting for a gap to be filled.
pub spec fn Inbox.has_early(self, from: Region, batch: Batch) -> Bool {
  @early.get(from) is some(batches) and batches.items().has(batch)
}

pub fn Inbox.new(regions: Size) -> Inbox {
  claim every from: Region, batch: Batch { not result.has_early(from, batch) }

  Inbox { heard: List.filled(regions, 0), early: List.filled(regions, Heap<Batch>()) }
}

// Returns the updates that are new and have no gap before them, oldest first.
pub fn Inbox.accept(edit self, from: Region, batch: Batch) -> List<Update> {
  claim every region: Region, waiting: Batch {
    if @has_early(region, waiting) {
      (old self).has_early(region, waiting) or (region == from and waiting == batch)
    }
  }

  claim every region, time in old @heard {
    if region == from { @heard[region] >= time } else { @heard[region] == time }
  }

  claim joins((old @early)[from].items() + [batch], (old @heard)[from], @heard[from], result)

  edit heard = @heard[from]
  edit early = @early[from]
  spec batches = early.items() + [batch]
  early.push(batch, starts_sooner)

  var updates = List<Update>()
  while early.peek() is some(next) and next.after <= heard {
    invariant every waiting in early.items() { batches.has(waiting) }

    // Each batch that's taken starts within what has been heard, so it leaves no gap.
    invariant heard >= (old @heard)[from] and joins(batches, (old @heard)[from], heard, updates)

    if next.through > heard {
      fresh = next.updates.filter(update => update.time > heard)
      prove every write: Version {
        if next.updates.has(write) and write.time > heard { fresh.has(write) }
      }

      spec earlier = updates
      updates += fresh
      prove every write: Version {
        if earlier.has(write) or fresh.has(write) { updates.has(write) }
      }

      heard = next.through
    }

    early.pop(starts_sooner)
  }

  updates
}

// Whether the batches span that period with no gap, and `updates` is what they have to add to it.
spec fn joins(batches: [Batch], after: Time, through: Time, updates: [Update]) -> Bool {
  (through == after or any batch in batches { batch.through == through })
    and every update in updates {
      update.time > after and any batch in batches { batch.updates.has(update) }
    }
    and every write: Version {
      if after < write.time <= through and every batch in batches { vouches_for(batch, write) } {
        updates.has(write)
      }
    }
}

spec fn vouches_for(batch: Batch, write: Version) -> Bool {
  if batch.after < write.time <= batch.through { batch.updates.has(write) }
}

fn starts_sooner(a: Batch, b: Batch) -> Bool { a.after < b.after }
