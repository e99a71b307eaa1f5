import random
import ./versions { written }

fn outbox_with(times: [Time]) -> Outbox {
  require every i in 1..times.size { times[i - 1] < times[i] }

  var outbox = Outbox.new([1, 2])
  for time in times { outbox.add(written(time: time)) }
  outbox
}

fn only_batch(take outbox: Outbox, region: Region, clock: Time) -> Batch {
  require outbox.latest <= clock

  [batch] = outbox.batches_for(region, clock) else panic("there's a backlog")
  batch
}

pub fn batch_of(after: Time, through: Time, writes: [Version]) -> Batch {
  Batch { after, through, updates: Frozen.of(writes.map(write => Frozen.of(write))) }
}

fn times_of(updates: [Update]) -> List<Time> { updates.map(update => update.time) }

test "an idle shard's heartbeat moves the receiver up to its clock" {
  var inbox = Inbox.new(3)
  heartbeat = only_batch(outbox_with([]), 1, 40)
  expect heartbeat == batch_of(0, 40, [])
  expect inbox.accept(0, heartbeat).is_empty()
  expect inbox.heard == [40, 0, 0]
}

test "a write is resent to each region until that region acknowledges it" {
  var outbox = outbox_with([10, 20])
  outbox.acknowledge(1, 15)
  outbox.acknowledge(1, 5)  // An older acknowledgment arrives late.
  expect times_of(only_batch(outbox, 1, 40).updates) == [20]
  expect times_of(only_batch(outbox, 2, 40).updates) == [10, 20]

  outbox.acknowledge(2, 20)
  expect times_of(outbox.pending) == [20]
}

test "repeated and reordered batches deliver each write once" {
  early = only_batch(outbox_with([10]), 1, 15)
  late = only_batch(outbox_with([10, 20]), 1, 25)
  var inbox = Inbox.new(3)
  expect times_of(inbox.accept(0, early)) == [10]
  expect times_of(inbox.accept(0, late)) == [20]
  expect inbox.accept(0, late).is_empty() and inbox.accept(0, early).is_empty()
  expect inbox.heard[0] == 25
}

test "a batch that would leave a gap waits until its own region fills that gap" {
  var inbox = Inbox.new(3)
  expect inbox.accept(0, batch_of(31, 50, [written(time: 40)])).is_empty()
  expect inbox.accept(0, batch_of(10, 30, [written(time: 20)])).is_empty()
  expect inbox.accept(2, batch_of(0, 35, [])).is_empty()
  expect inbox.heard[0] == 0

  expect times_of(inbox.accept(0, batch_of(0, 10, [written(time: 5)]))) == [5, 20]
  expect inbox.heard == [30, 0, 35]
}

test "a backlog goes in several batches, and each vouches only for what it holds" {
  var outbox = outbox_with(List.filled_by(max_batch_size + 1, i => i + 1))
  first = outbox.batches_for(1, 9000)[0]
  expect first.updates.size == max_batch_size and first.through == max_batch_size

  outbox.acknowledge(1, first.through)
  second = only_batch(outbox, 1, 9000)
  expect times_of(second.updates) == [max_batch_size + 1] and second.through == 9000
}

test "with no acknowledgments, the oldest and newest are always sent, and the rest by turns" {
  size = max_batch_size
  var outbox = outbox_with(List.filled_by(3 * size + 1, i => i + 1))
  oldest = (0, size)
  newest = (2 * size + 1, 9000)
  for middle in [(size + 1, 2 * size + 1), (1, size + 1), (size + 1, 2 * size + 1)] {
    for region in [1, 2] {
      batches = outbox.batches_for(region, 9000)
      expect batches.map(batch => (batch.after, batch.through)) == [oldest, middle, newest]
    }
  }
}

test "with no other region to send them to, writes don't pile up" {
  var outbox = Outbox.new([])
  outbox.add(written(time: 10))
  expect outbox.pending.is_empty()
}

// The limit on load that NOTES.md gives, in writes for each heartbeat.
table Limit  | loss: Int | writes: Int {
  no_loss    | 0         | 500
  usual_loss | 10        | 50
  heavy_loss | 50        | 15
}

type InFlight = batch(Batch) | acknowledgment(Time)

// One shard's link to region 1. It loses, delays and reorders, and counts time in heartbeats.
type Link {
  rng: random.Rng,
  load: Int,
  loss: Int,
  max_delay: Int,
  outbox: Outbox = Outbox.new([1]),
  inbox: Inbox = Inbox.new(2),
  due: Map<Int, List<InFlight>> = Map(),
  now: Int = 0,
  received: Int = 0,
}

fn Link.send(edit self, message: InFlight) {
  if @rng.below(100) < @loss { return }
  @due.get_or_insert(@now + @rng.between(1, @max_delay), []).push(message)
}

// The writes are stamped 1, 2, 3 and so on, and must come out of the inbox just that way.
fn Link.beat(edit self, carries_batches: Bool, carries_acknowledgments: Bool) {
  @now += 1
  for _ in 0..@load { @outbox.add(written(time: @outbox.latest + 1)) }
  for batch in @outbox.batches_for(1, @outbox.latest) {
    expect batch.updates.size <= 500
    if carries_batches { @send(:batch(batch)) }
  }

  for message in @due.swap_remove(@now) else [] {
    match message {
      :acknowledgment(through) => @outbox.acknowledge(1, through)
      :batch(batch) => {
        for update in @inbox.accept(0, batch) {
          @received += 1
          expect update.time == @received
        }

        expect @inbox.heard[0] == @received
        if carries_acknowledgments { @send(:acknowledgment(@received)) }
      }
    }
  }
}

type Delay = Int where 1 <= it <= 100
type Backlog = Int where 0 <= it <= 30  // in full batches

test "within the limit on load, a receiver catches up and keeps up, acknowledged or not" (
  seed: Int,
  limit: Limit,
  is_at_limit: Bool,
  max_delay: Delay,
  backlog: Backlog,
  is_acknowledged: Bool,
) {
  set_time_limit(120s)
  var rng = random.new(seed)
  load = if is_at_limit { limit.writes } else { rng.between(limit.writes / 2, limit.writes) }
  var link = Link { rng, load, loss: limit.loss, max_delay }
  beats_per_batch = max_batch_size.ceil_div(load)
  for is_up in [true, false] {
    for _ in 0..backlog * beats_per_batch / 2 { link.beat(is_up, is_acknowledged) }
  }

  // It gets three times as long to catch up as the backlog took to write.
  for _ in 0..3 * (backlog + 1) * beats_per_batch + max_delay { link.beat(true, is_acknowledged) }
  for _ in 0..200 {
    link.beat(true, is_acknowledged)
    expect link.outbox.latest - link.received <= load * (max_delay + beats_per_batch)
  }
}

// Work that grows with the square of this is far beyond a test's limit on steps, on any machine.
const long_backlog = 1_000_000

test "an acknowledgment costs little, however long the backlog for another region" {
  var outbox = Outbox.new([1, 2])
  for time in 1..=long_backlog {
    outbox.add(written(time: time))
    outbox.acknowledge(1, time)
  }

  expect outbox.pending.size == long_backlog
}

test "an acknowledgment costs little while a long backlog drains" {
  var outbox = outbox_with(List.filled_by(long_backlog, i => i + 1))
  for time in 1..=long_backlog {
    for region in [1, 2] { outbox.acknowledge(region, time) }
  }

  expect outbox.pending.is_empty()
}
