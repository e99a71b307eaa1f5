# Notes

## Rules that must always hold
1. A read never shows an effect without its cause: if it includes a write, it reflects every write
   that one depended on, among the records requested.
2. The stable line never moves backward, even across a crash.
3. The stable line never passes an update that some shard of the region hasn't received, and no
   remote write is shown above the line.
4. An old version is kept while any open read still needs it.
5. A client always sees its own writes, and never sees a record go back in time, wherever it moves.
6. No accepted write is lost or applied twice. Once the faults stop, every region shows the same
   records, even if nobody writes again.
7. While a line is stuck because one region isn't reaching its running holder, and the others are,
   its row names that region, whatever is lost, repeated or reordered.
8. The summary never counts more messages lost than there were messages.
9. A run's time grows in step with the length of an outage, and with the size of a read, and not
   with the square of either.
10. Every step of a script runs exactly once, in its client's order, and never before its time. Each
    read and write is served by the region that its line names.
11. A held read fetches no record before its `until`, and answers from its first snapshot, however
    long it's held, unless the shard that runs it crashes. It shows no write that a shard accepted
    after getting a report which the read's shard sent since taking the snapshot.
12. A cause that a row names is one that the write really depended on, and that really hadn't
    arrived.
13. With nothing down or lost in a region, its clients see each other's writes within a few
    heartbeats, whoever holds a read open.
14. Within the limit on load, a region that hears from all the others catches up and keeps up,
    however long an outage has lasted. The limit is on one shard's writes in each heartbeat: 500
    with no loss, 50 at the default loss (5,000 a second at the default heartbeat), and 15 at 50%
    loss, whatever the delay. Above it, a line can fall behind.

## Other rules

### Reads and writes
- Record k is on shard k modulo the number of shards.
- A write depends on all that its client had read or written before it, and all that those writes
  depended on, in whichever regions the client has been.
- A read *reflects* a write if it returns that write, or one that replaced it. Of two writes to a
  record, the later timestamp wins, and then the later region.
- A write exactly on the line is revealed. The line is the last time that's known to be complete, so
  "below" includes it.
- A withheld write's cause is a write to one of the records that were read. It *hasn't arrived* if
  the region stores neither it nor a newer write to that record. Of several withheld writes, a drawn
  client's row names the one whose record was fetched first.
- An old version is dropped at its shard's first heartbeat at which a newer one hides it from every
  read that's open or still to come, as far as the shard has heard.

### Faults and catching up
- Loss and repeats apply to every message, within a region too. A repeat can be lost like any other.
- A shard's versions, unsent writes, early batches, clock, line and how far it has heard survive a
  crash. A crashed shard always comes back, with a new clock error.
- A client whose operation needs a crashed shard waits, and asks again every 20 ms. A read is no
  longer open once the shard that runs it crashes, so asking again gets it a newer snapshot.
- One crashed shard stops the line in every region. A cut link stops only the receiver's, however
  long it lasts. But a cut that parts a region from the fastest clock may hold back other regions'
  lines for up to twice `--skew`, and their rows then wait on the region that's cut off.
- For each heartbeat, a shard sends each region at most three batches of up to 500 writes: the
  oldest that aren't acknowledged, the newest, and those between them by turns. The writes of an
  *early* batch, which comes after a gap, count as stored and as having arrived only once the gap is
  filled. So catching up takes a few turns through all that's unacknowledged, more as the loss
  grows, and the line may move little until the end. If the link back has long been cut, even a
  short outage takes that long. A write goes with the newest until 500 more have followed it, and
  the limit on load is where the chance of losing all those copies is about 1 in 10^10. A heartbeat
  costs more until a backlog needs all three batches, some 80 s into an outage at the default size.

### Lines and their rows
- Shards follow the fastest clock that they hear of, so a line can read later than the simulated
  time. If a restart sets that clock back, they're ahead of all their own clocks for up to twice
  `--skew`. Writes are still revealed, but the lines move by microseconds. That's too little to
  print, though it doesn't count as standing still.
- With one region, the line follows the slowest shard's clock.
- The line printed for a region is the furthest that any of its shards has reached. One that has
  never moved has stood still since 0s. The holder is the shard that has reported least, as the
  best-informed running shard knows it.
- `waiting on X` goes by the holder's latest report that any running shard has, the holder included,
  so a late or repeated report never brings back an older answer. Having heard nothing from a region
  counts as having heard least.
- `which has reported no progress` is for a running holder whose report hasn't reached the
  best-informed shard since that shard last started. But if the holder's latest report says that it
  has heard nothing from a region, the row names that region.

### Options
- After `--duration`, drawn clients start nothing new and nothing more is lost. The run goes on
  until the regions agree, and fails if that takes far longer than the backlog needs, counted from a
  script's last step if that's later. An outage must end within `--duration`.
- `--reads sample` prints, after each status, each region's first read that withholds a write, and
  its first that doesn't.
- A length of time is at most 365 days, and there are fewer than 2^32 shards and clients, so that no
  number overflows.

### Scripts
- A script's times, `until` included, are simulated time, whatever the shards' clocks say.
- A tab counts as a space, a line may be indented or end in CR LF, and a byte-order mark is skipped.
  A comment takes a whole line. Case matters in all but a region, and `k07` is `k7`.
- `kept` waits for no client. It doesn't list a write whose step starts at the same time.
- A held read has *begun* once its request has reached its shard. So one that only waited for a
  shard that was down didn't begin again. One whose answer was lost, and whose shard then crashed,
  did.
- A held read whose step starts after its `until` fetches at once, and still keeps its first
  snapshot. A read with no `until` gets a newer one if its answer is lost.
- A move doesn't wait longer because its client has read lately, and a write that was made in the
  new region needs only the line that its writer had seen. But a line that's stuck short of what the
  client needs holds it up whichever region that line is waiting on, even a third, and even if the
  client's writes have all arrived. With the whole new region down, even a client that has seen
  nothing waits.
- After a move, a client's read may give an earlier line than its last one did, since each region
  has its own.
