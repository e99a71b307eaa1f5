# Notes

## Rules that must always hold
1. A read never shows an effect without its cause: if it includes a write, it reflects every write
   that one depended on, among the records requested.
2. The stable line never moves backward, even across a crash.
3. The stable line never passes an update that some shard of the region hasn't received, and no
   remote write is shown above the line.
4. An old version is kept while any open read still needs it.
5. A client always sees its own writes, and never sees a record go back in time, wherever it moves.
6. No accepted write is lost or applied twice. Once the faults stop, every region shows the same
   records, even if nobody writes again.
7. While a line is stuck because one region isn't reaching its running holder, and the others are,
   its row names that region, whatever is lost, repeated or reordered.
8. The summary never counts more messages lost than there were messages.
9. A run's time grows in step with the length of an outage, and with the size of a read, and not
   with the square of either.
10. Every step of a script runs exactly once, in its client's order, and never before its time.
11. A held read answers from its first snapshot, however long it's held, unless the shard that runs
    it crashes. It fetches no record before its `until`.
12. A cause that a row names is one that the write really depended on, and that really hadn't
    arrived.
13. Every read and write of a script is served by the region that its line names.
14. A held read shows no write that a shard accepted after getting a report which the read's shard
    sent since taking the snapshot.
15. With nothing down or lost in a region, its clients see each other's writes within a few
    heartbeats, whoever holds a read open.
16. Within the limit on load below, a region that hears from all the others catches up and keeps up,
    however long an outage has lasted.

## Other rules
- A write depends on all that its client had read or written before it, and all that those writes
  depended on, in whichever regions the client has been.
- A read *reflects* a write if it returns that write, or one that replaced it. Of two writes to a
  record, the later timestamp wins, and then the later region.
- A shard's versions, unsent writes, clock, line and how far it has heard survive a crash, each
  saved before any message that relies on it is sent. Disks never fail, and a crashed shard comes
  back.
- A read is no longer open once the shard that runs it crashes. It returns nothing, and its client
  asks again and gets a newer snapshot.
- A write exactly on the line is revealed. The line is the last time that's known to be complete, so
  "below" includes it.
- One crashed shard stops the line in every region. A cut link stops only the receiver's, however
  long it lasts. But a cut that parts a region from the fastest clock may hold back other regions'
  lines for up to twice `--skew`, and their rows then wait on the region that's cut off.
- A batch holds up to 500 writes, and a shard sends each region at most three for each heartbeat:
  the oldest writes that aren't acknowledged, the newest, and those between them by turns.
- The limit on load is on one shard's writes in each heartbeat. It's 500 with no loss, 50 at the
  default loss (5,000 a second at the default heartbeat), and 15 at 50% loss, whatever the delay. A
  write is resent with the newest until 500 more have followed it, and the limit is where the chance
  of losing all those copies is about 1 in 10^10. Above it, a line can fall behind.
- Catching up takes a few turns through all that's unacknowledged, at 500 writes a heartbeat, and
  more turns as the loss grows. The line may move little until the end. If the link back has long
  been cut, all the writes since then are unacknowledged, so even a short outage takes that long.
- A batch that comes after a gap is set aside, and survives a crash. Its writes count as stored, and
  as having arrived, only once the gap is filled.
- A heartbeat costs more as a backlog grows, until it needs all three batches. At the default size,
  that's the first 80 s or so of an outage.
- An old version is dropped at its shard's first heartbeat at which a newer one hides it from every
  read that's open or still to come, as far as the shard has heard.
- A client whose operation needs a crashed shard waits, and asks again every 20 ms.
- Shards follow the fastest clock that they hear of, so a line can read later than the simulated
  time. "Behind" is measured from the latest clock in any region, but is at least the simulated time
  since the region's line last moved, by however little. One that has never moved counts from 0s.
- If a restart sets the fastest clock back, the shards are ahead of all their own clocks, for up to
  twice `--skew`. Meanwhile the lines move by microseconds, too little to print, and writes are
  revealed as usual.
- The line printed for a region is the furthest that any of its shards has reached. The holder is
  the shard that has reported least, as the best-informed running shard knows it.
- `waiting on X` names the region that the holder has heard least from, and the last in the regions'
  order if several tie. Having heard nothing counts as least. It goes by the holder's latest report
  that any running shard has, the holder included, so a late or repeated report never brings back an
  older answer.
- `which has reported no progress` is for a running holder whose report hasn't reached the
  best-informed shard since that shard last started. But if the holder's latest report says that it
  has heard nothing from a region, the row names that region.
- With one region, the line follows the slowest shard's clock.
- Record k is on shard k modulo the number of shards.
- Loss and repeats apply to every message, within a region too. The summary counts each repeat as
  one more message, and a lost repeat as a lost message.
- A restart gives a shard a new clock error.
- After `--duration`, drawn clients start nothing new and nothing more is lost. A script's waiting
  steps still run, after the `calm` row. The run goes on until the regions agree, and fails if that
  takes far longer than the backlog needs, counted from the last step if that's later. An outage
  must end within `--duration`.
- `--reads sample` prints, after each status, each region's first read that withholds a write, and
  its first that doesn't.
- A length of time is at most 365 days, and there are fewer than 2^32 shards and clients, so that no
  number overflows. A run's size has no other limit, and memory runs out well before that many.
- A script's times, `until` included, are simulated time, whatever the shards' clocks say.
- In a script, a tab counts as a space, a line may be indented or end in CR LF, and a byte-order
  mark is skipped. A comment takes a whole line. Case matters in all but a region, and `k07` is
  `k7`.
- A held read has *begun* once its request has reached its shard. So one that only waited for a
  shard that was down didn't begin again. One whose answer was lost, and whose shard then crashed,
  did.
- A held read whose step starts after its `until` fetches at once, and still keeps its first
  snapshot. A read with no `until` gets a newer one if its answer is lost.
- `kept` waits for no client. It doesn't list a write whose step starts at the same time.
- A withheld write's cause is a write to one of the records that were read. It *hasn't arrived* if
  the region stores neither it nor a newer write to that record.
- A move finishes once a running shard of the new region has a line that shows every write that the
  client has made or read. Any one shard will do, and the region that it leaves isn't asked. With
  the whole new region down, even a client that has seen nothing waits.
- Only the writes that a client has seen hold up its move, and not how lately it read. One that was
  made in the new region needs only the line that its writer had seen.
- A move waits for those writes through a whole outage, if need be. A line that's stuck holds it up
  whichever region it's waiting on, even a third, and even if the client's writes have all arrived.
- After a move, a client's read may give an earlier line than its last one did, since each region
  has its own.
