# Notes

## Open questions about the spec
- **What does a write depend on?** Taken to be all that its client had read or written before it,
  and all that those writes depended on. A client stays in one region.
- **What does it mean to "reflect" a write?** The read returns that write, or one that replaced it.
  Of two writes to a record, the later timestamp wins, and then the later region.
- **What survives a crash?** Taken to be a shard's versions, unsent writes, clock, line and how far
  it has heard, each saved before any message that relies on it is sent. Disks never fail, and a
  crashed shard comes back.
- **Is a read still open when the shard that runs it crashes?** Taken as no. It returns nothing,
  and its client asks again and gets a newer snapshot.
- **Is a write exactly on the line revealed?** Yes. The line is the last time that's known to be
  complete, so "below" includes it.
- **May a cut hold back other regions' lines too?** It does if it parts a region from the fastest
  clock, for up to twice `--skew`, and their rows then wait on the region that's cut off. See A with
  `--regions 2 --shards 2 --skew 10s --cut A:B@1s..4s`. A shard could instead keep running at its
  offset from that clock, which would change the times in nearly every seeded run.
- **How soon must a local write reach the region's other clients?** Taken as no set time. While a
  shard of the region is down, it can take the whole outage, even for records on running shards: a
  read that's stuck keeps its shard's clock out of its reports, and lines that differ stay apart.
  Reports could instead carry the clock and the line, which would change seeded runs too.
- **Does a lost repeat count as a lost message?** Taken as yes, as in the recorded examples. So with
  `--loss 100 --repeats 100` the summary has more lost than sent. It could count only the messages
  of which no copy arrived.
- **Should there be a limit on a run's size?** There's none but against overflow, so a large enough
  option runs out of memory and isn't refused. A million `--outages` take about 200 MB.

## Rules that must always hold
1. A read never shows an effect without its cause: if it includes a write, it reflects every write
   that one depended on, among the records requested.
2. The stable line never moves backward, even across a crash.
3. The stable line never passes an update that some shard of the region hasn't received, and no
   remote write is shown above the line.
4. An old version is kept while any open read still needs it.
5. A client always sees its own writes, and never sees a record go back in time.
6. No accepted write is lost or applied twice. Once the faults stop, every region shows the same
   records, even if nobody writes again.
7. While a line is stuck because one region isn't reaching its running holder, and the others are,
   its row names that region, whatever is lost, repeated or reordered.

## Other rules
- A write in a client's own region is visible to that client at once. Another client there may miss
  it for a heartbeat or so, until the shards' clocks and lines have caught up with each other,
  and for longer while a shard of the region is down.
- One crashed shard stops the line in every region. A cut link stops only the receiver's, however
  long it lasts, apart from the wait for a slow clock that's described above.
- A batch holds up to 500 writes, and a shard sends each region at most two for each heartbeat: the
  oldest that isn't acknowledged, and the rest of a backlog by turns. So a line falls behind a shard
  that takes writes faster than that, and lags a little more as a cut the other way goes on.
- A client whose operation needs a crashed shard waits, and asks again every 20 ms.
- Shards follow the fastest clock that they hear of, so a line can read later than the simulated
  time. "Behind" is measured from the latest clock in any region.
- If a restart sets the fastest clock back, the shards are ahead of all their own clocks, for up to
  twice `--skew`. Meanwhile the lines move by microseconds, too little to print, and writes are
  revealed as usual.
- The line printed for a region is the furthest that any of its shards has reached. The holder is the
  shard that has reported least, as the best-informed running shard knows it.
- `waiting on X` names the region that the holder has heard least from, and the last in the regions'
  order if several tie. Having heard nothing counts as least. It goes by the holder's latest report
  that any running shard has, the holder included, so a late or repeated report never brings back an
  older answer.
- `which has reported no progress` is for a running holder whose report hasn't reached the
  best-informed shard since that shard last started. But if the holder's latest report says that it
  has heard nothing from a region, the row names that region.
- With one region, the line follows the slowest shard's clock.
- Record k is on shard k modulo the number of shards.
- Loss and repeats apply to every message, within a region too. A restart gives a shard a new clock
  error.
- After `--duration`, clients start nothing new and nothing more is lost. The run goes on until the
  regions agree, and fails if that takes far longer than the backlog needs. An outage must end within
  `--duration`.
- `--reads sample` prints, after each status, each region's first read that withholds a write, and
  its first that doesn't.
- A length of time is at most 365 days, and there are fewer than 2^32 shards and clients, so that no
  number overflows. Memory runs out well before that many.
