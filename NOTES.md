# Notes

## Open questions about the spec
- **What does a write depend on?** Taken to be all that its client had read or written before it,
  and all that those writes depended on. A client stays in one region.
- **What does it mean to "reflect" a write?** The read returns that write, or one that replaced it.
  Of two writes to a record, the later timestamp wins, and then the later region.
- **What survives a crash?** Taken to be a shard's versions, unsent writes, clock, line and how far
  it has heard, each saved before any message that relies on it is sent. Disks never fail, and a
  crashed shard comes back.
- **Is a read still open when the shard that runs it crashes?** Taken as no. It returns nothing,
  and its client asks again and gets a newer snapshot.
- **Is a write exactly on the line revealed?** Yes. The line is the last time that's known to be
  complete, so "below" includes it.

## Rules that must always hold
1. A read never shows an effect without its cause: if it includes a write, it reflects every write
   that one depended on, among the records requested.
2. The stable line never moves backward, even across a crash.
3. The stable line never passes an update that some shard of the region hasn't received, and no
   remote write is shown above the line.
4. An old version is kept while any open read still needs it.
5. A client always sees its own writes, and never sees a record go back in time.
6. No accepted write is lost or applied twice. Once the faults stop, every region shows the same
   records, even if nobody writes again.
