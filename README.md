# stableline

Stableline simulates a store that's spread over several regions, each of which splits its records
across shards. It's for people who design or study such stores, and want to see what readers get
when messages are lost, clocks are skewed and shards crash.

Each region accepts writes at once, but reveals other regions' writes only up to a *stable line*, so
a read across shards never shows an effect without its cause. The command prints the reads, and the
shard that holds each region's line back.

## Running it

The first command builds the program as tmp/main. The second simulates three regions with losses,
skewed clocks, a crash and a cut link. Its clients are *drawn*, which means that they read and write
at random, though the same options and seed always give the same run. The third lists the options.

    stet build
    tmp/main
    tmp/main --help

You can also choose the faults. These two runs crash a shard, and cut a link:

    tmp/main --crash B1@1s..2s --skew 2s --loss 30 --reads all
    tmp/main --regions 2 --shards 2 --clients 8 --keys 4 --read-size 2 \
      --duration 1s --cut A:B1@100ms..900ms

The second prints these lines, among others:

      0.100s  fault  B1 stops hearing from A
      0.500s  line   A at 0.420s, 0.156s behind, held by A0, waiting on B
      0.500s  line   B at 0.104s, 0.473s behind, held by B1, waiting on A
      0.501s  read   B at 0.104s by u15: k0=u8#12 k2=u13#12
      0.882s  read   B at 0.104s by u8: k0=u15#24 k3=u10#22  (withholds k0=u2#19, whose cause hasn't arrived)
      0.900s  repair B1 hears from A again
      1.200s  done   every region shows the same records, and has dropped its old versions

B1 is shard 1 of region B. `k0=u8#12` says that record 0 holds what client u8 wrote in its 12th
operation, and `-` that the read saw no write. "At" gives the stable line. "Behind" is how far that
is from the latest clock in any region, or how long it has stood still if that's more. A read
*withholds* a write if answering with each shard's newest version would have shown it without its
cause. The summary at the end counts each repeat as one more message.

A client sees its own write at once. The region's other clients see it within a heartbeat or so,
once the shards' clocks and lines have caught up with each other, whoever holds a read open.

## Running your own scenario

`--script FILE` runs the file's steps in place of the drawn clients, with no random outages unless
`--outages` asks. With this in album.txt:

    # Ann makes her album private, and then adds a photo.
    100ms ann@A write k0=private
    100ms ann@A write k1=photo
    1s bob@B read k0 k1
    1s kept k0

    # Bea's read stays open while the album changes again.
    3s bea@B read k1 k0 until 5s
    3.5s ann@A write k0=public
    4.5s kept k0
    6s kept k0

`tmp/main --script album.txt --brief --cut A:B0@0s..2s --duration 6s` prints:

      0.100s  write  A by ann: k0=private
      0.100s  write  A by ann: k1=photo
      1.000s  read   B by bob: k0=- k1=-  (withholds k1=photo, whose cause k0=private hasn't arrived)
      1.000s  kept   k0: A=private B=- C=private
      3.000s  read   B by bea: k0=private k1=photo
      3.500s  write  A by ann: k0=public
      4.500s  kept   k0: A=public B=private,public C=public
      6.000s  kept   k0: A=public B=public C=public

Each line is one step, but blank lines and those beginning with `#` are skipped. Times and regions
are written as in the options. Names and values are ASCII letters and digits, and values may repeat.
A record is `k` and up to nine digits.

- A step starts at its time, or when its client's previous step finishes, if that's later. It runs
  even if that takes it past `--duration`.
- A read is run by the shard of the first record that it lists.
- `until` holds a read open. It takes its snapshot as usual, but fetches no record before that time.
  It shows no later write, within the limit given below. If the shard that runs it crashes, it
  begins again once that shard is back, and its row ends with `(began again)`.
- `kept` lists the record's versions that each region stores, oldest first, revealed or not, even on
  a shard that's down.
- `2s ann@A move B` sends Ann to region B, and prints `move   A to B by ann`. Her later steps are
  written `ann@B`, and B serves them. She can move at any step, and as often as she likes.
- A client that moves is the same client, so it still sees all that it has written or read. Its move
  finishes once the new region can show those writes, and asks nothing of the old one, which may be
  down or cut off. But if an outage has stopped the new region's line short of one of them, the move
  waits until the outage is over.
- What a read withholds is judged when it finishes. Given a choice, its row names the withheld write
  with the lowest record number, then its missing cause with the lowest, and then the newest.

`--brief` prints only the steps' rows, in the file's order and with the file's times, so that runs
can be compared. Without it, each row comes among the others when its step finishes, a read gives
its line, and the summary counts the reads and writes. A move is neither.

A script can't be used with `--clients`, `--keys`, `--read-size` or `--reads`. It's refused at its
first wrong line, with that line's number. Steps must be in order of time, every time must be within
`--duration`, and `until` must be later than its step's. A read lists at least one record, and none
twice. A step names the region that the earlier lines left its client in, and a move names one other
region to go to.

## Exit codes

The command exits with 0, with 1 if the run broke a rule, or with 2 for a wrong option or script. If
it can't write its output, it exits with 101, or with 141 for a closed pipe. If it runs out of
memory, it exits with 102, unless the operating system kills it first.

## Limits

- A run's size has no limit but memory. The audit remembers every write, with a count for each
  client, so memory grows with both. Two simulated hours at the default size take about 35 s and
  220 MB. Each client has such counts too, so a script with 5,000 clients needs 200 MB or more, and
  one with 20,000 needs 3 GB.
- A run's time grows with the square of its clients. `--clients` 100, 200 and 400 took 0.3, 1.1 and
  4.7 s.
- With a slow heartbeat, loss stalls reads. `--heartbeat 1s --duration 60s --outages 0` finishes 955
  reads, against 8,145 with `--loss 0`.
- A line can fall behind a shard that takes too many writes. NOTES.md gives that limit on load.
- While one of a region's shards is down, a write has no set time in which to reach the region's
  other clients. It can take the whole outage, even for a record on a running shard.
- A held read can show a write that came just after its snapshot. Writes wait for no other shard,
  and a shard only learns of the snapshot's time from the next report that it gets from the read's
  shard. So a write that it accepts just after the snapshot, or just after it restarts, may still
  show. That lasts for about a heartbeat, or longer if reports are lost.
- CR alone doesn't end a script's line. A script with such line endings that begins with a comment
  runs no step, and exits with 0.

## How it works

- A shard stamps each write with a hybrid clock, above all that its client has seen, and resends it
  to the matching shard of each other region until it's acknowledged. Each batch says how far it's
  complete, so an empty one is a heartbeat. The newest writes go with every heartbeat, and the rest
  of a backlog by turns, without waiting for acknowledgments. So a link that works in one direction
  keeps its receiver's line moving. A batch that comes after a gap is kept until the gap is filled.
- The shards of a region report how far they've heard from the other regions. The minimum is the
  line. Each report comes with its sender's clock, which the others catch up with.
- A read takes one snapshot, of the line and the local clock, and asks each shard for its records at
  that snapshot. It never waits for another region.
- The reports also cover each shard's open reads. A version is dropped only when a newer one hides
  it from all of those, and from all later reads.
- A held read stays open until its client releases it. Its shard then keeps the reply, so that a
  request that's sent again gets the same one.
- A client keeps track of the earliest snapshot that would show its writes and reads in each region.
  To move, it asks every shard of the new region, until one has a line that has got that far.
- Versions and unsent writes pile up during an outage, so no heartbeat, read or acknowledgment goes
  through them all. An outage that's twice as long takes about twice the time to simulate.

Start with src/shard.stet and src/client.stet, which hold the nodes' rules and do no I/O.
src/cluster.stet joins them. It and src/guarantees.stet state the main rules, and src/invariants/
proves them. src/audit/ has the run-time checks, and src/simulator/ has the network, scripts and the
output. Each module's tests are beside it, and src/end_to_end/ has the whole command's, by subject.
The scripts in test/ and slow/ run the built program. NOTES.md lists the rules and the choices made.

## What's proved

These hold for the cluster that the command runs, with any number of regions, shards and clients,
any moves, any clock readings, any crashes, and any messages lost, repeated or delayed. They take it
that a shard saves each step whole before it sends anything, that its disk survives a crash, and
that no message is altered. They don't rule out a panic, which would end the run.

- A read that includes a write reflects every write that one depended on, among the records
  requested. It has a record for every key, and shows only writes that were really made.
- A read reflects all that its client has written or read before, in any region.
- A client takes an answer only from the region that it's in, or is moving to.
- No shard's line moves backward, or passes a write that its region hasn't stored.
- A read shows no write from another region above its line, and some shard of its own region has
  reached that line.
- While a read is open, the shard that holds each of its keys can answer as if it had never dropped
  a version.
- Once a shard gets a report, no read that was open at its sender shows a write that the shard
  accepts afterward. And the shard's new snapshots show the writes that the sender had accepted,
  once it has the line that their writers had seen.
- A shard applies a write once, however often it's requested.
- No accepted write is lost, and a client is told that a write was made only if it was accepted.
  Each region has stored the write, or the shard that accepted it still has it queued for that
  region. A stored write is dropped only for a newer one to the same record.
- Once the shards that hold a record in two regions have lines past every write to it, they show
  the same version, which is the newest.

These rules allow a stale answer. They tell what a write may depend on from its timestamps, and the
three proofs that end src/versions.stet check that definition. A cause of a cause is a cause too, a
write is newer than its causes, and a snapshot that shows a write also shows its causes.

Four more rules are proved only in part. The last section says which parts are only tested.

- **A held read keeps its snapshot.** It's proved that the shard which runs it gives it the newest
  snapshot, and keeps to that one until it crashes or the client goes on to another operation. It
  neither fetches nor answers while the read is on hold. That the answer which the client gets is
  from that snapshot is checked on each run.
- **A move waits only for the writes that its client has seen.** The client asks its new region for
  a line. It's proved that a shard there answers if its own line has got that far, and not
  otherwise, and that asking never pushes the shard's line forward.
- **`waiting on X` names the region that the holder has heard least from.** It's proved that a shard
  works out that region rightly, taking the last in a tie, and that a late report never replaces a
  newer one.
- **A run that breaks a rule doesn't pass.** It's proved that the command exits with 1 if one of the
  checks below fails, and prints its summary only once the audit has found that the regions agree.

## What's checked on each run

An audit traces dependencies and deliveries itself, and stops the run if any of these happens:

- A read misses a cause, or something that its client had seen, or shows a remote write above the
  line.
- A reply doesn't match its request, or has a write that nobody made, or that was applied twice or
  stamped before its cause.
- A client is answered by a region other than the one that it began in or last moved to.
- A line moves backward or passes an undelivered update, as of a shard's next tick, request or
  crash.
- An open read is refused its version.
- A held read is answered before its release, or from another snapshot when its shard hasn't
  crashed.
- The regions don't come to agree after the faults stop.

## What's only tested

Nothing is proved about progress. That the line advances, reads finish, queued writes are sent, old
versions do get dropped and the regions catch up is tested, under random faults and against an
adversary that picks every step. So is that a read stays open until it finishes or its shard
crashes, and that it has no records beyond one for each key. That old versions are dropped as soon
as they can be is tested against a plain list.

That reports are sent and arrive is only tested, and so is how soon a client sees another client's
write, even in the same region.

These parts of the four partly proved rules are only tested:

- A held read is released at its `until`.
- A client that moves asks for no later a line than it needs, and its move finishes.
- A row names the shard that holds its region back, and goes by the right report to say why.
- A run with `--brief`, which prints no summary, goes on to the end.

That a receiver catches up and keeps up is tested on drawn links, at NOTES.md's limits on load, with
and without acknowledgments. slow/catching_up.sh runs outages of up to an hour, and is run by hand.

That a run's work grows in step with an outage is only tested, by counting and not by the clock. The
store and the outbox are given outages so long that any more would pass a test's limit on steps.
test/growth.sh counts the built program's instructions, and test/large_reads.sh does that for a
large read. Both are skipped if valgrind isn't installed.

That the audit makes its checks, and that they catch what they should, is tested by planting faults
in a cluster and in its replies.

Scripts are only tested. Drawn ones are run under drawn faults, to check that every step runs once,
in its client's order, never before its time, and in the region that its line names. The write and
the cause that a row names are compared with a plain list of dependencies, and with how far the
cause's shard has really heard.

The simulated network, the options and the output are only tested too. That includes how far behind
a line is, that the crashes, skews, losses and repeats which a run reports really happen to its
cluster, and that the summary never has more messages lost than there were.
