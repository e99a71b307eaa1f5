# Reviews

## 2027-01-07, at commit 7a8c7dd

Two bugs. Neither shows an effect without its cause, or loses a write.

### What was tried
- 4,000 random scripts of writes, reads, held reads, moves and `kept`, with 1 to 4 regions, up to
  100% loss and repeats, skews up to 365 days, and overlapping crashes and cuts. A separate checker
  followed the printed rows: each step's order, time and region, causes and own writes, the causes
  that rows name, lines that never go back, `--brief` against the full output, and the summary's
  counts. It found nothing.
- How soon a write is seen and a move finishes, with and without someone else's held read (bug 1).
- Wrong moves, odd times, names such as `move`, `kept` and `until`, 27 regions, and an empty script.
  A script that's a folder, a link, a pipe or the program's own output, and a full disk for output.
- Large reads (bug 2), 30 regions, 64 shards, 3,000 clients, 5,000 outages, a move that waits 8
  minutes, and a one-way cut of an hour.

### Bug 1: one client's held read hides other clients' writes for seconds, and delays their moves
With this in a.txt:

    1s bea@A read k0 until 8s
    2s ann@A write k0=new
    3s bob@A read k1 k0
    7s bob@A read k1 k0
    7s cy@A read k0 k1

`tmp/main --script a.txt --brief --regions 1 --shards 2 --skew 10s --loss 0 --duration 8s --seed 2`
exits with 0, and prints:

      1.000s  read   A by bea: k0=-
      2.000s  write  A by ann: k0=new
      3.000s  read   A by bob: k0=- k1=-
      7.000s  read   A by bob: k0=- k1=-
      7.000s  read   A by cy: k0=new k1=-

**The right answer** is `k0=new` in both of Bob's reads, as it is once Bea's line is removed.
README.md says that the region's other clients see a write "within a heartbeat or so", once the
shards' clocks have caught up with each other, and its only exception is a shard that's down. Here
nothing is down, cut or lost, and the shards have had 200 heartbeats in which to catch up. Yet Bob
misses a write that's 5 s old, while Cy sees it at the same moment.

Bob misses it at least once on 40 of the seeds 1 to 100, and on none without Bea's line. It happens
at the default size and skew too, though briefly. There, with `--loss 0` and Bea's read held, a read
50 ms after the write misses it on 11 of 200 seeds, and on none without the hold.

Moves are held up as well. With this in b.txt:

    1s x@A read k0 until 8s
    1s y@B read k0 until 8s
    3s ann@A write k0=new
    3s ann@A move B

`tmp/main --script b.txt --regions 2 --shards 2 --skew 2s --loss 0 --duration 8s --seed 11` finishes
the move at 5.603s, with no outage. It should finish at about 3.1s, and does at 3.085s without the
two held reads.

### Bug 2: one read of many records takes minutes
A script that writes 50,000 records, and then reads them all at one snapshot:

    python3 -c "
    for i in range(50000): print(f'0s a@A write k{i}=x')
    print('200s a@A read', *[f'k{i}' for i in range(50000)])" > big.txt
    tmp/main --script big.txt --brief --duration 201s --loss 0

**It should take a second or two.** README.md sets no limit on a read, and the same records in 500
reads of 100 take 1.3 s. It took 323 s, with other runs on the machine. The time grows with the
square of the read: 5,000 records took 1.4 s, 10,000 took 5.2 s, and 20,000 took 29 s. Only a
generated script would be this large.

### For the owner to decide
- **A move can wait out the very outage that it's meant to escape.** This is the open question in
  NOTES.md. After `2s ann@A write k0=x` and `3s ann@A move B`, with `--duration 60s`:
  - With `--cut A:B@1.5s..60s`, the move finishes at 60.041s. B hasn't got her write, so serving her
    sooner would mean giving it up.
  - With `--crash C1@1s..60s`, it finishes at 60.061s, though A and B are healthy, and `kept` shows
    at 5s that B has her write. One shard of a third region stops all her steps for 57 s, even a
    read of a record that she never touched. No row says that she's waiting, and `--brief` prints
    the move at 3.000s.
- **A run's time grows with the square of its clients.** For the default 4 s, `--clients 100` took
  1.2 s, 300 took 10 s, and 1,000 took 186 s. README.md warns only of the memory.
- **A one-way cut slows the line at its other end more under load.** NOTES.md says that it "lags a
  little more". With `--regions 2 --cut A:B@1s..1h --duration 1h`, A ends 0.6 s behind. With
  `--clients 30`, it's 2.1 s behind after a cut of only 10 minutes.

## 2027-01-07, a second review, at commit 0c1fb75

Two more bugs, numbered on from the two above, which are still open. Neither shows an effect
without its cause, or loses a write.

### What was tried
- 3,000 random scripts with overlapping held reads, under crashes, cuts and repeats. A separate
  checker compared each held read's answer with what `kept` listed while it was open (bug 3), and
  `(began again)` with the crashes.
- Catching up after outages of 5 to 60 minutes, under load, over slow links, and with one direction
  repaired before the other (bug 4).
- 2,000 runs with drawn clients and extreme options: a heartbeat of 1 ms to 2 s, no delay, a skew of
  365 days, outages of 1 us, and 100 outages in a run. All exited with 0. These and the 3,000
  scripts printed just what the program did before moves were added (cb388ba), as the ticket asks.
- 1,500 runs with a lasting cut and some crashes. The cut region's row always named the right
  region and holder. In 1,500 more, with no held read, a region's other clients always saw a write
  within 100 ms, whatever was cut or down elsewhere.
- Scripts of up to 240,000 steps, with a long hold, a crash, a cut or 80,000 moves. None took 3 s.

### Bug 3: a held read shows a write that was made seconds after it took its snapshot
With this in c.txt:

    500ms ann@A write k1=old
    1s al@A read k0 until 8s
    3s bea@A read k0 k1 until 8s
    4s kept k1
    5s ann@A write k1=new

`tmp/main --script c.txt --brief --regions 1 --shards 2 --skew 10s --loss 0 --duration 8s --seed 2`
exits with 0, and prints:

      0.500s  write  A by ann: k1=old
      1.000s  read   A by al: k0=-
      3.000s  read   A by bea: k0=- k1=new
      4.000s  kept   k1: A=old
      5.000s  write  A by ann: k1=new

**The right answer** for Bea is `k1=old`. By rule 11 in NOTES.md, a held read answers from its first
snapshot, and a script's times are simulated time, whatever the shards' clocks say. She took her
snapshot at 3s, and `kept` shows that `new` didn't exist even at 4s. Nothing was down, cut or lost,
and her row doesn't say `(began again)`. The run's own check of held reads passes.

Bea gets `new` on 75 of the seeds 1 to 200, and on none without Al's line. It happens at the default
size and skew too, over a shorter gap. There, with `--loss 0` and Al's hold, she gets a write made
50 ms after her read began on 11 of 200 seeds, and on none without his hold.

It doesn't need a second held read, if another shard restarts. With this in d.txt:

    1s ann@A write k1=old
    2s bea@A read k0 k1 until 8s
    3s ann@A write k1=new

`tmp/main --script d.txt --skew 2s --loss 0 --crash A1@1.5s..4s --duration 8s --seed 5` accepts
`new` at 4.002s, and Bea's read from 2s returns it. A0 runs her read, and never crashed, so she
should get `old`. That happens on 44 of 200 seeds, and on none without the crash.

### Bug 4: after an outage is over, the line goes on falling behind
    tmp/main --regions 2 --shards 1 --clients 30 --delay 2s --crash B0@1s..10m \
      --duration 30m --every 5m --reads off

That takes about a minute, exits with 0, and prints these among its rows:

    600.000s  repair B0 restarts
    900.000s  line   B at 220.914s, 679.039s behind, held by B0, waiting on A
    1200.000s  line   B at 403.613s, 796.340s behind, held by B0, waiting on A
    1800.000s  line   B at 762.577s, 1037.374s behind, held by B0, waiting on A
    2700.000s  line   B at 1450.073s, 1249.875s behind, held by B0, waiting on A

**B should catch up** soon after the repair, and be about 1.2 s behind, as it is with `--outages 0`
in place of the crash. NOTES.md says that a line falls behind a shard that takes more than two
batches of 500 writes for each heartbeat, which is 100,000 a second. This shard takes about 375.
Yet with every shard and link working, B is twice as far behind at 2700s as when it restarted, and
the clients stopped at 1800s. Seeds 2 and 3 fall behind too, and so does `--loss 0`.

A one-way cut does it at the default delay, to the region that can still hear:

    tmp/main --regions 2 --shards 1 --clients 30 --cut B:A@1s..1h \
      --duration 1h --every 5m --reads off

A's messages reach B throughout. NOTES.md says that a cut stops only the receiver's line, however
long it lasts, and that the other "lags a little more". B is 3 s behind after 10 minutes, 147 s
after 30, and 1,175 s after the hour. Seeds 2 and 3 end 1,460 s and 1,957 s behind. The first review
saw the start of this, and left it to the owner. At this size it's more than NOTES.md allows.

### For the owner to decide
- **With a slow heartbeat, ordinary loss stalls the clients.** With `--heartbeat 1s --duration 60s
  --outages 0`, they finish 955 reads at the default 10% loss, and 8,145 with `--loss 0`. They ask
  again every 20 ms, and `--help` ties only batches and reports to the heartbeat.
- **"Behind" stops growing while every shard is down.** `--regions 1 --crash A@1s..60s --duration
  60s` prints `A at 1.066s, 0.010s behind` at 50s. That's as NOTES.md defines it, but the line is
  49 s old.
- **A script whose lines end in CR alone, and that begins with a comment, is all one comment.** It
  runs no step, and exits with 0.
