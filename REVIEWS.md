# Reviews

## 2027-01-07, at commit 7a8c7dd

Two bugs. Neither shows an effect without its cause, or loses a write.

### What was tried
- 4,000 random scripts of writes, reads, held reads, moves and `kept`, with 1 to 4 regions, up to
  100% loss and repeats, skews up to 365 days, and overlapping crashes and cuts. A separate checker
  followed the printed rows: each step's order, time and region, causes and own writes, the causes
  that rows name, lines that never go back, `--brief` against the full output, and the summary's
  counts. It found nothing.
- How soon a write is seen and a move finishes, with and without someone else's held read (bug 1).
- Wrong moves, odd times, names such as `move`, `kept` and `until`, 27 regions, and an empty script.
  A script that's a folder, a link, a pipe or the program's own output, and a full disk for output.
- Large reads (bug 2), 30 regions, 64 shards, 3,000 clients, 5,000 outages, a move that waits 8
  minutes, and a one-way cut of an hour.

### Bug 1: one client's held read hides other clients' writes for seconds, and delays their moves
With this in a.txt:

    1s bea@A read k0 until 8s
    2s ann@A write k0=new
    3s bob@A read k1 k0
    7s bob@A read k1 k0
    7s cy@A read k0 k1

`tmp/main --script a.txt --brief --regions 1 --shards 2 --skew 10s --loss 0 --duration 8s --seed 2`
exits with 0, and prints:

      1.000s  read   A by bea: k0=-
      2.000s  write  A by ann: k0=new
      3.000s  read   A by bob: k0=- k1=-
      7.000s  read   A by bob: k0=- k1=-
      7.000s  read   A by cy: k0=new k1=-

**The right answer** is `k0=new` in both of Bob's reads, as it is once Bea's line is removed.
README.md says that the region's other clients see a write "within a heartbeat or so", once the
shards' clocks have caught up with each other, and its only exception is a shard that's down. Here
nothing is down, cut or lost, and the shards have had 200 heartbeats in which to catch up. Yet Bob
misses a write that's 5 s old, while Cy sees it at the same moment.

Bob misses it at least once on 40 of the seeds 1 to 100, and on none without Bea's line. It happens
at the default size and skew too, though briefly. There, with `--loss 0` and Bea's read held, a read
50 ms after the write misses it on 11 of 200 seeds, and on none without the hold.

Moves are held up as well. With this in b.txt:

    1s x@A read k0 until 8s
    1s y@B read k0 until 8s
    3s ann@A write k0=new
    3s ann@A move B

`tmp/main --script b.txt --regions 2 --shards 2 --skew 2s --loss 0 --duration 8s --seed 11` finishes
the move at 5.603s, with no outage. It should finish at about 3.1s, and does at 3.085s without the
two held reads.

### Bug 2: one read of many records takes minutes
A script that writes 50,000 records, and then reads them all at one snapshot:

    python3 -c "
    for i in range(50000): print(f'0s a@A write k{i}=x')
    print('200s a@A read', *[f'k{i}' for i in range(50000)])" > big.txt
    tmp/main --script big.txt --brief --duration 201s --loss 0

**It should take a second or two.** README.md sets no limit on a read, and the same records in 500
reads of 100 take 1.3 s. It took 323 s, with other runs on the machine. The time grows with the
square of the read: 5,000 records took 1.4 s, 10,000 took 5.2 s, and 20,000 took 29 s. Only a
generated script would be this large.

### For the owner to decide
- **A move can wait out the very outage that it's meant to escape.** This is the open question in
  NOTES.md. After `2s ann@A write k0=x` and `3s ann@A move B`, with `--duration 60s`:
  - With `--cut A:B@1.5s..60s`, the move finishes at 60.041s. B hasn't got her write, so serving her
    sooner would mean giving it up.
  - With `--crash C1@1s..60s`, it finishes at 60.061s, though A and B are healthy, and `kept` shows
    at 5s that B has her write. One shard of a third region stops all her steps for 57 s, even a
    read of a record that she never touched. No row says that she's waiting, and `--brief` prints
    the move at 3.000s.
- **A run's time grows with the square of its clients.** For the default 4 s, `--clients 100` took
  1.2 s, 300 took 10 s, and 1,000 took 186 s. README.md warns only of the memory.
- **A one-way cut slows the line at its other end more under load.** NOTES.md says that it "lags a
  little more". With `--regions 2 --cut A:B@1s..1h --duration 1h`, A ends 0.6 s behind. With
  `--clients 30`, it's 2.1 s behind after a cut of only 10 minutes.
