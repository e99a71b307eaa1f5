#!/bin/sh
# Runs the built program, $PROGRAM, in an empty folder. It exits with 1 if its audit finds a fault.
set -eu

"$PROGRAM" > first
"$PROGRAM" > second
cmp first second
grep -q 'withholds' first
grep -q '^No read showed an effect without its cause' first

# Many seeds under harsh conditions.
for seed in $(seq 1 30); do
  "$PROGRAM" --seed "$seed" --loss 40 --repeats 20 --skew 3s --outages 6 --reads off > out
done

# Nothing gets through until the run calms down.
"$PROGRAM" --loss 100 --reads off > out

# A wide cluster, and then a long partition that leaves a backlog of many batches.
"$PROGRAM" --regions 8 --shards 16 --clients 10 --keys 1000 --duration 2s --reads off > out
"$PROGRAM" --shards 2 --keys 10000 --duration 2m --cut A:B@1s..2m --every 10s --reads off > out
grep -q 'line   B at .*, 11[0-9]\.[0-9]*s behind, held by B[01], waiting on A' out
grep -q '^120\.000s  line   A at 119\.' out

# A backlog that takes longer to drain than a run with none is given to settle.
"$PROGRAM" --regions 2 --shards 1 --clients 30 --keys 10000 --duration 2m --cut A:B@0s..2m \
  --heartbeat 200ms --delay 10ms --loss 0 --every 1h --reads off > out
grep -q '^1[3-9][0-9]\.[0-9]*s  done ' out
