#!/bin/sh
# A run's work, counted in instructions, grows in step with the length of an outage.
set -eu
. "$(dirname "$0")/helpers.sh"
skip_without_valgrind

# The instructions in a run of so many seconds, whose last option is an outage from 1s to the end.
instructions() {
  count_instructions /dev/null --reads off --duration "$1s" $2@1s.."$1s"
}

expect_about_twice() {
  percent=$(($1 * 100 / $2))
  if [ "$percent" -gt "$3" ]; then
    echo "$4: $percent%, which is over $3%" >&2
    exit 1
  fi
}

# Doubles the outage twice. Each heartbeat costs more until a shard's backlog needs all three
# batches, which is once it passes 1,000 writes. So the shortest run has to last that long, and it's
# a little less than half the work of the next.
check() {
  short=$(instructions "$1" "$2")
  middle=$(instructions $(($1 * 2)) "$2")
  long=$(instructions $(($1 * 4)) "$2")

  # Work that grows with the square adds four times as much at the second doubling as at the first.
  expect_about_twice $((long - middle)) $((middle - short)) 220 "$2: the second doubling's work"
  expect_about_twice "$middle" "$short" 240 "$2: the work for twice the outage"
}

jobs=
start() {
  check "$@" &
  jobs="$jobs $!"
}

busy="--clients 10 --read-size 1"

# A crash and a cut, with few records and with many. Repeats multiply the acknowledgments.
start 10 "$busy --regions 2 --shards 2 --keys 1 --crash B1"
start 20 "$busy --shards 2 --keys 5000 --crash B1"
start 10 "$busy --shards 1 --loss 0 --repeats 100 --cut A:B"
start 10 "$busy --shards 1 --keys 5000 --cut A:B"

# A backlog that's slow to drain, with a new record for almost every write.
start 30 "$busy --regions 2 --shards 1 --keys 1000000 --loss 0 --heartbeat 1s --cut A:B"

status=0
for job in $jobs; do wait "$job" || status=1; done
exit "$status"
