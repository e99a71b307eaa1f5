#!/bin/sh
# A run's work grows in step with the length of an outage. This counts the built program's
# instructions, which come to the same however busy the machine is.
set -eu

if ! command -v valgrind > /dev/null; then
  echo "valgrind isn't installed" > "$SKIP_FILE"
  exit 0
fi

# The instructions in a run of so many seconds, whose last option is an outage from 1s to the end.
instructions() {
  counts=$(mktemp ./counts.XXXXXX)
  valgrind --tool=cachegrind --cache-sim=no --cachegrind-out-file="$counts" --log-file=/dev/null \
    "$PROGRAM" --reads off --duration "$1s" $2@1s.."$1s" > /dev/null || exit 1
  sed -n 's/^summary: //p' "$counts"
}

# Doubles the outage twice. The second doubling adds twice as much work as the first if it grows in
# step, and four times as much if it grows with the square. The shortest run has to be long enough
# for a backlog to fill its two batches, since each heartbeat costs more until then.
check() {
  short=$(instructions "$1" "$2")
  middle=$(instructions $(($1 * 2)) "$2")
  long=$(instructions $(($1 * 4)) "$2")
  percent=$(((long - middle) * 100 / (middle - short)))
  if [ "$percent" -gt 220 ]; then
    echo "$2: the second doubling added $percent% of what the first did" >&2
    exit 1
  fi
}

jobs=
start() {
  check "$@" &
  jobs="$jobs $!"
}

busy="--clients 10 --read-size 1"

# A crash and a cut, with few records and with many. Repeats multiply the acknowledgments.
start 10 "$busy --regions 2 --shards 2 --keys 1 --crash B1"
start 20 "$busy --shards 2 --keys 5000 --crash B1"
start 10 "$busy --shards 1 --loss 0 --repeats 100 --cut A:B"
start 10 "$busy --shards 1 --keys 5000 --cut A:B"

# A backlog that's slow to drain, with a new record for almost every write.
start 30 "$busy --regions 2 --shards 1 --keys 1000000 --loss 0 --heartbeat 1s --cut A:B"

status=0
for job in $jobs; do wait "$job" || status=1; done
exit "$status"
