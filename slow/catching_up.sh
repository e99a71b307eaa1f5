#!/bin/sh
# test/catching_up.sh at full size, which takes a few minutes. From the project's top:
#   stet build && slow/catching_up.sh [SEED]
set -eu

seed=${1:-1}

# From the time in $1, in seconds, B must have $2 rows, and each must be under 5s behind.
expect_caught_up() {
  from=$1 rows=$2
  shift 2
  out=$(tmp/main --regions 2 --shards 1 --clients 30 --every 5m --reads off --seed "$seed" "$@")
  echo "$out" | awk -v from="$from" -v rows="$rows" '
    $2 == "line" && $3 == "B" && $1 + 0 >= from {
      print
      seen++
      if ($6 + 0 >= 5) late++
    }
    END { exit late > 0 || seen != rows }'
}

expect_caught_up 900 4 --delay 2s --crash B0@1s..10m --duration 30m
expect_caught_up 0 12 --cut B:A@1s..1h --duration 1h
