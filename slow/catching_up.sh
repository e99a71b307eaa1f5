#!/bin/sh
# test/catching_up.sh at full size, which takes a few minutes. From the project's top:
#   stet build && slow/catching_up.sh [SEED]
set -eu
. "$(dirname "$0")/../test/helpers.sh"

PROGRAM=tmp/main
seed=${1:-1}

expect_caught_up 900 4 --seed "$seed" --delay 2s --crash B0@1s..10m --duration 30m --every 5m
expect_caught_up 0 12 --seed "$seed" --cut B:A@1s..1h --duration 1h --every 5m
