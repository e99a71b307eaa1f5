#!/bin/sh
# A region that hears from the other catches up and keeps up. slow/catching_up.sh has longer runs.
set -eu
. "$(dirname "$0")/helpers.sh"

# A crash, over a slow link.
expect_caught_up 330 2 --delay 2s --crash B0@1s..5m --duration 6m --every 30s

# A cut the other way, so that nothing is acknowledged. The slow heartbeat stands in for a long cut.
expect_caught_up 0 10 --heartbeat 100ms --cut B:A@1s..5m --duration 5m --every 30s

# The same, with a crash in the middle of the cut.
expect_caught_up 210 4 --heartbeat 100ms --cut B:A@1s..5m --crash B0@1m..2m --duration 5m \
  --every 30s
