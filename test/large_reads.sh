#!/bin/sh
# One large read costs about as much as the same records in reads of 100, whatever it meets. Like
# growth.sh, this counts the built program's instructions.
set -eu
. "$(dirname "$0")/helpers.sh"
skip_without_valgrind

# A writes $1 records, and B then reads them $2 at a time, with $3 at the end of each read. The rest
# are options. Al writes the lower half and Ann the upper.
instructions() {
  awk -v records="$1" -v size="$2" -v ending="$3" 'BEGIN {
    for (i = 0; i < records; i++) {
      print "0s " (i < records / 2 ? "al" : "ann") "@A write k" key(i) "=x"
    }

    for (first = 0; first < records; first += size) {
      printf "40s bob@B read"
      for (i = first; i < first + size; i++) printf " k%d", key(i)
      print " " ending
    }
  }

  # Only Ann writes to shard 1.
  function key(i) { return i < records / 2 ? 2 * i : records + i }' > steps.txt

  shift 3
  count_instructions out --script steps.txt --brief --regions 2 --shards 2 --duration 45s "$@"
}

status=0

# The large read's row must have $1 in it.
check() {
  shows=$1
  shift
  for records in 2000 8000; do
    small=$(instructions "$records" 100 "$@")
    large=$(instructions "$records" "$records" "$@")
    grep -q "by bob: .*$shows" out
    percent=$((large * 100 / small))
    if [ "$percent" -gt 130 ]; then
      echo "$records records, $*: one read is $percent% of the work, which is over 130%" >&2
      status=1
    fi
  done
}

check 'k0=x' '' --loss 0
check 'k0=x' ''
check 'k0=x' 'until 41s'
check 'withholds' '' --cut A:B1@0s..45s
exit "$status"
