# What the scripts in test/ and slow/ share. It has no #! line, so it isn't run as a test itself.

skip_without_valgrind() {
  if ! command -v valgrind > /dev/null; then
    echo "valgrind isn't installed" > "$SKIP_FILE"
    exit 0
  fi
}

# Runs the program with its output in the file $1, and the rest as its options. Prints its count of
# instructions, which comes to the same however busy the machine is.
count_instructions() {
  output=$1 counts=$(mktemp ./counts.XXXXXX)
  shift
  valgrind --tool=cachegrind --cache-sim=no --cachegrind-out-file="$counts" --log-file=/dev/null \
    "$PROGRAM" "$@" > "$output" || exit 1
  sed -n 's/^summary: //p' "$counts"
}

# From the time in $1, in seconds, B must have $2 rows, and each must be under 5s behind. The rest
# are options.
expect_caught_up() {
  from=$1 rows=$2
  shift 2
  echo "$*"
  out=$("$PROGRAM" --regions 2 --shards 1 --clients 30 --reads off "$@")
  echo "$out" | awk -v from="$from" -v rows="$rows" '
    $2 == "line" && $3 == "B" && $1 + 0 >= from {
      print
      seen++
      if ($6 + 0 >= 5) late++
    }
    END { exit late > 0 || seen != rows }'
}
