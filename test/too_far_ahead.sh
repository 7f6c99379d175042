#!/bin/sh
# Tests the updater's limit of 366 days.
set -eu
. "$(dirname "$0")/helpers.sh"

# A mistyped time is refused, and doesn't block the right one.
./rstat create mistyped 60 24 365
./rstat update mistyped 1799189940 5
expect_exit 1 ./rstat update mistyped 1899190000 5
expect_text err 'too far ahead'
expect_exit 0 ./rstat update mistyped 1799190000 5

# Usage: try_update LAST_UPDATE|never TIME...
# Runs an update on a copy of the file `base`. It's refused as a whole if one of its minutes is more
# than 366 days after the one before it, and otherwise its last minute is recorded.
try_update() (
  previous=$1
  shift
  pairs= refusal=
  for time in "$@"; do
    [ "$time" -le 4294967295 ] || return 0
    if [ "$previous" != never ] && [ $((time / 60 - previous / 60)) -gt 527040 ]; then
      refusal=${refusal:-"rstat: $time: too far ahead"}
    fi
    pairs="$pairs $time 7" previous=$time
  done

  cp base tried
  if [ -n "$refusal" ]; then
    expect_exit 1 ./rstat update tried $pairs
    expect_text err "$refusal"
    cmp base tried
  else
    expect_exit 0 ./rstat update tried $pairs
    [ "$(./rstat read tried minute | tail -n 1)" = "$((previous / 60 * 60)) 1 7" ]
  fi
)

# The limit counts whole minutes, from the file's last update or the command's previous pair. A
# file's first update has none.
limit=$((527040 * 60))
for first in 60 1799020800 1799020859 2147483640 $((4294967295 - limit)); do
  for jump in 60 $((limit - 60)) $limit $((limit + 1)) $((limit + 59)) $((limit + 60)) 2147483648 4294967235; do
    second=$((first + jump))
    rm -f base
    ./rstat create base 3 2 2
    try_update never $first $second
    ./rstat update base $first 1
    try_update $first $second
    try_update $first $second $((second + jump))
    try_update $first $((first + 60)) $((second + 60)) $((second + 120))
  done
done
