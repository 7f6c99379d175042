#!/bin/sh
# Reads the largest file that the format allows, with as many slots live as its times can reach.
set -eu
. "$(dirname "$0")/helpers.sh"

# One update a day from 1970, then one an hour, and then one a minute until the times end in 2106.
awk 'BEGIN {
  end = 71582789
  for (minute = 1; minute < end; minute += step) {
    printf "%.0f %d\n", minute * 60, minute % 1000
    step = end - minute > 4000000 ? 1440 : end - minute > 70000 ? 60 : 1
  }
}' > updates
./rstat create stats 65535 65535 65535
split -l 5000 updates batch.
for batch in batch.*; do ./rstat update stats $(cat "$batch"); done

expect_exit 0 "$PROGRAM" check stats
expect_text out 'minute slots: 65535 live'
expect_text out 'hour slots: 65535 live'
expect_text out 'day slots: 49711 live'

# The two commands print the same counts.
for ring in minute hour day; do
  ./rstat read stats $ring | awk '$2 > 0 { print $3 }' > expected
  expect_exit 0 "$PROGRAM" ring stats $ring
  awk 'NR > 1 && $2 != "-" { sub(">=", "", $2); print $2 }' out | cmp expected -
done

# Each row starts where the last one ended, and every request is counted exactly once.
expect_exit 0 "$PROGRAM" timeline stats
awk 'NR > 2 && $1 != end { print "out of place: " $0; exit 1 } { end = $2 }' out
awk '{ sum += $2 } END { printf "%.0f\n", sum }' updates > expected
awk 'NR > 1 && $4 != "-" { sub(">=", "", $4); sum += $4 } END { printf "%.0f\n", sum }' out | diff expected -

# So is every request in a report of the longest span, as long as no row's edge cuts a day.
for step in '' '--by month' '--by day'; do
  expect_exit 0 "$PROGRAM" report stats 1970-01-01 2106-12-31T23:59Z --csv $step
  awk -F, 'NR > 1 { sum += $3 } END { printf "%.0f\n", sum }' out | diff expected -
done

# The most rows that a report can have, over the whole minute ring, and one more.
expect_exit 0 "$PROGRAM" report stats 2105-12-01 2106-02-08T10:40Z --by minute
[ "$(wc -l < out)" -eq 100001 ]
[ "$(grep -c 'complete$' out)" -eq 65535 ]
expect_exit 2 "$PROGRAM" report stats 2105-12-01 2106-02-08T10:41Z --by minute
expect_text err 'too many rows'

# The peak is the busiest update that the minute ring still has, and the earliest of those that tie.
tail -n 65535 updates | sort -k2,2nr -k1,1n | head -n 1 > busiest
read seconds requests < busiest
expect_exit 0 "$PROGRAM" report stats 1970-01-01 2106-12-31T23:59Z --peak
expect_text out ">=$requests  $(date -u -d "@$seconds" +%Y-%m-%dT%H:%MZ)  partial"

# In the most rows that a report can have, each live minute is its own row's peak.
expect_exit 0 "$PROGRAM" report stats 2105-12-01 2106-02-08T10:40Z --by minute --csv --peak
[ "$(awk -F, '$8 == $3 && $9 == $1' out | wc -l)" -eq 65535 ]
[ "$(grep -c ',,$' out)" -eq $((100000 - 65535)) ]

# No problem is dropped, even with every slot damaged, at the earliest and the latest times.
for time in '\000\000\000\000' '\377\377\377\377'; do
  { head -c 12 stats; printf "$time"; head -c $((3 * 65535 * 16)) /dev/zero | tr '\000' '\377'; } > damaged
  expect_exit 1 "$PROGRAM" timeline damaged
  [ "$(wc -l < out)" -eq 1 ]
  [ "$(sort -u err | grep -c 'is damaged$')" -eq $((3 * 65535)) ]
done

mv err problems
expect_exit 1 "$PROGRAM" report damaged 1970-01-01 2106-12-31T23:59Z
expect_text out 'no data, outside history, damaged'
cmp problems err

# The longest gap, from 2 January 1970 to a last update that's missing in 2106. With every other slot
# of a ring damaged, each of those that's inside the gap has a row of its own.
./rstat create early 65535 65535 65535
./rstat update early 60 5
printf '\377\377\377\377' | dd of=early bs=4 seek=3 conv=notrunc 2> /dev/null
awk 'BEGIN { for (slot = 1; slot < 65535; slot += 2) printf "xxxxxxxxxxxxxxxx................" }' | tr . '\000' > stripes
ring=0
for rows in 32767 32767 24855; do
  cp early striped
  dd if=stripes of=striped bs=16 seek=$((2 + ring * 65535)) conv=notrunc 2> /dev/null
  expect_exit 1 "$PROGRAM" timeline striped
  awk 'NR > 2 && ($1 != end || $NF != "disputed") { print "wrong row: " $0; exit 1 } { end = $2 }' out
  [ "$(grep -c 'no data, damaged, disputed$' out)" -eq $rows ]
  ring=$((ring + 1))
done

expect_exit 1 "$PROGRAM" report striped 1970-01-01 2106-02-07
expect_text out '>=5  partial, 1 of 71582400 minutes, damaged, disputed'
