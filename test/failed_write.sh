#!/bin/sh
# Runs the updater on a disk that refuses its writes.
set -eu
. "$(dirname "$0")/helpers.sh"

# An update that runs out of room changes nothing, so a second try records its minute.
./rstat create stats 1440 24 365
./rstat update stats $(seq -f '%.0f 5' 1798934400 60 1799188140)
cp stats before
expect_exit 1 with_room 1 ./rstat update stats 1799188200 7
expect_text err 'rstat: stats: File too large'
cmp before stats
expect_exit 0 ./rstat update stats 1799188200 7
./rstat update stats 1799188260 5
expect_exit 0 "$PROGRAM" report stats 2027-01-05T22:30Z 2027-01-05T22:31Z
expect_text out ' 7  complete'
