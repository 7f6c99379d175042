#!/bin/sh
# Repeats an update after a power cut, which kept only some of what it wrote.
set -eu
. "$(dirname "$0")/helpers.sh"

# 22:20 on the 5th is an outage, and the first page of the update for 22:30 never reaches the disk.
./rstat create stats 1440 720 730
./rstat update stats $(seq -f '%.0f 5' 1798934400 60 1799188140 | grep -v ^1799187600)
cp stats before
./rstat update stats 1799188200 9000
dd if=before of=stats bs=4096 count=1 conv=notrunc 2> /dev/null
cp stats torn
expect_exit 1 ./rstat update stats 1799188200 9000
expect_text err 'rstat: 1799188200: already recorded'
cmp torn stats

./rstat update stats $(seq -f '%.0f 5' 1799188260 60 $((1799188200 + 25 * 3600)))
expect_exit 0 "$PROGRAM" report stats 2027-01-05T22:00Z 2027-01-05T23:00Z
expect_text out '>=9290  partial, 59 of 60 minutes'
