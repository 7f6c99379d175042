#!/bin/sh
# Tests the totals that the old C command writes and reads, and what it refuses.
set -eu
. "$(dirname "$0")/helpers.sh"

./rstat create stats 3 2 2
./rstat update stats 90000 1 90060 2 90120 4 90299 8
[ "$(wc -c < stats)" -eq 128 ]

# Nothing was recorded at 90180, and the old reader shows the count from 90000 there.
expect_exit 0 ./rstat read stats minute
printf '90120 1 4\n90180 1 1\n90240 1 8\n' | diff - out
expect_exit 0 ./rstat read stats hour
printf '86400 0 0\n90000 4 15\n' | diff - out

# An hour's slot starts afresh on its next lap, and a total can pass 32 bits.
./rstat update stats 97200 4294967295
expect_exit 0 ./rstat read stats hour
printf '93600 0 0\n97200 1 4294967295\n' | diff - out
expect_exit 0 ./rstat read stats day
printf '0 0 0\n86400 5 4294967310\n' | diff - out

# A command that's refused changes nothing.
cp stats before
expect_exit 1 ./rstat update stats 97260 1 97319 1
expect_text err 'not after the last minute'
expect_exit 1 ./rstat update stats 97260 4294967296
expect_exit 1 ./rstat update stats 97260 -1
expect_exit 2 ./rstat update stats 97260
expect_exit 1 ./rstat create stats 1 1 1
cmp before stats

expect_exit 1 ./rstat create other 1 0 1
head -c 127 stats > short
expect_exit 1 ./rstat read short day
expect_text err 'not a statistics file'
