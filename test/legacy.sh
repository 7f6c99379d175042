#!/bin/sh
# Tests the old C updater and reader by themselves.
set -eu
. "$(dirname "$0")/helpers.sh"

./rstat create stats 3 2 2
./rstat update stats 90000 1 90060 2 90120 4 90299 8
[ "$(wc -c < stats)" -eq 128 ]

# Nothing was recorded at 90180, and the old reader shows the count from 90000 there.
expect_exit 0 ./rstat read stats minute
printf '90120 1 4\n90180 1 1\n90240 1 8\n' | diff - out
expect_exit 0 ./rstat read stats hour
printf '86400 0 0\n90000 4 15\n' | diff - out

# An hour's slot starts afresh on its next lap, and a total can pass 32 bits.
./rstat update stats 97200 4294967295
expect_exit 0 ./rstat read stats hour
printf '93600 0 0\n97200 1 4294967295\n' | diff - out
expect_exit 0 ./rstat read stats day
printf '0 0 0\n86400 5 4294967310\n' | diff - out

# A command that's refused changes nothing.
cp stats before
expect_exit 1 ./rstat update stats 97260 1 97319 1
expect_text err 'not after the last minute'
expect_exit 1 ./rstat update stats 97260 4294967296
expect_exit 1 ./rstat update stats 97260 -1
expect_exit 2 ./rstat update stats 97260
expect_exit 1 ./rstat create stats 1 1 1
cmp before stats

expect_exit 1 ./rstat create other 1 0 1
head -c 127 stats > short
expect_exit 1 ./rstat read short day
expect_text err 'not a statistics file'

# A file could take the place of a standard stream that's closed. Whichever are, each command leaves
# the same files as it does with all of them open. Only output that's lost changes the exit code.
run_on_copies() {
  rm -rf "$1"
  mkdir "$1"
  cp stats short "$1"
  code=0
  (cd "$1" && eval "../rstat $2") > /dev/null 2>&1 || code=$?
}

for closed in '<&-' '>&-' '2>&-' '<&- >&-' '<&- 2>&-' '>&- 2>&-' '<&- >&- 2>&-'; do
  for command in 'create new 1 1 1' 'create stats 1 1 1' 'read stats day' 'read short day' \
    'update stats 97260 1' 'update stats 97200 1' 'update stats 97260 x' 'update short 97260 1'; do
    run_on_copies open "$command"
    expected_code=$code
    case "$command $closed" in read*' >&-'*) expected_code=1 ;; esac
    run_on_copies closed "$command $closed"
    diff -r open closed && [ "$code" = "$expected_code" ] || { echo "rstat $command $closed: exit $code"; exit 1; }
  done
done

# A mistyped time is refused, and doesn't block the right one.
./rstat create mistyped 60 24 365
./rstat update mistyped 1799189940 5
expect_exit 1 ./rstat update mistyped 1899190000 5
expect_text err 'too far ahead'
expect_exit 0 ./rstat update mistyped 1799190000 5
