#!/bin/sh
# Tests the old C updater and reader by themselves.
set -eu
. "$(dirname "$0")/helpers.sh"

./rstat create stats 3 2 2
./rstat update stats 90000 1 90060 2 90120 4 90299 8
[ "$(wc -c < stats)" -eq 128 ]

# Nothing was recorded at 90180, and the old reader shows the count from 90000 there.
expect_exit 0 ./rstat read stats minute
printf '90120 1 4\n90180 1 1\n90240 1 8\n' | diff - out
expect_exit 0 ./rstat read stats hour
printf '86400 0 0\n90000 4 15\n' | diff - out

# An hour's slot starts afresh on its next lap, and a total can pass 32 bits.
./rstat update stats 97200 4294967295
expect_exit 0 ./rstat read stats hour
printf '93600 0 0\n97200 1 4294967295\n' | diff - out
expect_exit 0 ./rstat read stats day
printf '0 0 0\n86400 5 4294967310\n' | diff - out

# A command that's refused changes nothing.
cp stats before
expect_exit 1 ./rstat update stats 97260 1 97319 1
expect_text err 'not after the last minute'
expect_exit 1 ./rstat update stats 97260 4294967296
expect_exit 1 ./rstat update stats 97260 -1
expect_exit 2 ./rstat update stats 97260
expect_exit 1 ./rstat create stats 1 1 1
cmp before stats

expect_exit 1 ./rstat create other 1 0 1
head -c 127 stats > short
expect_exit 1 ./rstat read short day
expect_text err 'not a statistics file'

# A file could take the place of a standard stream that's closed. Whichever are, each command leaves
# the same files as it does with all of them open. Only output that's lost changes the exit code.
run_on_copies() {
  rm -rf "$1"
  mkdir "$1"
  cp stats short "$1"
  code=0
  (cd "$1" && eval "../rstat $2") > /dev/null 2>&1 || code=$?
}

for closed in '<&-' '>&-' '2>&-' '<&- >&-' '<&- 2>&-' '>&- 2>&-' '<&- >&- 2>&-'; do
  for command in 'create new 1 1 1' 'create stats 1 1 1' 'read stats day' 'read short day' \
    'update stats 97260 1' 'update stats 97200 1' 'update stats 97260 x' 'update short 97260 1'; do
    run_on_copies open "$command"
    expected_code=$code
    case "$command $closed" in read*' >&-'*) expected_code=1 ;; esac
    run_on_copies closed "$command $closed"
    diff -r open closed && [ "$code" = "$expected_code" ] || { echo "rstat $command $closed: exit $code"; exit 1; }
  done
done

# A mistyped time is refused, and doesn't block the right one.
./rstat create mistyped 60 24 365
./rstat update mistyped 1799189940 5
expect_exit 1 ./rstat update mistyped 1899190000 5
expect_text err 'too far ahead'
expect_exit 0 ./rstat update mistyped 1799190000 5

# Runs an update on a copy of the file `base`. It's refused as a whole if one of its minutes is more
# than 366 days after the one before it, and otherwise its last minute is recorded.
try_update() {
  previous=$1
  shift
  pairs= refusal=
  for time in "$@"; do
    [ "$time" -le 4294967295 ] || return 0
    if [ "$previous" != never ] && [ $((time / 60 - previous / 60)) -gt 527040 ]; then
      refusal=${refusal:-"rstat: $time: too far ahead"}
    fi
    pairs="$pairs $time 7" previous=$time
  done

  cp base tried
  if [ -n "$refusal" ]; then
    expect_exit 1 ./rstat update tried $pairs
    expect_text err "$refusal"
    cmp base tried
  else
    expect_exit 0 ./rstat update tried $pairs
    [ "$(./rstat read tried minute | tail -n 1)" = "$((previous / 60 * 60)) 1 7" ]
  fi
}

# The limit counts whole minutes, from the file's last update or the command's previous pair. A
# file's first update has none.
limit=$((527040 * 60))
for first in 60 1799020800 1799020859 2147483640 $((4294967295 - limit)); do
  for jump in 60 $((limit - 60)) $limit $((limit + 1)) $((limit + 59)) $((limit + 60)) 2147483648 4294967235; do
    second=$((first + jump))
    rm -f base
    ./rstat create base 3 2 2
    try_update never $first $second
    ./rstat update base $first 1
    try_update $first $second
    try_update $first $second $((second + jump))
    try_update $first $((first + 60)) $((second + 60)) $((second + 120))
  done
done

# A create that fails doesn't block the next try.
expect_exit 1 with_room 1 ./rstat create retried 1440 720 365
expect_text err 'File too large'
expect_exit 0 ./rstat create retried 1440 720 365

# Wherever a create fails, and whatever already has its name, the folder is left as it was. The
# message may be lost too.
mkdir folder folder/subfolder
cp stats short folder
: > folder/empty
ln -s stats folder/link
ln -s nowhere folder/dangling
describe_folder() { (cd folder && ls -liA && cksum stats short empty); }
describe_folder > untouched

for name in new stats short empty link dangling subfolder missing/new; do
  for room_and_minutes in '0 1' '1 100' '1 1440' '16 1440' '1000 65535'; do
    for messages in '' '2>&-' '2> /dev/full'; do
      set -- $room_and_minutes
      command="with_room $1 ./rstat create folder/$name $2 1 1 $messages"
      expect_exit 1 eval "$command"
      describe_folder | diff untouched - || { echo "$command changed the folder"; exit 1; }
    done
  done
done
