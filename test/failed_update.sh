#!/bin/sh
# Runs the updater on a disk that refuses its writes.
set -eu
. "$(dirname "$0")/helpers.sh"

readonly next_minute="$(unix_time 2027-01-05T22:30Z)"

# An update that runs out of room changes nothing, so a second try records its minute.
./rstat create stats 1440 24 365
./rstat update stats $(three_days)
cp stats before
expect_exit 1 with_room 1 ./rstat update stats $next_minute 7
expect_text err 'rstat: stats: File too large'
cmp before stats
expect_exit 0 ./rstat update stats $next_minute 7
./rstat update stats $((next_minute + 60)) 5
expect_exit 0 "$PROGRAM" report stats 2027-01-05T22:30Z 2027-01-05T22:31Z
expect_text out ' 7  complete'

# Wherever the room ends, the update is all or nothing. It goes to the same file by any of its names,
# and leaves no other. The limit's own signal needn't be ignored, and the message may be lost.
mkdir folder
./rstat create folder/stats 100 24 100
./rstat update folder/stats $(three_days)
cp folder/stats before
cp before after
pairs=$(steady_pairs 2027-01-05T22:30Z 2027-01-06T00:11Z 7)
./rstat update after $pairs
chmod 640 folder/stats
ln folder/stats folder/hard
ln -s stats folder/soft
describe_folder folder > untouched
with_signal() (ulimit -c 0 && ulimit -f "$1" && shift && env --default-signal "$@")

# The file's 3600 bytes need 8 blocks.
for room in 0 1 2 3 4 5 6 7 8; do
  if [ $room -lt 8 ]; then expected_exit=1 expected=before; else expected_exit=0 expected=after; fi
  for name in stats hard soft; do
    for limit in with_room with_signal; do
      for messages in '' '2>&-' '2> /dev/full'; do
        cat before > folder/stats
        expect_exit $expected_exit eval "$limit $room ./rstat update folder/$name \$pairs $messages"
        cmp $expected folder/stats
        describe_folder folder | diff untouched -
      done
    done
  done
done

# Whichever step fails with EIO, the update exits with 1 and the file is as it was. If a step of
# putting it back fails too, and only then, it says so. A SIGTERM at those moments makes no difference.
# Steps 1 to 13 write the file's 128 bytes, and 14 closes it, which is when a network disk may fail.
build_faulty_disk
create_small_file before
pairs=$(midnight_pairs)
for signal in 0 15; do
  step=1
  while update_with_fault before stats "$pairs" FAULT_ERROR=5 FAULT_STEP=$step > /dev/null; do
    closing=$((step <= 13 ? step + 1 : step))
    for again in 0 $(seq $((step + 1)) $((step + 15))); do
      code=$(update_with_fault before stats "$pairs" \
        FAULT_ERROR=5 FAULT_SIGNAL=$signal FAULT_STEP=$step FAULT_AGAIN=$again)
      [ $code = 1 ] || { echo "steps $step and $again: exit code $code"; exit 1; }
      message='rstat: stats: Input/output error'
      if [ "$(grep -c '^fault$' err)" = 2 ] && [ $again -gt $closing ]; then
        message="$message, and the file may be torn"
      else
        cmp -s before stats || { echo "step $step failed, and the file has changed"; exit 1; }
      fi
      [ "$(grep -v '^fault$' err)" = "$message" ] || { echo "steps $step and $again: $(cat err)"; exit 1; }
    done
    step=$((step + 1))
  done
  [ $step = 15 ]
done

# If the first write fails, there's nothing to put back, so the file isn't said to be torn.
update_with_fault before stats "$(midnight_pairs)" FAULT_ERROR=5 FAULT_STEP=1 FAULT_AGAIN=3 > /dev/null
printf 'fault\nrstat: stats: Input/output error\n' | diff - err

# Several updaters offer the same minute at once, and half of them run out of room. Exactly one of the
# others records it, and no failure puts back what was there before that.
rm stats
./rstat create stats 65535 24 365
cp stats expected
for time in $(seq $next_minute 60 $(unix_time 2027-01-05T22:50Z)); do
  ./rstat update expected $time 7
  : > recorded
  for room in 1000 unlimited 1000 unlimited 2000 unlimited; do
    { if with_room $room ./rstat update stats $time 7 2> /dev/null; then echo $room >> recorded; fi; } &
  done
  wait
  echo unlimited | diff - recorded
  cmp expected stats
done
