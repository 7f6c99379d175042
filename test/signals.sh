#!/bin/sh
# Stops the updater with signals.
set -eu
. "$(dirname "$0")/helpers.sh"

readonly next_minute="$(unix_time 2027-01-05T22:30Z)"

# SIGTERM comes at moments all through the first 10 ms, which is longer than an update takes.
for slots in '65535 65535 65535' '1440 720 365'; do
  rm -f before
  ./rstat create before $slots
  ./rstat update before $(three_days)
  cp before after
  ./rstat update after $next_minute 7

  for delay in $(LC_ALL=C seq 0.0001 0.00005 0.01); do
    cp before stats
    code=0
    timeout --foreground --preserve-status "$delay" ./rstat update stats $next_minute 7 || code=$?
    [ "$code" = 0 ] || [ "$code" = 143 ]
    cmp -s before stats || cmp -s after stats || { echo "torn by SIGTERM after $delay s"; exit 1; }
  done
done

# Whichever signal comes, at whichever step of the writing, the update either records all of its
# pairs and exits with 0, or leaves the file as it was. KILL and STOP can't be caught, nor can the C
# library's own 32 and 33. The three that a terminal sends to pause a program don't end it.
build_faulty_disk
create_small_file before
pairs=$(midnight_pairs)
cp before after
./rstat update after $pairs
ulimit -c 0
for signal in $(seq 1 31) $(seq 34 64); do
  case $(kill -l $signal) in KILL | STOP | TSTP | TTIN | TTOU) continue ;; esac
  step=1
  while code=$(update_with_fault before stats "$pairs" FAULT_SIGNAL=$signal FAULT_STEP=$step); do
    if [ $code = 0 ]; then expected=after; else expected=before; fi
    cmp -s $expected stats || { echo "signal $signal at step $step: exit code $code, but the file isn't as $expected"; exit 1; }
    step=$((step + 1))
  done

  # The file's 128 bytes take 13 steps, so no write went past faulty_disk.c.
  [ $step -gt 13 ]
done

# A signal ends a wait for the lock, while the lock is still held. If it didn't, KILL would give 137.
create_small_file before
cp before stats
exec 9< stats
flock --shared 9
for signal in 1 2 3 10 14 15; do
  expect_exit $((128 + signal)) \
    timeout --foreground --preserve-status --signal=$signal --kill-after=5 0.2 \
    ./rstat update stats $(midnight_pairs) 9<&-
  cmp before stats
done
