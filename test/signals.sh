#!/bin/sh
# Stops the updater with signals.
set -eu
. "$(dirname "$0")/helpers.sh"

# SIGTERM comes at moments all through the first 10 ms, which is longer than an update takes.
for slots in '65535 65535 65535' '1440 720 365'; do
  rm -f before
  ./rstat create before $slots
  ./rstat update before $(seq -f '%.0f 5' 1798934400 60 1799188140)
  cp before after
  ./rstat update after 1799188200 7

  for delay in $(LC_ALL=C seq 0.0001 0.00005 0.01); do
    cp before stats
    code=0
    timeout --foreground --preserve-status "$delay" ./rstat update stats 1799188200 7 || code=$?
    [ "$code" = 0 ] || [ "$code" = 143 ]
    cmp -s before stats || cmp -s after stats || { echo "torn by SIGTERM after $delay s"; exit 1; }
  done
done
