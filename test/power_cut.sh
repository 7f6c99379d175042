#!/bin/sh
# Repeats an update after a power cut, which kept only some of what it wrote.
set -eu
. "$(dirname "$0")/helpers.sh"

readonly next_minute="$(unix_time 2027-01-05T22:30Z)"

# 22:20 on the 5th is an outage, and the first page of the update for 22:30 never reaches the disk.
./rstat create stats 1440 720 730
./rstat update stats $(three_days | grep -v "^$(unix_time 2027-01-05T22:20Z)")
cp stats before
./rstat update stats $next_minute 9000
dd if=before of=stats bs=4096 count=1 conv=notrunc 2> /dev/null
cp stats torn
expect_exit 1 ./rstat update stats $next_minute 9000
expect_text err "rstat: $next_minute: already recorded"
cmp torn stats

./rstat update stats $(steady_pairs 2027-01-05T22:31Z 2027-01-06T23:31Z 5)
expect_exit 0 "$PROGRAM" report stats 2027-01-05T22:00Z 2027-01-05T23:00Z
expect_text out '>=9290  partial, 59 of 60 minutes'

# Usage: lose SLOTS PART...
# Makes `torn` from `after`, with those parts as they were in `before`. Each ring has SLOTS slots.
lose() (
  slots=$1
  shift
  cp after torn
  for part in "$@"; do
    case $part in
      header) first=0 count=1 ;;
      minutes) first=1 count=$slots ;;
      hours) first=$((1 + slots)) count=$slots ;;
      days) first=$((1 + 2 * slots)) count=$slots ;;
    esac
    dd if=before of=torn bs=16 skip=$first seek=$first count=$count conv=notrunc 2> /dev/null
  done
)

# Gives a pair for each of these minutes, counted from 2027-01-05T23:55Z.
pairs_for() (
  start=$(unix_time 2027-01-05T23:55Z)
  for minute in "$@"; do echo $((start + minute * 60 + 30)) 7; done
)

# Usage: expect_refusal MESSAGE MINUTE...
# An update of those minutes is refused, and leaves a copy of `torn` as it was.
expect_refusal() (
  message=$1
  shift
  cp torn tried
  expect_exit 1 ./rstat update tried $(pairs_for "$@")
  expect_text err "$message"
  cmp torn tried
)

# As long as the header or the minute ring kept an update, no repeat of it changes the file, and the
# next minute is accepted. The commands cross midnight, skip minutes, and lap the minute ring.
for slots in 1 2 9; do
  for minutes in '2' '5' '2 3 4' '3 4 5 6 7 8' '2 11 20'; do
    last=${minutes##* }
    rm -f before
    ./rstat create before $slots $slots $slots
    ./rstat update before $(pairs_for 0)
    cp before after
    ./rstat update after $(pairs_for $minutes)

    for finer in '' header minutes; do
      for coarser in '' hours days 'hours days'; do
        lose $slots $finer $coarser
        refusal='not after the last minute'
        if [ "$finer" = header ]; then refusal='already recorded'; fi
        expect_refusal "$refusal" $minutes
        expect_refusal "$refusal" $last
        expect_refusal "$refusal" 1 $last $((last + 1))
        expect_exit 0 ./rstat update torn $(pairs_for $((last + 1)))
      done
    done

    # If none of it was kept, the repeat records it once.
    lose $slots header minutes hours days
    expect_exit 0 ./rstat update torn $(pairs_for $minutes)
    cmp after torn
  done
done

# The older refusals come first. Here the minute ring has a minute that's too far after the header's.
rm before
./rstat create before 2 2 2
./rstat update before $(pairs_for 0)
cp before after
./rstat update after $(pairs_for 527040 527041)
lose 2 header
expect_refusal 'too far ahead' 527041
