#!/bin/sh
# Runs the built program, $PROGRAM, on a file that the old command writes.
set -eu
. "$(dirname "$0")/helpers.sh"

start=$(unix_time 2027-01-05T00:00Z)
./rstat create stats 1440 720 730
./rstat update stats $start 12 $((start + 180)) 0
expect_exit 0 "$PROGRAM" timeline stats
diff - out <<END
FROM               UNTIL              RING      REQUESTS  STATUS
2027-01-05T00:00Z  2027-01-05T00:01Z  minute          12  complete
2027-01-05T00:01Z  2027-01-05T00:03Z  -                -  no data
2027-01-05T00:03Z  2027-01-05T00:04Z  minute           0  complete
END

expect_exit 2 "$PROGRAM" timeline missing
expect_text err 'no such file or folder'
expect_exit 0 "$PROGRAM" --help
expect_text out usage

# An update that stopped after the minute ring is reported.
cp stats updated
./rstat update updated $((start + 240)) 5
dd if=updated of=stats bs=16 count=1441 conv=notrunc 2> /dev/null
expect_exit 1 "$PROGRAM" timeline stats
expect_text err 'hour 2027-01-05T00:00Z counts 12 in 2 minutes, but finer rings count 17 in 3 minutes'

# If its writer still holds the lock, the reader waits for the rest.
exec 9< stats
flock 9
"$PROGRAM" timeline stats > out 9<&- &
reader=$!
sleep 1
dd if=updated of=stats conv=notrunc 2> /dev/null
exec 9<&-
wait $reader
expect_text out '2027-01-05T00:05Z  minute           5  complete'
