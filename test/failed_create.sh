#!/bin/sh
# Runs `rstat create` where it has no room, or where its name is taken.
set -eu
. "$(dirname "$0")/helpers.sh"

# A create that fails doesn't block the next try.
expect_exit 1 with_room 1 ./rstat create retried 1440 720 365
expect_text err 'File too large'
expect_exit 0 ./rstat create retried 1440 720 365

# Wherever a create fails, and whatever already has its name, the folder is left as it was. The
# message may be lost too.
./rstat create stats 3 2 2
./rstat update stats 90000 1 90060 2 90120 4 90299 8 97200 4294967295
head -c 127 stats > short
mkdir folder folder/subfolder
cp stats short folder
: > folder/empty
ln -s stats folder/link
ln -s nowhere folder/dangling

# Unlike a failed update, it mustn't even change when a file was last written.
snapshot() { describe_folder "$1" '%b %y' && cksum "$1/stats" "$1/short" "$1/empty"; }
snapshot folder > untouched

for name in new stats short empty link dangling subfolder missing/new; do
  for room_and_minutes in '0 1' '1 100' '1 1440' '16 1440' '1000 65535'; do
    for messages in '' '2>&-' '2> /dev/full'; do
      set -- $room_and_minutes
      command="with_room $1 ./rstat create folder/$name $2 1 1 $messages"
      expect_exit 1 eval "$command"
      snapshot folder | diff untouched - || { echo "$command changed the folder"; exit 1; }
    done
  done
done
