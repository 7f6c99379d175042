#!/bin/sh
# Runs the old command with its standard streams closed.
set -eu
. "$(dirname "$0")/helpers.sh"

./rstat create stats 3 2 2
./rstat update stats 90000 1 90060 2 90120 4 90299 8 97200 4294967295
head -c 127 stats > short

# Usage: run_on_copies FOLDER ARGUMENTS
# Runs the command in a new folder, with copies of the two files, and prints its exit code.
run_on_copies() (
  rm -rf "$1"
  mkdir "$1"
  cp stats short "$1"
  code=0
  (cd "$1" && eval "../rstat $2") > /dev/null 2>&1 || code=$?
  echo $code
)

# A file could take the place of a standard stream that's closed. Whichever are, each command leaves
# the same files as it does with all of them open. Only output that's lost changes the exit code.
for closed in '<&-' '>&-' '2>&-' '<&- >&-' '<&- 2>&-' '>&- 2>&-' '<&- >&- 2>&-'; do
  for command in 'create new 1 1 1' 'create stats 1 1 1' 'read stats day' 'read short day' \
    'update stats 97260 1' 'update stats 97200 1' 'update stats 97260 x' 'update short 97260 1'; do
    expected_code=$(run_on_copies open "$command")
    case "$command $closed" in read*' >&-'*) expected_code=1 ;; esac
    code=$(run_on_copies closed "$command $closed")
    diff -r open closed && [ "$code" = "$expected_code" ] || { echo "rstat $command $closed: exit $code"; exit 1; }
  done
done
