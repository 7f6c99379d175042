# What the scripts share. It builds the old command as ./rstat, in the script's empty folder.
# No helper reads or sets a script's variables: those that have their own run in a subshell.
cc -O2 -Wall -Wextra -Werror -o rstat "$(dirname "$0")/../legacy/main.c" "$(dirname "$0")/../legacy/rstat.c"

# Runs a command, saves what it prints in the files out and err, and checks its exit code.
expect_exit() (
  expected_code=$1
  shift
  code=0
  "$@" > out 2> err || code=$?
  if [ "$code" != "$expected_code" ]; then
    echo "$*: expected exit code $expected_code, but got $code: $(cat err)"
    exit 1
  fi
)

expect_text() {
  grep -qF -- "$2" "$1" || { echo "expected '$2' in $1, but got: $(head "$1")"; exit 1; }
}

# Prints the Unix time of a time in UTC, such as 2027-01-05T22:30Z.
unix_time() { date -u -d "$1" +%s; }

# Usage: steady_pairs FROM UNTIL REQUESTS
# Prints a pair for the updater for each minute from FROM up to UNTIL, which isn't included.
steady_pairs() { seq -f "%.0f $3" "$(unix_time "$1")" 60 $(($(unix_time "$2") - 60)); }

# The history that most tests go on from. Its next minute is 22:30 on the 5th.
three_days() { steady_pairs 2027-01-03T00:00Z 2027-01-05T22:30Z 5; }

# Runs a command that can't write more than the given number of 512-byte blocks to a file.
with_room() (
  trap '' XFSZ
  ulimit -f "$1"
  shift
  "$@"
)

# Usage: describe_folder FOLDER [FIELDS]
# Lists each entry's name, inode, links, type, permissions, owner and size, and any more of stat's FIELDS.
describe_folder() (
  cd "$1"
  stat -c "%N %i %h %A %u %g %s ${2:-}" $(ls -A)
)

build_faulty_disk() {
  cc -O2 -Wall -Wextra -Werror -shared -fPIC -o faulty_disk.so "$(dirname "$0")/faulty_disk.c" -ldl
}

# Makes a file of 128 bytes with the given name, whose every slot midnight_pairs changes.
create_small_file() {
  rm -f "$1"
  ./rstat create "$1" 3 2 2
  ./rstat update "$1" $(unix_time 2027-01-05T23:57Z) 5
}

midnight_pairs() {
  echo $(unix_time 2027-01-05T23:58Z) 7 $(unix_time 2027-01-05T23:59Z) 8 $(unix_time 2027-01-06T00:00Z) 9
}

# Usage: update_with_fault ORIGINAL COPY PAIRS SETTING...
# Updates a fresh copy of a file with those settings of faulty_disk.c, saves the messages in the file
# err, and prints the exit code. It fails if the update ended before its fault was due.
update_with_fault() (
  cp "$1" "$2"
  copy=$2 pairs=$3
  shift 3
  code=0
  env --default-signal LD_PRELOAD=./faulty_disk.so "$@" ./rstat update "$copy" $pairs 2> err || code=$?
  echo $code
  grep -q '^fault$' err
)
