# What the scripts share. It builds the old command as ./rstat, in the script's empty folder.
legacy=$(dirname "$0")/../legacy
cc -O2 -Wall -Wextra -Werror -o rstat "$legacy/main.c" "$legacy/rstat.c"

# Runs a command, saves what it prints in the files out and err, and checks its exit code.
expect_exit() {
  expected_code=$1
  shift
  code=0
  "$@" > out 2> err || code=$?
  if [ "$code" != "$expected_code" ]; then
    echo "$*: expected exit code $expected_code, but got $code: $(cat err)"
    exit 1
  fi
}

expect_text() {
  grep -qF -- "$2" "$1" || { echo "expected '$2' in $1, but got: $(head "$1")"; exit 1; }
}

# Runs a command that can't write more than the given number of 512-byte blocks to a file.
with_room() (
  trap '' XFSZ
  ulimit -f "$1"
  shift
  "$@"
)

# Usage: describe_folder FOLDER [FIELDS]
# Lists each entry's name, inode, links, type, permissions, owner and size, and any more of stat's FIELDS.
describe_folder() (
  cd "$1"
  stat -c "%N %i %h %A %u %g %s ${2:-}" $(ls -A)
)

# Builds faulty_disk.c, and makes two small files: `before`, and `after` an update with $pairs.
# Its pairs cross midnight, and change every slot.
prepare_faults() {
  cc -O2 -Wall -Wextra -Werror -shared -fPIC -o faulty_disk.so "$(dirname "$0")/faulty_disk.c" -ldl
  rm -f before
  ./rstat create before 3 2 2
  ./rstat update before 1799193420 5
  pairs='1799193480 7 1799193540 8 1799193600 9'
  cp before after
  ./rstat update after $pairs
}

# Runs that update on `stats`, a copy of `before`, with the given settings of faulty_disk.c.
# It sets $code, and fails if the update ended before its fault was due.
update_with_fault() {
  cp before stats
  code=0
  env --default-signal LD_PRELOAD=./faulty_disk.so "$@" ./rstat update stats $pairs 2> err || code=$?
  grep -q '^fault$' err
}
