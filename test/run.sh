#!/bin/sh
# Tests the output and exit codes of the built program, $PROGRAM. It runs in an empty folder.
set -eu

# Runs a command, saves what it prints in the files out and err, and checks its exit code.
expect_exit() {
  expected_code=$1
  shift
  code=0
  "$@" > out 2> err || code=$?
  if [ "$code" != "$expected_code" ]; then
    echo "$*: expected exit code $expected_code, but got $code: $(cat err)"
    exit 1
  fi
}

expect_text() {
  grep -qF -- "$2" "$1" || { echo "expected '$2' in $1, but got: $(cat "$1")"; exit 1; }
}

expect_exit 0 "$PROGRAM" create map 1000 1000
printf 'grow 0 0 200 100\n' > woods
expect_exit 0 "$PROGRAM" update map woods
echo 'clear 120 0 1 100' | expect_exit 0 "$PROGRAM" update map
expect_text out 'split 1 -> 1 2'

expect_exit 0 "$PROGRAM" patches map
printf 'patch 1 area 12000 at 0 0\npatch 2 area 7900 at 121 0\n' | diff - out

# A limit on the size of files has room for this journal, but stops its pages from being written.
echo 'clear 0 0' > corner
expect_exit 0 sh -c 'trap "" XFSZ; ulimit -f 24; exec "$0" update map corner' "$PROGRAM"
expect_text err 'safe in the journal'
expect_exit 0 "$PROGRAM" check map
expect_text out 'ok: 2 patches, 19899 forested'
test -e map/journal
expect_exit 0 "$PROGRAM" update map corner
expect_text out 'no change'
test ! -e map/journal

expect_exit 2 "$PROGRAM" update map missing
expect_text err 'no such file or folder'

expect_exit 0 "$PROGRAM" create wide 100000 100000
echo 'grow 0 0 30000 30000' | expect_exit 1 env STET_MEMORY=64M "$PROGRAM" update wide
expect_text err 'too large for memory'

expect_exit 0 "$PROGRAM" --help
expect_text out usage
expect_text out restore
