#!/bin/sh
# Tests the output and exit codes of the built program, $PROGRAM. It runs in an empty folder.
set -eu
cp "$(dirname "$0")/../examples/town.roads" .

# Runs the program, saves what it prints in the files out and err, and checks its exit code.
expect_exit() {
  expected_code=$1
  shift
  code=0
  "$PROGRAM" "$@" > out 2> err || code=$?
  if [ "$code" != "$expected_code" ]; then
    echo "$*: expected exit code $expected_code, but got $code: $(cat err)"
    exit 1
  fi
}

expect_text() {
  grep -qF -- "$2" "$1" || { echo "expected '$2' in $1, but got: $(cat "$1")"; exit 1; }
}

expect_exit 0 check town.roads
expect_text out 'Roads: 9 (1 closed)'

expect_exit 2 check missing
expect_text err 'no such file or folder'

# Landmarks can be piped from one run into another.
"$PROGRAM" prepare town.roads --out /dev/stdout |
  expect_exit 0 route town.roads 1 4 --landmarks /dev/stdin
test ! -s err || { echo "piped landmarks: $(cat err)"; exit 1; }
