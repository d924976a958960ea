#!/bin/sh
# Tests the output and exit codes of the built program, $PROGRAM. It runs in an empty folder.
set -eu
examples=$(dirname "$0")/../examples

# Runs a command, saves what it prints in the files out and err, and checks its exit code.
expect_exit() {
  expected_code=$1
  shift
  code=0
  "$@" > out 2> err || code=$?
  if [ "$code" != "$expected_code" ]; then
    echo "$*: expected exit code $expected_code, but got $code: $(cat err)"
    exit 1
  fi
}

expect_text() {
  grep -qF -- "$2" "$1" || { echo "expected '$2' in $1, but got: $(cat "$1")"; exit 1; }
}

# A whole day, flown five times.
expect_exit 0 "$PROGRAM" "$examples/day.json"
expect_text out 'All wheels working: 8 of 9 captured'
expect_text out 'Pictures that survive the loss of any one wheel: 7 of 9'
expect_text out 'Pleiades    captured    missed    captured  missed    missed    no'

# The pass that README.md shows.
expect_exit 0 "$PROGRAM" "$examples/japan.json"
expect_text out 'Tokyo Bay      2263   2283       0.0500         0.0018  captured'
expect_text out 'Osaka          2340   2400       0.0500         0.0018  missed: went out of view at 2384.556 s'
expect_text out 'Pictures that survive the loss of any one wheel: 4 of 7'

expect_exit 2 "$PROGRAM" missing
expect_text err 'no such file or folder'

# A report that can't be written mustn't pass for one that was.
if [ -w /dev/full ]; then
  expect_exit 3 sh -c '"$0" "$1" > /dev/full' "$PROGRAM" "$(dirname "$0")/drift.json"
  expect_text err 'the output is incomplete'
fi

expect_exit 0 "$PROGRAM" --help
expect_text out usage
