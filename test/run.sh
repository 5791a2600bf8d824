#!/bin/sh
# Tests the output and exit codes of the built program, $PROGRAM. It runs in an empty folder.
set -eu
. "$(dirname "$0")/lane.sh"

# Runs a command, saves what it prints in the files out and err, and checks its exit code.
expect_exit() {
  expected_code=$1
  shift
  code=0
  "$@" > out 2> err || code=$?
  if [ "$code" != "$expected_code" ]; then
    echo "$*: expected exit code $expected_code, but got $code: $(cat err)"
    exit 1
  fi
}

expect_text() {
  grep -qF -- "$2" "$1" || { echo "expected '$2' in $1, but got: $(cat "$1")"; exit 1; }
}

write_lane average=5 minimum=3 uniformity=0.4
expect_exit 0 "$PROGRAM" lane.json -o lane.ppm
expect_text out 'Class Lane: met'
expect_text lane.ppm P6

# A report that's lost mustn't look like a verdict.
expect_exit 3 sh -c '"$PROGRAM" lane.json -o lane.ppm >&-'
expect_text err 'the report is incomplete'

# Nor may the image take the place of the file that the report is printed to.
expect_exit 2 sh -c '"$PROGRAM" lane.json -o both > both'
expect_text err 'would overwrite the report'

expect_exit 2 "$PROGRAM" missing -o lane.ppm
expect_text err 'no such file or folder'

expect_exit 0 "$PROGRAM" --help
expect_text out usage
