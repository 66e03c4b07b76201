#!/bin/sh
# Tests the output and exit codes of the built program, $PROGRAM. It runs in an empty folder.
set -eu

# Runs a command, saves what it prints in the files out and err, and checks its exit code.
expect_exit() {
  expected_code=$1
  shift
  code=0
  "$@" > out 2> err || code=$?
  if [ "$code" != "$expected_code" ]; then
    echo "$*: expected exit code $expected_code, but got $code: $(cat err)"
    exit 1
  fi
}

expect_text() {
  grep -qF -- "$2" "$1" || { echo "expected '$2' in $1, but got: $(cat "$1")"; exit 1; }
}

here=$(dirname "$0")
expect_exit 0 "$PROGRAM" "$here/../example" --utc-offset +12:00
diff "$here/example-report.txt" out

expect_exit 0 "$PROGRAM" "$here/../example" --utc-offset +12:00 --places "$here/../example/places.csv"
diff "$here/example-places-report.txt" out

# The places file may be outside the folder.
echo 'place,open_from_deg,open_to_deg,high_waves_m,floods_at_mm' > blank.csv
expect_exit 0 "$PROGRAM" "$here/../example" --utc-offset +12:00 --places blank.csv
diff "$here/example-report.txt" out

expect_exit 1 "$PROGRAM" "$here/../example"
expect_text err 'notes.csv, line 2'

expect_exit 2 "$PROGRAM" missing
expect_text err 'no such file or folder'

expect_exit 0 "$PROGRAM" --help
expect_text out usage

if [ -w /dev/full ]; then
  expect_exit 3 sh -c '"$PROGRAM" "$1" --utc-offset +12:00 > /dev/full' sh "$here/../example"
  expect_text err 'the output is incomplete'
fi
