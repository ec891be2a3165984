#!/bin/sh
# Tests the output and exit codes of the built program, $PROGRAM. It runs in an empty folder.
set -eu

# Runs a command, saves what it prints in the files out and err, and checks its exit code.
expect_exit() {
  expected_code=$1
  shift
  code=0
  "$@" > out 2> err || code=$?
  if [ "$code" != "$expected_code" ]; then
    echo "$*: expected exit code $expected_code, but got $code: $(cat err)"
    exit 1
  fi
}

expect_text() {
  grep -qF -- "$2" "$1" || { echo "expected '$2' in $1, but got: $(cat "$1")"; exit 1; }
}

printf '[scores]\nagency, speed, quality\nAcme, 9, 5\nBolt, 3, 7\n[agreed]\n' > card
echo 'quality >= 2 * speed' >> card
expect_exit 0 "$PROGRAM" card
expect_text out '2/3 (~66.67%)'

echo 'speed >= 40%' >> card
expect_exit 1 "$PROGRAM" < card
expect_text out 'line 7:  speed >= 40%'

expect_exit 2 "$PROGRAM" missing
expect_text err 'no such file or folder'

expect_exit 2 "$PROGRAM" --unknown card
expect_text err 'unknown option'

# A report that was lost mustn't look like an answer.
if [ -w /dev/full ]; then
  expect_exit 3 sh -c '"$PROGRAM" card > /dev/full'
  expect_text err 'the report is incomplete'
fi

expect_exit 0 "$PROGRAM" --help
expect_text out usage
