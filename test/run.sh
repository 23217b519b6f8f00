#!/bin/sh
# Tests the output and exit codes of the built program, $PROGRAM. It runs in an empty folder.
set -eu

# Runs a command, saves what it prints in the files out and err, and checks its exit code.
expect_exit() {
  expected_code=$1
  shift
  code=0
  "$@" > out 2> err || code=$?
  if [ "$code" != "$expected_code" ]; then
    echo "$*: expected exit code $expected_code, but got $code: $(cat err)"
    exit 1
  fi
}

expect_text() {
  grep -qF -- "$2" "$1" || { echo "expected '$2' in $1, but got: $(cat "$1")"; exit 1; }
}

printf 'tray Hills\nchannel Hills to sea delay 1 width 4\nforecast 5\n' > river
printf 'run 3\nat 1 rain Hills 10\n' > script
expect_exit 0 "$PROGRAM" river script
expect_text out '10 poured in = 2 stored + 4 traveling + 4 drained away'

expect_exit 0 "$PROGRAM" river - --csv < script
expect_text out '3,2,10,2,4,4'

expect_exit 1 "$PROGRAM" script river
expect_text err 'river, line 1: expected tray'

expect_exit 2 "$PROGRAM" river missing
expect_text err 'no such file or folder'

expect_exit 0 "$PROGRAM" --help
expect_text out usage

expect_exit 2 "$PROGRAM" river script --chart
expect_text err '--chart'

# A full disk mustn't pass for a finished run.
if [ -w /dev/full ]; then
  expect_exit 3 sh -c '"$PROGRAM" river script --csv > /dev/full'
  expect_text err 'the output is incomplete'
fi
