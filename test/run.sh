#!/bin/sh
# Tests the output and exit codes of the built program, $PROGRAM. It runs in an empty folder.
set -eu

. "$(dirname "$0")/helpers.sh"
examples=$(dirname "$0")/../examples

expect_exit 0 "$PROGRAM" "$examples/old.rules" "$examples/new.rules"
expect_text out '2028-03-12T07:00:00Z  2028-04-02T07:00:00Z  -05:00  -04:00'

expect_exit 1 "$PROGRAM" "$examples/old.rules" "$examples/new.rules" "$examples/appointments.csv"
expect_text out '6 appointments: 2 unchanged, 2 shifted, 1 newly ambiguous, 1 now impossible'

if [ -w /dev/full ]; then
  expect_exit 3 sh -c '"$PROGRAM" "$0" "$0" > /dev/full' "$examples/old.rules"
  expect_text err 'the output is incomplete'
fi

expect_exit 2 "$PROGRAM" "$examples/old.rules" missing
expect_text err 'no such file or folder'

expect_exit 0 "$PROGRAM" --help
expect_text out usage
