#!/bin/sh
# Tests the output and exit codes of the built program, $PROGRAM. It runs in an empty folder.
set -eu
. "$(dirname "$0")/expect.sh"

examples=$(dirname "$0")/../examples
expect_exit 0 "$PROGRAM" "$examples/village.txt"
diff "$examples/village.json" out

expect_exit 0 "$PROGRAM" --at 0.3 "$examples/chase.txt"
diff "$examples/chase.json" out

sed 's|28/2|29/2|' "$examples/village.txt" > wrong
expect_exit 1 "$PROGRAM" < wrong
expect_text err 'come to 28, not 29'

expect_exit 2 "$PROGRAM" missing
expect_text err 'no such file or folder'

if [ -w /dev/full ]; then
  expect_exit 3 sh -c '"$0" "$1" > /dev/full' "$PROGRAM" "$examples/village.txt"
  expect_text err 'the output is incomplete'
fi

expect_exit 0 "$PROGRAM" --help
expect_text out usage
