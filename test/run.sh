#!/bin/sh
# Tests the output and exit codes of the built program, $PROGRAM. It runs in an empty folder.
set -eu
. "$(dirname "$0")/expect.sh"
examples=$(dirname "$0")/../examples

expect_exit 0 "$PROGRAM" grade "$examples/rubric.json" "$examples/raven-ridge.json"
diff "$examples/raven-ridge.txt" out

expect_exit 0 "$PROGRAM" turnaround "$examples/rubric.json" "$examples/raven-spur.json" \
  --track "$examples/raven-spur.gpx" --effort 3 --footing 3 --exposure 2 --distance 4300
grep -qxF "That's 148.491 m past Spring, at 46.01934, 8.00000." out

expect_exit 1 "$PROGRAM" grade "$examples/rubric.json" "$examples/raven-ridge.json" --season monsoon
expect_exit 2 "$PROGRAM" grade "$examples/rubric.json" missing
expect_exit 2 "$PROGRAM" grade
