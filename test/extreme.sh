#!/bin/sh
# Zigzags between the lowest and the highest elevation, under the most tiring rubric there can be.
set -eu

cat > rubric.json <<END
{"noise": 3, "slopes": {"up": [1, 2, 3, 4], "down": [1, 2, 3, 4]},
 "effort": {"per_meter_up": 1000, "per_meter_down": 1000, "grades": [1, 2, 3, 4]},
 "climbs": {"gradient": 8, "rest": 200, "grades": [1, 2, 3, 4]},
 "tags": {"bog": {"extra_effort": 10000}}, "conditions": {"snow": {"extra_effort": 10000}}}
END

# Takes a number of slopes, the exit code that's expected, and a command with its options.
expect_exit() {
  awk -v slopes="$1" 'BEGIN {
    printf "{\"name\": \"Saw\", \"points\": [[0, -1000]"
    for (i = 1; i <= slopes; i++) printf ",[%d,%d]", i, (i % 2 ? 10000 : -1000)
    printf "], \"sections\": [{\"name\": \"Bog\", \"length\": %d, \"tags\": [\"bog\"]}], ", slopes
    printf "\"seasons\": {\"winter\": [{\"kind\": \"snow\"}]}}"
  }' > saw.json

  expected_code=$2
  shift 2
  code=0
  "$PROGRAM" "$@" rubric.json saw.json --season winter > out 2> err || code=$?
  if [ "$code" != "$expected_code" ]; then
    echo "$*: expected exit code $expected_code, but got $code: $(cat err)"
    exit 1
  fi
}

# The most tiring route that's accepted gets an answer, so no other can overflow.
expect_exit 90909 0 grade
expect_exit 90909 0 turnaround --effort 5 --footing 5 --exposure 5
expect_exit 90910 1 grade
expect_exit 2100000 1 grade
