#!/bin/sh
# Zigzags between the lowest and the highest elevation, under the most tiring rubric there can be.
set -eu
. "$(dirname "$0")/expect.sh"

cat > rubric.json <<END
{"noise": 3, "slopes": {"up": [1, 2, 3, 4], "down": [1, 2, 3, 4]},
 "effort": {"per_meter_up": 1000, "per_meter_down": 1000, "grades": [1, 2, 3, 4]},
 "climbs": {"gradient": 8, "rest": 200, "grades": [1, 2, 3, 4]},
 "tags": {"bog": {"extra_effort": 10000}}, "conditions": {"snow": {"extra_effort": 10000}}}
END

# Takes a number of slopes.
write_saw() {
  awk -v slopes="$1" 'BEGIN {
    printf "{\"name\": \"Saw\", \"points\": [[0, -1000]"
    for (i = 1; i <= slopes; i++) printf ",[%d,%d]", i, (i % 2 ? 10000 : -1000)
    printf "], \"sections\": [{\"name\": \"Bog\", \"length\": %d, \"tags\": [\"bog\"]}], ", slopes
    printf "\"seasons\": {\"winter\": [{\"kind\": \"snow\"}]}}"
  }' > saw.json
}

# The most tiring route that's accepted gets an answer, so no other can overflow.
write_saw 90909
expect_exit 0 "$PROGRAM" grade rubric.json saw.json --season winter
expect_exit 0 "$PROGRAM" turnaround --effort 5 --footing 5 --exposure 5 rubric.json saw.json \
  --season winter

for slopes in 90910 2100000; do
  write_saw "$slopes"
  expect_exit 1 "$PROGRAM" grade rubric.json saw.json --season winter
done
