#!/bin/sh
# Grades a million points of rolling hills that have no rest between them, so that 200,000 climbs
# tie on one hillside. It takes a few seconds. The limit on CPU time stops a run in which the ground
# beside each climb is searched again.
set -eu
rubric=$(dirname "$0")/../examples/rubric.json
ulimit -t 30

awk 'BEGIN {
  split("50 100 150 75 0", heights)
  printf "{\"name\": \"Rolling\", \"points\": [[0, 0]"
  for (i = 1; i <= 1000000; i++) printf ",[%d,%d]", i * 40, heights[(i - 1) % 5 + 1]
  printf "], \"sections\": [{\"name\": \"Path\", \"length\": 40000000, \"tags\": []}]}"
}' > rolling.json

"$PROGRAM" grade "$rubric" rolling.json > out
test "$(grep -c ': 150 m at 125%, grade 2$' out)" = 200000
test "$(grep -c ': 150 m at 187%, grade 2$' out)" = 200000

"$PROGRAM" turnaround "$rubric" rolling.json --effort 1 --footing 5 --exposure 5 > out
grep -qF 'Turn back after 119.999 m' out
