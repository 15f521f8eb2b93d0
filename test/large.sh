#!/bin/sh
# Grades 5,000 km of gentle hills, from a million points that are each off by up to 1.5 m. A ledge
# one meter long is hidden near the end.
set -eu
rubric=$(dirname "$0")/../examples/rubric.json

awk 'BEGIN {
  printf "{\"name\": \"Long\", \"points\": [[0, 500]"
  seed = 1
  for (i = 1; i <= 1000000; i++) {
    seed = seed * 16807 % 2147483647
    printf ",[%d,%.2f]", i * 5, 500 + 200 * sin(i / 900) + 10 * sin(i / 97) + 3 * seed / 2147483647 - 1.5
  }
  printf "], \"sections\": ["
  for (i = 1; i <= 9999; i++) printf "{\"name\": \"Path %d\", \"length\": 500, \"tags\": [\"path\"]},", i
  printf "{\"name\": \"Ledge\", \"length\": 1, \"tags\": [\"ledge\"]},"
  printf "{\"name\": \"Last\", \"length\": 499, \"tags\": []}]}"
}' > long.json

"$PROGRAM" grade "$rubric" long.json > out
test "$(grep -cF '4999500 m to 4999501 m (Ledge): ledge' out)" = 4
if grep -q 'awkward descents' out; then echo "noise was taken for a descent"; exit 1; fi

"$PROGRAM" turnaround "$rubric" long.json --effort 5 --footing 5 --exposure 3 > out
grep -qF 'Turn back after 4999500 m' out

# Rounding hides neither the ledge nor any of the route, and doesn't send a walker onto the ledge.
"$PROGRAM" grade "$rubric" long.json --round 1000 > out
test "$(grep -cF '4999000 m to 5000000 m (Ledge): ledge' out)" = 4
test "$(awk '/ \/ .* \/ / { sum += $(NF - 7) } END { print sum }' out)" = 5000000

"$PROGRAM" turnaround "$rubric" long.json --effort 5 --footing 5 --exposure 3 --round 1000 > out
grep -qF 'Turn back after 4999000 m' out
