#!/bin/sh
# Grades 2,000 km with 200,000 patches of mud, listed out of order, and then with as many corners
# and sections too. Each takes about a second. The limit on CPU time stops a run in which each patch
# is compared with all of the patches, corners or sections.
set -eu
rubric=$(dirname "$0")/../examples/rubric.json
ulimit -t 30

# Takes the numbers of slopes and of sections, and the effort that's expected.
grade_muddy() {
  awk -v slopes="$1" -v sections="$2" 'BEGIN {
    printf "{\"name\": \"Muddy\", \"points\": [[0, 0]"
    for (i = 1; i <= slopes; i++) printf ",[%d,%d]", i * 2000000 / slopes, (slopes > 1) * (i % 2)
    printf "], \"sections\": ["
    for (i = 1; i <= sections; i++) {
      printf "%s{\"name\": \"Path\", \"length\": %d, \"tags\": []}", (i > 1 ? "," : ""), 2000000 / sections
    }
    printf "], \"seasons\": {\"spring\": [{\"kind\": \"wind\"}"
    for (i = 0; i < 200000; i++) {
      from = i * 7919 % 200000 * 10
      printf ",{\"kind\": \"mud\", \"from\": %d, \"to\": %d}", from, from + 5
    }
    printf "]}}"
  }' > muddy.json

  "$PROGRAM" grade exact.json muddy.json --season spring > out
  test "$(grep -c ': mud$' out)" = 400000
  grep -q "^Forward: .* as tiring as $3 m on the flat" out
}

sed 's/"noise": 3/"noise": 0/' "$rubric" > exact.json
grade_muddy 1 1 2100000
grade_muddy 200000 200000 3150000
