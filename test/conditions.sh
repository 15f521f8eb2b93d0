#!/bin/sh
# Grades 2,000 km with 200,000 patches of mud. That takes about a second, and the limit on CPU time
# stops it if each patch is compared with all of the others.
set -eu
rubric=$(dirname "$0")/../examples/rubric.json
ulimit -t 30

awk 'BEGIN {
  printf "{\"name\": \"Muddy\", \"points\": [[0, 0], [2000000, 0]], "
  printf "\"sections\": [{\"name\": \"Path\", \"length\": 2000000, \"tags\": []}], "
  printf "\"seasons\": {\"spring\": [{\"kind\": \"wind\"}"
  for (i = 0; i < 200000; i++) printf ",{\"kind\": \"mud\", \"from\": %d, \"to\": %d}", i * 10, i * 10 + 5
  printf "]}}"
}' > muddy.json

"$PROGRAM" grade "$rubric" muddy.json --season spring > out
test "$(grep -c ': mud$' out)" = 400000
grep -qF 'Forward: 0 m of ascent, as tiring as 2100000 m on the flat' out
