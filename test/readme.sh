#!/bin/sh
# Runs each command that README.md shows after a $, and compares what it prints with what's shown.
set -eu
project=$(cd "$(dirname "$0")/.." && pwd)
ln -s "$project/examples" examples
mkdir tmp
ln -s "$PROGRAM" tmp/trailgrade

# An example lasts as long as its indented block. Blank lines count only if more of it follows.
awk '
  /^$/ { blanks = blanks "\n"; next }
  !/^    / { in_example = 0; next }
  { line = substr($0, 5) }
  line ~ /^\$ / { in_example = 1; in_command = 1; line = substr(line, 3) }
  in_command { print line > "commands"; in_command = line ~ /\\$/; blanks = ""; next }
  in_example { print blanks line > "shown"; blanks = "" }
' "$project/README.md"

sh -e commands > printed
diff shown printed
