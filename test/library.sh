#!/bin/sh
# Adds the library to a new project, as its users do, and runs the demo there.
set -eu
library=$(cd "$(dirname "$0")/.." && pwd)

stet new user tool empty
cd user
stet add "$library" club/trailgrade
sed 's|^import trailgrade|import club/trailgrade|' "$library/examples/demo.stet" > src/main.stet
cp "$library/examples/rubric.json" src

stet run src/main.stet > printed
diff - printed <<END
footing going up: 3
footing coming down: 4
turn back after 900.000 m
END
