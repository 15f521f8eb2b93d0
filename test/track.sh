#!/bin/sh
# Grades tracks of 100,000 points with 500 places. Each run takes under a second, and the limit on
# CPU time stops one that takes ten times as long.
set -eu
. "$(dirname "$0")/expect.sh"
rubric=$(dirname "$0")/../examples/rubric.json
ulimit -t 10

# Goes north in steps of 4.448 m, and turns around after each so many of them.
write_track() {
  awk -v turn="$1" 'BEGIN {
    print "<gpx xmlns=\"http://www.topografix.com/GPX/1/1\">"
    for (i = 1; i <= 500; i++) {
      printf "<wpt lat=\"%.7f\" lon=\"8\"><name>Post %d</name></wpt>\n", 46 + i * turn / 500 * 0.00004, i
    }
    print "<trk><trkseg>"
    for (i = 0; i <= 100000; i++) {
      north = i % (2 * turn)
      if (north > turn) north = 2 * turn - north
      printf "<trkpt lat=\"%.5f\" lon=\"8\"><ele>%.2f</ele>", 46 + north * 0.00004, 500 + 100 * sin(i / 900)
      print "<time>2026-08-01T08:00:00Z</time></trkpt>"
    }
    print "</trkseg></trk></gpx>"
  }' > walk.gpx
}

awk 'BEGIN {
  printf "{\"name\": \"Long\", \"sections\": ["
  for (i = 1; i < 500; i++) printf "{\"name\": \"Path\", \"to\": \"Post %d\", \"tags\": []},", i
  printf "{\"name\": \"Ledge\", \"to\": \"Post 500\", \"tags\": [\"ledge\"]}]}"
}' > named.json

write_track 100000
"$PROGRAM" grade "$rubric" named.json --track walk.gpx > out
test "$(grep -cF '443890.147 m to 444779.707 m (Ledge): ledge' out)" = 4

"$PROGRAM" turnaround "$rubric" named.json --track walk.gpx --effort 5 --footing 5 --exposure 3 > out
grep -qF "That's at Post 499, at 49.99200, 8.00000." out

# On 2,000 lengths of one path, each place is passed again and again, and every pass is listed.
write_track 50
sed 's/"Post 1"/"Post 250"/' named.json > middle.json
expect_exit 1 "$PROGRAM" grade "$rubric" middle.json --track walk.gpx
test "$(tr ',' '\n' < err | grep -c ' m$')" = 2000

echo '{"name": "Laps", "sections": [{"name": "Path", "tags": []}]}' > plain.json
"$PROGRAM" turnaround "$rubric" plain.json --track walk.gpx --effort 5 --footing 5 --exposure 5 \
  --distance 800002 > out
grep -qF "That's 0.38 m past Post 323, at 46.00130, 8.00000." out
