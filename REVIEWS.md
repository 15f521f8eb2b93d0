# Reviews

## 2027-01-09, of 1221c6f
Two bugs, and both let easy miles hide a dangerous drop. All figures use the example rubric. A trail
that's given by its points has one section, `{"name": "All", "tags": ["path"]}`, and the walker has
`--effort 5 --footing 1 --exposure 5`.

### Bug 1: an easy slope some way past a drop hides it
**Input:** `[[0,501], [1000,500], [1008,496], [1043,496], [1143,481]]`. That's a gentle path, a drop
of 4 m in 8 m, 35 m of level ground, and then 100 m downhill at 15%, which has footing 1.

**Right:** footing 4 forward and 3 backward, and "Turn back after 1000 m". That's what the same trail
gets without its last point, or with 40 m of level ground. SPEC.md says that easy miles never average
a dangerous section away. README.md keeps a step that's over a fifth taller than `noise` (3.6 m) on
top of what the slope on either side would gain, and the ground beside this one is level. No steady
slope with errors within half of `noise` gives these readings.

**Seen:** footing 1 both ways, and "You can walk all 1143 m and come back." The library agrees. So
does the command with the trail reversed, and there's the same fault with:
- a ledge in the drop: `[[0,501], [1000,500], [1003,498], [1005,498], [1008,496], [1043,496], [2043,346]]`;
- a phone's `"noise": 12`, a drop of 16 m in 32 m and 150 m of level ground:
  `[[0,501], [1000,500], [1032,484], [1182,484], [2182,334]]`.

I drew 1,000 drops of 3.8 to 5 m at 35 to 80%, each with level ground 2 to 5 times its length below
it. Adding 500 m downhill at 8 to 19% took 164 of them from footing 3 or more to 1.

### Bug 2: gentle paths hide a drop that has a pause at its edge
**Input:** `[[0,501], [1000,500], [1000,498], [1005,496], [2005,495]]`. That's a drop of 4 m in 5 m
between paths that slope by 0.1%, with a second reading at its top that's within `noise` of the first.

**Right:** footing 5 forward and 4 backward, and "Turn back after 1000 m". It gets that between level
paths (500 and 496 at the ends), without the second reading, or with that reading at 1000.001 m, and
it has that footing by itself. Only the easy miles differ, which SPEC.md rules out. NOTES.md says
that a pause's reading is kept if it's the top of steep ground.

**Seen:** footing 1 both ways, and "You can walk all 2005 m and come back." A GPX track of the same
ground, with one position repeated, gets the same. So does a drop of 5 m in 10 m with a pause at
each end: `[[0,501], [1000,500], [1000,498], [1010,497], [1010,495], [2010,494]]`, where 4 and 3 are
right.

### For the owner to decide
README.md or NOTES.md allows each of these, but each could hurt a walker.
1. **Part of a track can be skipped without a word.** In raven-spur.gpx, write the second segment as
   `<trkseg xmlns="">`, as a script that joins files might. With the one section above, the route
   shrinks from 3592.734 m to 1667.924 m and the walker is told to walk it all, though they should
   turn at 2223.899 m. Should a `trkseg` or a `trkpt` in another namespace be refused?
2. **On a switchback, the landmark itself can be beyond the danger.** A track goes 300 m east, 20 m
   north and 300 m west, with a ledge at 200 m and a hut at 520 m. The lower leg passes 20 m from the
   hut, so a walker with `--exposure 1` is told to turn "100 m past Hut". One who walks until they
   reach the hut has crossed the ledge. Should a place that's passed again later be a landmark?
3. **A large `--round` makes the advice disagree with itself.** Raven Spur with `--effort 3
   --footing 3 --exposure 2 --distance 3990 --round 1000` says "Turn back after 1000 m" and "That's at
   Larch Hut, at 46.01794, 8.00000". The hut is at 1112 m and the coordinates at 1995 m. All three are
   within the limits. With `--from-end --distance 4 --round 10`, it's "after 0 m, at the route's
   3600 m mark" of a 3590 m route.
4. **A rounded danger can begin later than the real one.** With `--round 100`, a ledge from 2851 m to
   3049 m is listed as 2900 m to 3000 m. The ticket asks for the nearest. Is outward safer?
5. **A misspelled condition passes until its season is asked for.** `"mudd"` in Raven Ridge's spring
   is accepted without `--season`, so an editor may publish a file that then fails.

These limits were settled earlier, and still hold:
- A drop of 3.3 m in 4 m can get footing 1. With `"noise": 12`, so does a cliff of 12 m in 1 m.
- A drop of 5 m in 10 m goes from footing 4 to 3 if a further step makes it 7.5 m in 18 m.
- A rounded point a millimeter from a bend can tip footing 3 to 4.

### What else I tried, and found right
- 30,000 drawn trails, half of them with pauses: the same grades from the other end and with points
  added along their slopes, and no panic. On those with no pause, no hill is left out of the ascent.
- Thousands of drops with ledges, between paths of up to 8%. None fell to footing 1. One very jagged
  one fell from 5 to 4.
- 3,000 drawn tracks against a model of my own, for the landmark and the coordinates from both ends.
  Their rounded reports change only distances, each to a multiple that's less than N away.
- Wrong and repeated options, doubled and misspelled JSON names, control characters in names, and a
  full disk. GPX that's cut short, doubled, in UTF-16 or Latin-1, or has CDATA or a track in a comment.
- Ten shapes of track with 100,000 points and 500 places took under a second each, and a million points
  in 50,000 sections about one. My sawtooths of 320,000 points didn't meet README.md's slow case.

## 2027-01-09, a second review, of acf9fbb
Two more bugs. The code hasn't changed, so the two above still stand. As above, all figures use the
example rubric, and each trail has the one section `{"name": "All", "tags": ["path"]}`.

### Bug 3: a track's footing depends on the end that it was recorded from
**Input:** a GPX track with these points, all at `lon="8"`, and then the same points in reverse order.
Between two gentle paths, it has a drop of 4 m in 11.1 m.

| `lat` | 46 | 46.01 | 46.01005 | 46.0101 | 46.01025 | 46.0104 | 46.0204 |
|-|-|-|-|-|-|-|-|
| `ele` | 501 | 500 | 499 | 496 | 495 | 493 | 492 |

**Right:** the same grades from both files, by rule 6 in NOTES.md. The drop is 36%, which isn't on a
threshold, and README.md's limit for rounded points is about added ones. So I'd expect footing 3
going down and 2 going up.

**Seen:** the reversed file gets 3 down and 2 up. A walker who sets out from the top (`--from-end
--effort 5 --footing 1 --exposure 5`) is told "Turn back after 1111.95 m". The file as listed gets
footing 1 both ways, and that walker is told "You can walk all 2268.377 m and come back."

The two files disagreed for about 1% of 20,000 drawn tracks of this kind. They did for 2 of 4,000
simulated winding walks with noisy readings, once as footing 3 against 4.

### Bug 4: a little gentle ground at its foot and top hides a whole sustained climb
**Input:** `[[0,499], [140,500], [2040,670], [2180,671]]` with a phone's `"noise": 12`. That's a steady
climb of 170 m at 8.9%, with 140 m of nearly level path at each end.

**Right:** a sustained climb of 170 m, and effort 2 forward. A walker with `--effort 1 --footing 5
--exposure 5` should turn back after about 1816 m. That's what it gets if the ends are level (500 and
670), and it also has effort 2 by itself or between 1000 m of gentle path. SPEC.md has the library find
sustained climbs, and README.md makes one of ground that's at least `gradient`. Errors can't explain
this one: with all of `noise` taken off, it's still 158 m at 8.3%, against thresholds of 150 m and 8%.

**Seen:** no sustained climb, effort 1, and "You can walk all 2180 m and come back." The library and a
GPX track also give effort 1. The climb is lost in the same way:
- at the rubric's own `noise`: `[[0,499], [50,500], [1930,655], [1980,657]]` gets 1, where 2 is right;
- with `"noise": 12`, on a climb of 420 m: `[[0,499], [150,500], [5150,920], [5300,921]]` gets 2, where
  3 is right;
- with `"noise": 12`, far from the route's ends: add 1000 m of level path to each end of the first input.

### For the owner to decide
README.md or NOTES.md allows each of these, but each could hurt a walker.
1. **A drop near an end of the route can vanish.** `[[0,501], [1000,500], [1008,496], [1028,495.9]]`
   gets footing 1, and the walker is told to walk it all. It gets 4 if the last 20 m are left off, are
   exactly level, or are 30 m long. With `"noise": 12`, the same goes for a drop of 16 m in 32 m that's
   68 m from the end: `[[0,501], [1000,500], [1032,484], [1100,483]]`. README.md promises to keep a step
   only away from the ends, but rule 1 has no such exception, and its Limits don't warn of it. Should
   such a drop be kept, at the cost of some false alarms?
2. **Small errors can split a long climb, and lower its effort.** Take readings every 10 m along
   `[[0,500], [3000,950], [3250,972.5], [6250,1422.5]]`, which is never gentler than 9%. That's effort 4.
   Read 1.5 m high at 3000 m and 1.5 m low at 3250 m, and it's two climbs and effort 3. A walker with
   `--effort 3` is then told to walk it all, and not to turn at 5433 m. I drew 200 climbs of 900 m at 9
   to 16%, with `"noise": 12`. With errors of up to 6 m either way, 111 lost a grade. With 3 m, where that
   `noise` is what README.md advises, 4 did. README.md warns only that errors make footing harder.
   Should a rest count only if errors can't explain it?
3. **A wild reading in the middle of a pause is ignored without a word.** `[[0,500], [1000,500],
   [1000,530], [1000,500], [2000,500]]` has footing 1 and no ascent. A receiver whose position sticks
   during a scramble up and down would record that. Should any reading of a pause that's more than
   `noise` from the others be refused, as the first and last are?

### What else I tried, and found right
- 40,000 unbroken steps between steady slopes, at four values of `noise`: each that README.md promises
  to keep had its footing. On 40,000 trails with pauses, no hill or surely steep ground was lost. On
  40,000 jagged ones, no long gentle stretch was listed as an awkward descent.
- 10,000 tracks with a point added halfway along each hop kept their grades. Tracks over a pole and the
  date line, and fourteen odd ways to write an `ele`.
- Nulls, wrong types and extreme numbers in rubrics, conditions and walkers' limits. Overlapping and
  repeated conditions. Files through links and pipes, swapped or doubled, and a report fed back in.
- The library from another project: parts of a route, empty stretches, and a condition placed in code.
- Nine shapes of 300,000 points, with coarse heights and `noise` down to 0, took at most 3 s. README.md's
  slow case for conditions is real, but needs thousands on one spot: 5,000 take 2 s, and 20,000 take 22 s.
