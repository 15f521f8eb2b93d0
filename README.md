# Trail Difficulty Grades

A Stet library, and a small command, that grade a hike from 1 (easy) to 5 (severe) for **effort**,
**footing** and **exposure**. It judges the route in both directions, names the stretches that
decide each grade, and finds the farthest point where a walker can turn back within their limits.

## The command

    stet build -o tmp/trailgrade
    tmp/trailgrade grade examples/rubric.json examples/raven-ridge.json
    tmp/trailgrade grade examples/rubric.json examples/raven-ridge.json --season winter --json
    tmp/trailgrade turnaround examples/rubric.json examples/raven-ridge.json \
      --effort 3 --footing 3 --exposure 2

`grade` prints [this report](examples/raven-ridge.txt). The last command stops the walker below a
scree fan that they could climb, but couldn't come down:

    Raven Ridge: 5400 m, in fair conditions

    Turn back after 4000 m, at the route's 4000 m mark.
    Going on is over your limit for footing.

    There and back: 375 m of ascent, as tiring as 11750 m on the flat
      effort 2, moderate
      footing 2, moderate
      exposure 1, easy

`turnaround` also takes `--distance` and `--ascent`, in meters for the round trip, and `--from-end`.
The exit code is 1 for a mistake in a file, 2 for a wrong option or an unreadable file, and 3 if
output was lost.

## From a GPS track

Both commands take `--track FILE`, a GPX recording, in place of the trail's `points`. Its named
waypoints can then say where sections and conditions are, as in
[raven-spur.json](examples/raven-spur.json):

    "sections": [
      {"name": "Valley track", "to": "Larch Hut", "tags": ["path"]},
      …
      {"name": "The Step", "length": 40, "tags": ["ledge"]},
      {"name": "Summit ridge", "tags": ["path"]}
    ],
    "seasons": {"winter": [{"kind": "snow", "from": "Spring"}, …]}

A walker is told where to find their turnaround:

    tmp/trailgrade turnaround examples/rubric.json examples/raven-spur.json \
      --track examples/raven-spur.gpx --effort 3 --footing 3 --exposure 2 --distance 4300

    Raven Spur: 3592.734 m, in fair conditions

    Turn back after 2150 m, at the route's 2150 m mark.
    That's 148.491 m past Spring, at 46.01934, 8.00000.
    Going on is over your limit for distance.
    …

- **The points** are the `trkpt`s of the file's one `trk`, with its segments joined in order. Each
  needs `lat`, `lon` and `ele`. Distances are measured along great circles, on a sphere of radius
  6,371 km. They're rounded to the millimeter in such a way that a track and its reverse have the
  same steps, and so the same grades. That can move a distance by a millimeter.
- **GPS drift during a stop counts as distance,** and so does any gap between segments. Cut long
  stops out of a recording before you grade it.
- **Devices differ,** so give the trail its own `noise`. A simulated phone needed 12 where a
  barometer needed 3.
- **A place** is a `wpt` with a `name`. A *pass* is an unbroken stretch of the track within 25 m of
  it, and lies at its spot that's nearest the place, or the first such spot. Waypoints that share a
  name pool their passes.
- **A name that's used must have exactly one pass.** Otherwise the trail is refused. If there are
  several, as on a loop, the message lists their distances, so you can write the one that you mean.
- **The landmark** is the last pass of any place on the way out, from whichever end. In a tie, it's
  the first waypoint in the file. With `--json`, the turnaround ends with `lat` and `lon`, and then
  `"landmark":{"name":…,"past":…}` if there is one.

## Round distances for a guidebook

Both commands take `--round N`, a whole number of meters from 1 to 1,000, and then print each
distance along the route as a multiple of N:

    tmp/trailgrade turnaround examples/rubric.json examples/raven-spur.json \
      --track examples/raven-spur.gpx --effort 3 --footing 3 --exposure 2 --distance 4288 --round 10

    Raven Spur: 3590 m, in fair conditions

    Turn back after 2140 m, at the route's 2140 m mark.
    That's 140 m past Spring, at 46.01928, 8.00000.
    …

It's the nearest multiple, with a half going up, except in three cases:
- **A turnaround is rounded toward the walker's trailhead,** so that it stays within their limits.
  Its distance goes down, and so does how far it is past its landmark. Its mark goes down too, or up
  with `--from-end`.
- **A section's length is the gap between its rounded ends,** so that the lengths still add up to
  the route's. One that's shorter than N can come to 0 m, and keeps its row and its grades.
- **A listed stretch whose ends would meet is rounded outward.** With `--round 100`, a ledge from
  2878 m to 2918 m is listed as 2800 m to 3000 m.

Grades, heights, gradients, totals, coordinates, the landmark and the choice of advice don't change.
Error messages, JSON and the library stay exact, and `--round` with `--json` is refused.

## The library

Add it to a project with `stet add FOLDER club/trailgrade`, under any scope in place of `club`, and
then `import club/trailgrade`. [trailgrade.stet](trailgrade.stet) lists what it offers.

`Course(trail, rubric, season)` checks and rates a trail. Pass the course to `assess` or
`farthest_turnaround`, or grade any stretch of the route with its `one_way` and `round_trip` methods.
[examples/demo.stet](examples/demo.stet) is a whole program that does so.

`read_trail(json, read_track(gpx))` reads a trail that has a track. Its turnarounds have a `lat`, a
`lon` and perhaps a `landmark`. In code, a `from` or a `to` is `:distance(1200)` or
`:place("Spring")`.

## What editors supply

Lengths are in meters, and gradients in percent. A position is always measured from the route's start,
even in the backward direction.

**A trail** ([example](examples/raven-ridge.json)) has:
- `points`: `[distance along the trail, elevation]` pairs, in order from distance 0. A trail needs
  either these or a track, and never both.
- `sections`: each with a `name`, `tags`, and either a `length` or a `to`. The last may have neither,
  and then runs to the end. Each has to end after it begins, and the last one exactly at the last
  point.
- `seasons`, if any: lists of conditions, each with a `kind`, and a `from` and a `to` unless it
  reaches that end of the route.
- `noise`, if the trail needs its own. It replaces the rubric's.

A `from` or a `to` is a distance from the route's start, or on a track, a place's name.

**The rubric** ([example](examples/rubric.json), whose numbers are only illustrations) is shared by
all trails. Each list of four numbers says where grades 2, 3, 4 and 5 begin.

| Entry | Meaning |
|-|-|
| `noise` | How far apart two readings of one elevation can be. See [Which bumps are filtered out](#which-bumps-are-filtered-out) and [Choosing `noise`](#choosing-noise). |
| `effort` | A walk's effort in flat meters is its length, plus `per_meter_up` for each meter gained and `per_meter_down` for each meter lost. `grades` goes by that total. |
| `climbs` | A climb is ground of at least `gradient`, and `rest` meters of gentler ground end it. `grades` goes by its height. See [Climbs](#climbs). |
| `slopes` | The footing grade of a gradient, going `up` and going `down`. A descent of grade 2 or more is *awkward*. |
| `tags` | A tag's `footing` and `exposure`, harder ones for `descending` an awkward descent, and `extra_effort` in percent. |
| `conditions` | The grades that a condition adds, as `extra_footing` and `extra_exposure`, and its `extra_effort` in percent. |

Effort is graded by the total or the largest climb, whichever is harder. Footing and exposure are
those of the hardest spot. At each spot, the hardest of the tags and the slope sets the grade, and
the worst condition adds to it. Only footing goes by the slope.

## Climbs

A climb begins and ends on climbing ground, and may have breaks that are shorter than `rest`. Its
height is what the climbing ground gains, less what each break loses: how much lower the break ends
than it begins, on the filtered profile. A break that gains height adds nothing.

A steady climb that still reaches `gradient` with `noise` taken off its height is always climbing
ground, whatever gentle ground lies beside it. One that's nearer to `gradient` than that can be
averaged with that ground, and not count.

A walk's largest climb is the tallest that can be made from the ground that it covers. So a walker
who turns back in a dip is graded on all of the climb out of it.

The list of sustained climbs has the tallest, or the shorter stretch if two overlap and tie, and
then those that are found in the same way in the ground on either side. It keeps those that reach
grade 2, in the route's order.

## Which bumps are filtered out

The filter first merges the readings that share a distance, and drops the points that are off their
slope by only a millimeter's rounding. Then it chooses which points to keep. It moves none, so the
ascent is never more than that of the points.
- **A hill or a hollow that's taller than `noise` is kept,** with its highest and lowest points, and
  all of its height counts toward the ascent.
- **A drop or a rise is kept if it has straight ground on each side,** for twice its length or as
  far as the route's end, whatever lies beyond. It has to be over a fifth taller than `noise`, on
  top of what the ground on either side would gain in its length. At a pause, the reading that makes
  it taller counts. It may have ledges. It's measured from its top to its foot, and all of it has
  the footing of that gradient.
  - **The limit** is where errors within half of `noise`, on one steady slope, could give both the
    drop and all of that straight ground. With `noise` at 3, a drop of 4 m in 8 m between level
    paths is sure to be kept only if one of them is over 24 m long.
  - Ground that's uneven by up to a tenth of `noise` is taken as straight too. That blurs its bends,
    so a drop that only just meets the rule can be missed there.
  - Near a bend or an end of the route, errors can look like such a drop, and it's kept too.
- **So is one that stands out from rougher ground,** which is measured over five times its length or
  more. But if the ground right beside it is, on average, as steep as the drop is with `noise` taken
  off its height, the two can be graded as one slope. With `noise` at 3, a drop of 5 m in 10 m is
  surely 20%. So another step of 2.5 m that ends within 12.5 m of it is averaged with it.
- **A bump of up to `noise` is filtered out** of level ground or a steady slope. One can survive
  near a bend in the ground or an end of the route. So errors of up to half of `noise`, either way,
  can change the ascent by about `noise` for each bend and end, however many points there are.

## Choosing `noise`

Where the ground bends, errors in the readings can make footing look harder than it is. That's
allowed, since hiding a real drop is the worse mistake. To make it rare, **set `noise` to twice the
most that two readings of one spot differ by,** or three times on very uneven ground.

In a trial, 5 km trails with no slope over 16% were read every 5 m, with errors of up to 1.5 m
either way. All should have had footing 1, and of two thousand, this share got more:

| The slope changes every | `noise` 3 | 4.5 | 6 | 9 |
|-|-:|-:|-:|-:|
| 50 to 400 m | 37% | 4% | 1.3% | 0.2% |
| 20 to 100 m | 100% | 76% | 33% | 3% |

A larger `noise` hides more real ground. Hills up to that height can be left out of the ascent and
the effort, and steps a little taller can be left out of the footing. At 6, that's a drop of 7 m, so
tag the sections that have such steps.

## Limits

- **A step under about 1.2 times `noise` may be blended away** into the slope beside it. So may
  one of up to twice `noise` that has too little straight ground beside it.
- **Errors can make a step on a very short slope.** A hill that's taller than `noise` is always
  kept, so if its lowest and highest readings are close together, it has the footing between them.
- **Errors can split a long climb, and so lower its effort.** If they make `rest` meters of it look
  gentler than `gradient`, it's graded as two climbs. Check that a long one is listed whole.
- **The middle readings of a pause are ignored, however wild.** Of several readings at one distance,
  only the first and the last count. If a receiver's position stuck during a scramble, tag it.
- **Part of a track that's in another namespace is skipped,** with no message. A script that joins
  files can cause that, by writing `<trkseg xmlns="">`. Check the route's length.
- **Points are rounded to the millimeter,** and aren't refused for having more places. An added
  point that had to be rounded can't be told from a slight bend, and can tip a measurement that's on
  a threshold. Between level paths, a drop of 5 m in 10.001 m has footing 3, and 4 once a point is
  added a millimeter from its top. A cliff that's exactly as tall as `noise` can go from 1 to 5.
- **Two cases take quadratic time.** Filtering does at worst in the number of points on one
  hillside: a perfectly regular sawtooth of 320,000 points takes half a minute. Rating does in the
  number of conditions that cover one spot.

A million noisy points along 5,000 km of hills take about half a second. If most of them are bends
that the filter keeps, they take several seconds.

A track of 100,000 points with 500 places takes under a second, and the time grows with the two
numbers multiplied. If every step passes every place, that's 50 million passes, which take three
to six seconds and 550 MB.

## What's proved

These hold for every input on which the library returns an answer. They're about exact distances,
unless they mention rounding. Three gaps are shared by several of them:
- **A spot's slope is the one that's left after filtering.** Steep ground is proved to survive the
  filter only if it's *surely steep*: still steeper than a threshold with `noise` taken off its
  height. That [other drops](#which-bumps-are-filtered-out) are kept is only tested.
- **The proofs about points start from a list of distances and elevations,** in millimeters. Reading
  the files, measuring a track and finding its passes are only tested.
- **Taking the walker's limits from the options, and printing each answer in its place,** are only
  tested.

The rules:
- **Walking farther along a route never lowers a grade.** A walk is at least as hard as any part of
  it. That compares walks on one trail, and not a trail with a longer one, which is filtered afresh.
- **A walk's footing and exposure are exactly those of its hardest millimeter.**
  - A walk that enters a section has at least the footing and exposure of each of its tags, and
    their `descending` grades if any of that ground is an awkward descent.
  - A millimeter of ice, or of any condition in the season, adds its grades to what that spot has in
    fair conditions, up to 5.
  - If the ground between two points is surely steep, a walk over it has at least that threshold's
    footing, up or down. If no point lies between the two, so does a walk on any part of it. This
    goes by the points that are left once pauses are merged and rounding is dropped, and that step
    is only tested.
  - A straight part of the filtered profile that's taller than `noise` has at least the footing of
    its own gradient.
- **A point that's added to `points`, exactly on a slope, changes nothing.** The trail is still
  accepted, and both commands print the same. This doesn't cover a point that's added to a track.
- **Section lengths sum exactly to the last point's distance.** The sections are laid end to end
  with no gap, each with the length or the end that it was given. `assess` reports those lengths,
  with the footing and exposure of each section's hardest spot.
- **Any other total is refused,** and so is a section that has two ends or doesn't end after it
  begins. So is an unknown tag or season, and an unknown condition in the season that's chosen.
  Other seasons aren't checked.
- **A track gets the grades and the turnaround distance of the same trail written out** as points,
  lengths and distances. That the written trail is accepted is only tested.
- **A name places a section or a condition only if just one pass was found for it,** and puts it at
  that pass.
- **The deciding stretches earn the grade.** For footing and exposure, they cover every spot that
  has the walk's grade and no other, and each names its section. For effort, each is as hard by
  itself as the whole walk. They include the total if it reaches the grade, and any climb that does
  shares ground with one of them. Grade 1 has none, and any other has at least one.
- **A sustained climb that's listed is never taller than its top is above its foot,** on the
  filtered profile.
- **A turnaround accounts for the walk back.** The walk out, the walk back and the two together are
  each graded within the walker's limits. They enter no spot that's graded beyond those limits in
  either direction. They cross no surely steep ground that's beyond them, and don't set foot on it
  if it runs straight from one point to the next.
- **It's the farthest one.** No round trip from that trailhead that's even a millimeter longer is
  graded within the limits.
- **A landmark is passed no later than the turnaround.** The turnaround is exactly `past` meters
  after that pass, and walking to the pass and back is within the limits. It's the last pass that's
  reached, and the first waypoint's in a tie. There's none only if none is reached. The place itself
  may be 25 m from the pass, so on a switchback it can stand beyond the turnaround.
- **Rounding to N gives a multiple of N that's less than N from the true distance.** The rounded
  section lengths sum exactly to the rounded route's. A listed stretch still shares ground with the
  true one, but may not cover all of it.
- **"Turn back after…" is still within the limits when it's rounded,** whether a walker goes by its
  distance, its mark or its landmark. Going N or more beyond that distance is over them.
- **The grades and the turnaround are worked out before anything is rounded,** and the report is
  given those.

## What's only tested

- Which bumps are filtered out. The ascent is compared with a plain way of finding the hills, and
  with the true ascent of ground that's measured with random errors.
- That a low steep step keeps its footing between easy miles, with or without ledges in it, and that
  errors on a steady slope don't make one. Nor do they often on bending ground, with `noise` at
  twice their spread. The rule for a drop between straight ground is tried on every two points of
  drawn trails, which have pauses, and drops at their ends.
- That a slope with exact readings is graded no harder than it should be, where climbs begin and
  end, what their breaks take off, the climbs of a walk that covers part of the route, and the sums
  for effort and ascent. The grades and turnarounds are compared with a plain model that walks a
  meter at a time, on any ground with `noise` at 0, and otherwise on hills that are taller than
  `noise`.
- That gentle ground beside a steady climb doesn't hide it.
- That added points change nothing when they're rounded to the millimeter. That can be false for a
  point that's very near a bend, as [Limits](#limits) says.
- That a trail gets the same grades when it's measured or recorded from its other end.
- The causes that a deciding stretch names, which sustained climbs and awkward descents are listed,
  and which limits are said to stop a walker.
- A track's distances, its passes and a turnaround's coordinates. Distances are compared with the
  haversine formula, and passes with a walk in short strides.
- That a trail's own `noise` is the one that filters its bumps.
- That `--round` changes no word of a report but its distances, and that a stretch's ends are the
  nearest multiples unless those meet.
- That a valid trail is accepted, reading files and options, and writing the grades as text or JSON.

That the filtered points are in order, and that no arithmetic overflows, are checked at run time.
