# Trail Difficulty Grades

Walkers call the same trail easy or frightening, so a hiking community's editors need one rubric for
all of their trails. This Stet library, with its small command, applies one. It grades a hike from 1
(easy) to 5 (severe) for **effort**, **footing** and **exposure**, in both directions, and names the
stretches that decide each grade. It also finds the farthest point where a walker can turn back and
stay within their limits. Read the [limits](#limits) before you publish a grade.

## Grade a trail

Build the command with `stet build -o tmp/trailgrade`, and then give it a rubric and a trail:

    $ cat examples/beacon-hill.json
    {
      "name": "Beacon Hill",
      "points": [[0, 100], [900, 120], [1200, 195]],
      "sections": [
        {"name": "Lane", "length": 900, "tags": ["path"]},
        {"name": "Slope", "length": 300, "tags": ["scree"]}
      ],
      "seasons": {"spring": [{"kind": "mud", "from": 200, "to": 500}]}
    }
    $ tmp/trailgrade grade examples/rubric.json examples/beacon-hill.json
    Beacon Hill: 1200 m, in fair conditions

    Forward: 95 m of ascent, as tiring as 2230 m on the flat
      effort 1, easy
      footing 3, demanding
        900 m to 1200 m (Slope): scree
      exposure 1, easy

    Backward: 0 m of ascent, as tiring as 1525 m on the flat
      effort 1, easy
      footing 4, hard
        900 m to 1200 m (Slope): scree
      exposure 1, easy
      awkward descents
        900 m to 1200 m: 75 m at 25%, grade 2

    There and back: 95 m of ascent, as tiring as 3755 m on the flat
      effort 1, easy
      footing 4, hard
      exposure 1, easy

    Sections, forward / backward
      name    from  length  footing  exposure
      Lane     0 m   900 m    1 / 1     1 / 1
      Slope  900 m   300 m    3 / 4     1 / 1

Add `--season spring` to grade the trail in that season's conditions, or `--json` to get JSON. The
exit code is 1 for a mistake in a file, 2 for a wrong option or an unreadable file, and 3 if output
was lost.

## Find a turnaround

Give the hardest grades that the walker will take on. This one could climb the scree, but couldn't
come down it, so they're stopped at its foot:

    $ tmp/trailgrade turnaround examples/rubric.json examples/beacon-hill.json \
        --effort 2 --footing 3 --exposure 1
    Beacon Hill: 1200 m, in fair conditions

    Turn back after 900 m, at the route's 900 m mark.
    Going on is over your limit for footing.

    There and back: 20 m of ascent, as tiring as 2000 m on the flat
      effort 1, easy
      footing 1, easy
      exposure 1, easy

You can also limit the round trip's `--distance` and `--ascent`, or set out `--from-end`.

## What the files hold

Lengths are in meters, and gradients are in percent. A position is always measured from the route's
start, even in the backward direction.

**A trail** has a `name` and the entries below. For a longer example, see
[raven-ridge.json](examples/raven-ridge.json) and [its report](examples/raven-ridge.txt).
- `points` are pairs of a distance along the trail and an elevation, in order from distance 0.
- `sections` each have a `name`, `tags` from the rubric, and either a `length` or a position that
  they run `to`. The last may have neither, and then runs to the end. Each has to end after it
  begins, and the last has to end exactly at the last point.
- `seasons` are optional lists of conditions. Each condition has a `kind` from the rubric, and a
  `from` and a `to` unless it reaches that end of the route.
- `noise` is optional, and replaces the rubric's.

**The rubric** is shared by all trails. The numbers in [rubric.json](examples/rubric.json) are only
illustrations. Each list of four says where grades 2, 3, 4 and 5 begin.

| Entry | Meaning |
|-|-|
| `noise` | Two readings of one elevation can be this far apart. See [Choosing `noise`](#choosing-noise). |
| `effort` | A walk's effort in flat meters is its length, plus `per_meter_up` for each meter gained and `per_meter_down` for each meter lost. `grades` goes by that total. |
| `climbs` | A climb is ground of at least `gradient`, and `rest` meters of gentler ground end it. `grades` goes by what it gains, less what its shorter breaks lose. |
| `slopes` | These give the footing of a gradient, going `up` and going `down`. A descent of grade 2 or more is *awkward*. |
| `tags` | Each can have a `footing` and an `exposure`, harder ones for `descending` an awkward descent, and an `extra_effort` in percent. |
| `conditions` | Each can add grades, as `extra_footing` and `extra_exposure`, and an `extra_effort` in percent. |

Effort is graded by the total or by the largest climb, whichever is harder. Footing and exposure are
those of the hardest spot. At each spot, the hardest of the tags and the slope sets the grade, and
the worst condition adds to it, up to 5. Only footing goes by the slope.

## Choosing `noise`

The points are filtered before they're graded. A bump of up to `noise` is taken for an error, and a
taller hill is kept whole. So is a low drop that stands out from the ground beside it.
[NOTES.md](NOTES.md) has the exact rules.

Where the ground bends, errors can make footing look harder than it is. That's allowed, since hiding
a real drop is the worse mistake. To make it rare, **set `noise` to twice the most that two readings
of one spot differ by,** or three times on very uneven ground. Devices differ, so give a recorded
trail its own. A simulated phone needed 12 where a barometer needed 3.

In a trial, 5 km trails with no slope over 16% were read every 5 m, with errors of up to 1.5 m
either way. All should have had footing 1, and of two thousand, this share got more:

| The slope changes every | `noise` 3 | 4.5 | 6 | 9 |
|-|-:|-:|-:|-:|
| 50 to 400 m | 37% | 4% | 1.3% | 0.2% |
| 20 to 100 m | 100% | 76% | 33% | 3% |

## Use a GPS track

Both commands take `--track FILE`, a GPX recording with one `trk`, in place of the trail's `points`.
Each of its points needs a `lat`, a `lon` and an `ele`.

A waypoint with a name is a *place*, and the track *passes* it each time that it comes within 25 m.
A `from` or a `to` can then be a place's name, as in [raven-spur.json](examples/raven-spur.json).
That place must be passed exactly once. If it's passed more often, as on a loop, the message lists
the distances, so you can write the one that you mean. A walker is given a *landmark*, which is the
last place that they pass on the way out:

    $ tmp/trailgrade turnaround examples/rubric.json examples/raven-spur.json \
        --track examples/raven-spur.gpx --effort 3 --footing 3 --exposure 2 --distance 4300
    Raven Spur: 3592.734 m, in fair conditions

    Turn back after 2150 m, at the route's 2150 m mark.
    That's 148.491 m past Spring, at 46.01934, 8.00000.
    Going on is over your limit for distance.

    There and back: 218 m of ascent, as tiring as 6480 m on the flat
      effort 2, moderate
      footing 2, moderate
      exposure 1, easy

## Round distances for a guidebook

Both commands take `--round N`, a whole number of meters from 1 to 1,000, and then print each
distance along the route as a multiple of N. A turnaround is rounded toward the walker's trailhead.
Nothing but those distances changes. Error messages stay exact, and `--round` with `--json` is
refused.

## Use the library

Add it to a project with `stet add FOLDER club/trailgrade`, under any scope in place of `club`, and
then `import club/trailgrade`. [trailgrade.stet](trailgrade.stet) lists what it offers, and
[demo.stet](examples/demo.stet) is a whole program.

`Course(trail, rubric, season)` checks and rates a trail. Pass the course to `assess` or
`farthest_turnaround`, or grade any stretch with its `one_way` and `round_trip` methods.
`read_trail(json, read_track(gpx))` reads a trail that has a track. In code, a `from` or a `to` is
`:distance(1200)` or `:place("Spring")`.

## Limits

### A trail can look easier than it is
- **A larger `noise` hides more real ground.** Hills up to that height can be left out of the ascent
  and the effort.
- **A low step may be blended into the slope beside it,** so tag the sections that have one. That
  goes for a step under about 1.2 times `noise`, which is 7 m at a `noise` of 6, and for one of up
  to twice `noise` that has too little straight ground beside it. With `noise` at 3, a drop of 4 m
  in 8 m between level paths is sure to be kept only if one of them is over 24 m long. A drop that
  only just qualifies can be missed if that ground is a little uneven.
- **A drop can be averaged with the ground right beside it,** if that's as steep as the drop is with
  `noise` taken off its height. With `noise` at 3, that happens to a drop of 5 m in 10 m if another
  step of 2.5 m ends within 12.5 m of it.
- **A climb that's barely as steep as `gradient` may not count.** If it falls short with `noise`
  taken off its height, it can be averaged with the gentle ground beside it.
- **Errors can split a long climb, and so lower its effort.** If they make `rest` meters of it look
  gentler than `gradient`, it's graded as two climbs. Check that a long one is listed whole.
- **The middle readings of a pause are ignored, however wild.** Of several readings at one distance,
  only the first and the last count. If a receiver's position stuck during a scramble, tag it.
- **A misspelled condition passes until its season is chosen.** Grade every season once.

### Errors and rounding can sway a grade
- **Errors can survive near a bend or an end of the route,** and can look like a drop there. Errors
  within half of `noise` can change the ascent by about `noise` for each bend and end.
- **Errors can make a step on a very short slope.** If its lowest and highest readings are close
  together and more than `noise` apart, it has the footing between them.
- **Points are rounded to the millimeter.** An added point that had to be rounded can't be told from
  a slight bend, and can tip a measurement that's on a threshold. Between level paths, a drop of 5 m
  in 10.001 m has footing 3, and 4 once a point is added a millimeter from its top. A cliff that's
  exactly as tall as `noise` can go from 1 to 5.

### A track can mislead
- **GPS drift during a stop counts as distance,** and so does any gap between segments. Cut long
  stops out of a recording before you grade it.
- **Part of a track that's in another namespace is skipped,** with no message. A script that joins
  files can cause that, by writing `<trkseg xmlns="">`. Check the route's length.
- **On a switchback, a landmark can stand beyond the turnaround.** The track may pass within 25 m of
  a hut long before it leads there, so a walker who goes on to the hut can exceed their limits.
- **Where two spots of a pass tie, the one nearer the route's start wins.** So a section that ends
  at that name can end elsewhere on the reversed track.
- **A track's distances can be off by a millimeter,** since it's rounded to match its reverse.

### A large `--round` can mislead
- **It can disagree with the coordinates.** They and the landmark belong to the exact turnaround,
  which can be almost N meters farther on than the rounded distance.
- **It can start a dangerous stretch late,** or end it early. With `--round 100`, a ledge from
  2851 m to 3049 m is listed as 2900 m to 3000 m.
- **A section that's shorter than N can come to 0 m.** It keeps its row and its grades.

### Large inputs take time
- A million noisy points along 5,000 km of hills take about half a second, or several seconds if
  most of them are bends that the filter keeps.
- Filtering is at worst quadratic in the number of points on one hillside, and a perfectly regular
  sawtooth of 320,000 points takes half a minute. Rating is quadratic in the number of conditions
  that cover one spot.
- A track of 100,000 points with 500 places takes under a second, and the time grows with the two
  numbers multiplied. If every step passes every place, that's 50 million passes, which take three
  to six seconds and 550 MB.

## What's proved

These hold for every input on which the library returns an answer. They're about exact distances,
unless they mention rounding, and a spot's slope is the one that's left after filtering.

**Grades**
- Walking farther along a route never lowers a grade. That compares walks on one trail, and not a
  trail with a longer one, which is filtered afresh.
- A walk's footing and exposure are exactly those of its hardest millimeter. So no tag, `descending`
  grade or condition is averaged away, and nor is a straight part of the filtered profile that's
  taller than `noise`.
- Ground between two points is *surely steep* if it's still steeper than a threshold with `noise`
  taken off its height. A walk over it has at least that threshold's footing, up or down. If no
  point lies between the two, so does a walk on any part of it. This goes by the points that are
  left once pauses are merged and rounding is dropped.
- A point that's added to `points`, exactly on a slope, changes nothing. The trail is still
  accepted, and both commands print the same. This doesn't cover a point that's added to a track.
- The deciding stretches earn the grade. Grade 1 has none, and any other has at least one. For
  footing and exposure, they cover every spot that has the walk's grade and no other, and each names
  its section. For effort, each is as hard by itself as the whole walk. They include the total if it
  reaches the grade, and any climb that does shares ground with one of them.
- A listed climb is never taller than its top is above its foot, on the filtered profile.

**Sections and names**
- Sections are laid end to end, each with the length or the end that it was given, and their lengths
  sum exactly to the last point's distance. Each is reported with the footing and exposure of its
  hardest spot.
- Any other total is refused, and so is a section that has two ends or doesn't end after it begins.
  So is an unknown tag or season, and an unknown condition in the chosen season.
- A name places a section or a condition only if just one pass was found for it, and at that pass.
- A track gets the grades and the turnaround distance of the same trail written out as points,
  lengths and distances, if that trail is accepted.

**Turnarounds**
- The walk out, the walk back and the two together are each within the walker's limits. They enter
  no section whose tags are beyond those limits, and no spot that's beyond them in either direction.
  They cross no surely steep ground that's beyond them, and don't set foot on it if it runs straight
  from one point to the next.
- No round trip from that trailhead that's even a millimeter longer is within the limits.
- The landmark is the last pass that's reached, and the first waypoint's in a tie. There's none only
  if none is reached. The turnaround is exactly the stated distance past it, and walking to that
  pass and back is within the limits.

**Rounding**
- The grades and the turnaround are worked out before anything is rounded.
- Each rounded distance is a multiple of N that's less than N from the true one. The rounded
  sections sum exactly to the rounded route, and a listed stretch shares ground with the true one.
- A rounded turnaround is within the limits, whether a walker goes by its distance, its mark or its
  landmark. Going N or more beyond that distance is over them.

## What's only tested

- **The files and the options.** Tests check that they're read correctly, that a valid trail is
  accepted, and that each answer is printed in its place, as text or JSON.
- **The filter, apart from surely steep ground.** Tests check how pauses are merged, which bumps are
  filtered out, that low steps and drops keep their footing, and that gentle ground doesn't hide a
  climb. They check that errors make no step on a steady slope, and seldom do on bending ground.
  They also check that a trail's own `noise` is the one that filters its bumps.
- **Effort, ascent, climbs, and that a slope isn't graded too hard.** Grades and turnarounds are
  compared with a plain model that walks a meter at a time, on any ground with `noise` at 0, and
  otherwise on hills that are taller than `noise`.
- **The same trail, measured another way.** Tests check that it gets the same grades from its other
  end, and with added points that had to be rounded, apart from the limits above.
- **The details of a report.** Tests check the causes that a stretch names, which climbs and awkward
  descents are listed, and which limits are said to stop a walker. They check that `--round` changes
  only distances, and picks the right multiples for a stretch.
- **A track's distances, passes and coordinates.** Distances are compared with the haversine
  formula, and passes with a walk in short strides.
- **The examples on this page.** A script runs them, and compares what they print.

That the filtered points are in order, and that no arithmetic overflows, are checked at run time.
