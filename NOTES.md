# Notes

## Rules that must always hold
1. A short dangerous section is never averaged away by easy miles, with or without a ledge in it,
   and even at a pause or near an end of the route.
2. Adding points along an unchanged slope never changes the grade.
3. Section lengths sum exactly to the route's length. So do the rounded ones, to the rounded length.
4. A suggested turnaround is the farthest that keeps me within my limits, on the way back as well as
   on the way out. Rounded, it's the farthest multiple, and safe whichever of its figures I go by.
5. The track passes a landmark no later than my turnaround, so I pass it within my limits.
6. A trail gets the same grades whichever end it was measured or recorded from.
7. A misspelled tag or season, or a misspelled condition in the chosen season, is refused, and never
   makes a trail look easy.
8. A hill that's taller than `noise` is never filtered out of the ascent, even if it's a lone spike.
9. The stretches that are said to decide a grade are the ones that earn it.
10. Errors within half of `noise` on a steady slope never make a step, with one exception. A hill
    that's taller than `noise` keeps its footing, even where errors on a very short slope could have
    made it, as in [0, 3.001], [1, 0]. Hiding a real drop is the worse mistake.
11. A steady climb that still reaches `gradient` with `noise` taken off its height always counts as
    a climb.
12. A climb is never taller than its top is above its foot.
13. Walking farther never lowers a grade.
14. A track gets exactly the grades and the turnaround distance of the same trail written out as
    points and lengths.
15. A name never places a section or a condition unless the track passes that place exactly once.
16. `--round N` never changes a grade, and moves each distance by less than N meters.

## Other rules

### Files
- A route is at most 50,000 km long, with elevations from -1,000 to 10,000 m. That refuses the
  -9999 that maps use for a missing reading. Its points rise and fall by at most a million km in
  all. A rubric's effort factors are at most 1,000, and its extra effort at most 10,000%.
- Apart from points, a number in a trail or a rubric is refused if it has over three decimal places.
- A section has to list its `tags`, even if there are none. Unknown names in a file are refused.
- An empty list of `points` still counts as points, so it's refused with a track.
- On a track, text in a `from` or a `to` is always a name, since devices name waypoints "001" and so
  on. Without one, a condition's number may be in quotes, and any other name is unknown.

### The filter
- The filter only chooses which points to keep, once pauses are merged. It moves none, so the ascent
  is never more than that of the points. A hill or a hollow keeps its highest and lowest points.
- A drop or a rise is kept if it has straight ground on each side, for twice its length or as far as
  the route's end, whatever lies beyond. It has to be over a fifth taller than `noise`, on top of
  what the ground on either side would gain in its length. It may have ledges, and all of it has the
  footing of the gradient from its top to its foot.
- That isn't promised where errors within half of `noise`, on one steady slope, could give both the
  drop and all of that straight ground. Ground that's uneven by up to a tenth of `noise` counts as
  straight.
- A drop is also kept if it stands out from rougher ground, which is measured over five times its
  length or more.
- An added point that's off its slope by more than a millimeter's rounding is a new measurement.
  It's filtered as noise, but can tip a grade that's close to a threshold.
- A pause's first and last readings become their mean, unless one is the top or the foot of a hill
  or of steep ground, and then that one is kept. If they differ by more than `noise`, the trail is
  refused, so a ladder has to be given a little length.
- At a pause, a drop is found and graded by the reading that makes it taller. It's listed as less
  tall where that reading would lower a hill or the steep ground beside it.
- A slope that's no taller than `noise` doesn't affect footing by itself. A short bench within steep
  ground is graded with that ground. Gentler ground at either end of a drop is part of it only if
  the drop wouldn't stand out without it. A rise of more than `noise` in a drop is no ledge.
- If part of a drop is surely as steep as a threshold, only that part need have its footing, so a
  long bench between two cliffs stays easy.
- The steepest part of a longer drop is graded by itself only if the readings can tell it from
  errors on one steady slope. So 5 m in 10 m with a ledge has footing 4, but 3 if a further step
  makes it 7.5 m in 18 m.

### Climbs
- A climb begins and ends on climbing ground. A break in it loses only how much lower it ends than
  it begins, on the filtered profile, and one that gains height adds nothing.
- A walk's largest climb is the tallest that can be made from the ground that it covers. So a walker
  who turns back in a dip is graded on all of the climb out of it.
- The list of sustained climbs has the tallest, or the shorter stretch if two overlap and tie, and
  then those that are found in the same way in the ground on either side. It keeps those that reach
  grade 2, in the route's order.
- A climb can be listed with a gradient that's below the rubric's. One that rule 11 keeps may be
  lowered by a pause, or be listed with the gentle ground beside it to keep rule 10.
- A climb doesn't carry on from the walk out to the walk back. Where a walk begins or ends partway
  up a slope, its share of that slope's height is rounded up to the millimeter.

### Grades
- A measurement that's exactly on a threshold gets the harder grade. Effort and ascent are rounded
  up to the millimeter, and the text report shows them in whole meters, rounded down.
- Where tags overlap, the largest `extra_effort` counts. The same goes for conditions, and those two
  percentages are added.
- Of the climbs, the ones that decide effort are the listed sustained climbs that reach its grade.
- A call that asks for the grades of ground beyond the route's end panics.

### Turnarounds
- A walker has to state all three grades. A turnaround may be right at the edge of ground that's too
  hard, or at distance 0.
- The text gives a landmark and coordinates only after "Turn back after". The JSON and the library
  always locate a turnaround on a track. The JSON ends with `lat` and `lon`, and then
  `"landmark":{"name":…,"past":…}` if there is one.

### Rounding
- A distance goes to the nearest multiple, and a half goes up. A section's length is the gap between
  its rounded ends. A listed stretch whose ends would meet is rounded outward.
- A turnaround's distance goes down, and so does how far it is past its landmark. Its mark goes down
  too, or up with `--from-end`.
- With `--round N`, a walker can be told to turn back after 0 m. Within N of the route's end, a
  stretch that's rounded outward, or the mark of a walker who sets out from that end, can be past
  it.

### Tracks
- A track's segments are joined in order. Distances are measured along great circles, on a sphere of
  radius 6,371 km.
- A pass is an unbroken stretch of the track within 25 m of a place, and lies at its nearest spot.
  Two spots tie if they're equally near to within a micrometer.
- A latitude is from -90 to 90, and a longitude from -180 to 180. Every waypoint needs both, even
  one that has no name or isn't used. A waypoint's `ele` isn't read. A point with two `ele`s is
  refused, and so is a waypoint with two `name`s. Messages count points and waypoints from 1.
- A GPX element counts only in its own place, so routes and extensions are skipped. A `trkpt` that's
  directly in the `trk` counts too.
- A GPX file is in UTF-8, in UTF-16 with a byte-order mark, or in Latin-1 if it says so. An element
  whose prefix isn't declared is broken XML, and so is a use of an entity from a DOCTYPE. What's
  inside a declaration, an instruction or a DOCTYPE isn't checked, and nor is an attribute's prefix.
- A waypoint's name loses the white space around it, and a blank one names no place. Names are then
  compared exactly. Waypoints that share a name pool their passes, even at one distance.
