# Notes

## Open questions
- **Should a very short slope's errors be graded as a step?** They can be, which is an exception to
  rule 10. If errors give a steady slope a lowest and a highest reading that are close together and
  more than `noise` apart, that's a hill by rule 8, and it has the footing of its gradient. The
  readings [0, 3.001], [1, 0] are such a case. These are kept, since drops that were kept have to
  stay kept, and hiding a real one is the worse mistake.

## Rules that must always hold
1. A short dangerous section is never averaged away by easy miles, with or without a ledge in it,
   and even at a pause or near an end of the route.
2. Adding points along an unchanged slope never changes the grade.
3. Section lengths sum exactly to the route's length. So do the rounded ones, to the rounded length.
4. A suggested turnaround keeps me within my limits on the way back, as well as on the way out,
   whichever of its rounded figures I go by.
5. A suggested turnaround is the farthest that I can go. A rounded one is the farthest multiple.
6. A trail gets the same grades whichever end it was measured or recorded from.
7. A misspelled tag, condition or season is refused, and never makes a trail look easy.
8. A hill that's taller than the rubric's `noise` is never filtered out of the ascent.
9. The stretches that are said to decide a grade are the ones that earn it.
10. Errors within half of `noise` on a steady slope never make a step.
11. A climb is never taller than its top is above its foot.
12. Walking farther never lowers a grade.
13. A track gets exactly the grades and the turnaround distance of the same trail written out as
    points and lengths.
14. A name never places a section or a condition unless the track passes that place exactly once.
15. A landmark is never beyond my turnaround, so I never walk past my limits to find it.
16. Rounding never changes a grade.
17. With `--round N`, no printed distance is N meters or more from the true one.
18. A steady climb that still reaches `gradient` with `noise` taken off its height always counts as
    a climb.

## Other rules
- A lone spike that's larger than `noise` is taken as real, since calling a cliff an error is the
  worse mistake.
- The steepest part of a longer drop is graded by itself only if the readings can tell it from
  errors on one steady slope. So 5 m in 10 m with a ledge has footing 4, but 3 if a further step
  makes it 7.5 m in 18 m.
- A route is at most 50,000 km long, with elevations from -1,000 to 10,000 m. That refuses the
  -9999 that maps use for a missing reading. Its points rise and fall by at most a million km in
  all. A rubric's effort factors are at most 1,000, and its extra effort at most 10,000%.
- A file's points, and a track's elevations, are rounded to the millimeter. Any other number in a
  trail or a rubric is refused if it has more than three decimal places.
- An added point that's off its slope by more than a millimeter's rounding is a new measurement.
  It's filtered as noise, but can tip a grade that's close to a threshold.
- Of several readings at one distance, only the first and the last count. They become their mean,
  unless one is the top or the foot of a hill or of steep ground, and then that one is kept. If they
  differ by more than `noise`, the trail is refused, so a ladder has to be given a little length.
- A drop has the footing of its taller readings, but is listed as less tall where those would lower
  a hill or the steep ground beside it.
- A measurement that's exactly on a threshold gets the harder grade. Effort and ascent are rounded
  up to the millimeter, and the text report shows them in whole meters, rounded down.
- A slope that's no taller than `noise` doesn't affect footing by itself. A short bench within steep
  ground is graded with that ground. Gentler ground at either end of a drop is part of it only if
  the drop wouldn't stand out without it. A rise of more than `noise` in a drop is no ledge.
- If part of a drop is surely as steep as a threshold, only that part need have its footing, so a
  long bench between two cliffs stays easy.
- A climb can be listed with a gradient that's below the rubric's. One that rule 18 keeps may be
  lowered by a pause, or be listed with the gentle ground beside it to keep rule 10.
- A climb doesn't carry on from the walk out to the walk back. Where a walk begins or ends partway
  up a slope, its share of that slope's height is rounded up to the millimeter.
- Where tags overlap, the largest `extra_effort` counts. The same goes for conditions, and those two
  percentages are added.
- A condition raises even easy ground, and no grade goes above 5. Only the chosen season's
  conditions are checked against the rubric and the route.
- A section has to list its `tags`, even if there are none. Unknown names in a file are refused.
- A call that asks for the grades of ground beyond the route's end panics.
- A grade of 1 has no deciding stretch. Any other lists every stretch that reaches it. Of the
  climbs, that means those in the list of sustained climbs.
- A walker has to state all three grades. A turnaround may be right at the edge of ground that's too
  hard, or at distance 0, and it isn't moved to a landmark.
- The text gives a landmark and coordinates only after "Turn back after". The JSON and the library
  always locate a turnaround on a track.
- With `--round N`, a walker can be told to turn back after 0 m. Within N of the route's end, a
  stretch that's rounded outward, or the mark of a walker who sets out from that end, can be past
  it.
- With `--round`, the landmark and the coordinates are those of the exact turnaround, so they can be
  a little farther on than its rounded distance. Stretches that round alike are each still listed.
- A latitude is from -90 to 90, and a longitude from -180 to 180. Every waypoint needs both, even
  one that has no name or isn't used. A waypoint's `ele` isn't read. A point with two `ele`s is
  refused, and so is a waypoint with two `name`s. Messages count points and waypoints from 1.
- A GPX element counts only in its own place and in the root's namespace, so routes and extensions
  are skipped. A `trkpt` that's directly in the `trk` counts too.
- A GPX file is in UTF-8, in UTF-16 with a byte-order mark, or in Latin-1 if it says so. An element
  whose prefix isn't declared is broken XML, and so is a use of an entity from a DOCTYPE. What's
  inside a declaration, an instruction or a DOCTYPE isn't checked, and nor is an attribute's prefix.
- A waypoint's name loses the white space around it, and a blank one names no place. Names are then
  compared exactly.
- A waypoint that's listed twice is passed twice, even at one distance, so its name is refused and
  the editor writes the distance.
- Two spots of a pass tie if they're equally near the place to within a micrometer. The first is the
  one nearer the route's start, whichever end a walker sets out from.
- A trail that lists `points`, even none, is refused with a track.
- On a track, text in a `from` or a `to` is always a name, since devices name waypoints "001" and so
  on. Without one, a condition's number may be in quotes, and any other name is unknown.
