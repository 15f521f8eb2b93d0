# Notes

## Open questions
SPEC.md is a short brief, so these were decided without the editors.
- **What's a point?** A distance along the trail and an elevation, in meters. Turning a GPS track's
  latitudes and longitudes into distances is left to the caller.
- **How many grades are there?** Five for each of effort, footing and exposure. The editors' rubric
  says where each one begins.
- **Is a lone spike an error or a cliff?** If it's larger than the rubric's `noise`, it's taken as
  real, since calling a cliff an error is the worse mistake.
- **Should the steepest part of a longer drop be graded by itself?** It is only if the readings can
  tell it from errors on one steady slope, as README.md says. So 5 m in 10 m with a ledge has
  footing 4, but 3 if a further step makes it 7.5 m in 18 m. The alternative is to grade any two
  points that stand out. In a trial with errors of two thirds of `noise`, that gave a false footing
  of 2 or more to about 40% of trails with no slope over 16%, and this rule gave it to about 1%.

## Rules that must always hold
1. A short dangerous section is never averaged away by easy miles, with or without a ledge in it.
2. Adding points along an unchanged slope never changes the grade.
3. Section lengths sum exactly to the route's length.
4. A suggested turnaround keeps me within my limits on the way back, as well as on the way out.
5. A suggested turnaround is the farthest that I can go.
6. A trail gets the same grades whichever end the editor measured it from.
7. A misspelled tag, condition or season is refused, and never makes a trail look easy.
8. A hill that's taller than the rubric's `noise` is never filtered out of the ascent.
9. The stretches that are said to decide a grade are the ones that earn it.
10. Errors within half of `noise` on a steady slope never make a step.
11. A climb is never taller than its top is above its foot.
12. Walking farther never lowers a grade.

## Other rules
- A route is at most 50,000 km long, with elevations from -1,000 to 10,000 m. That refuses the
  -9999 that maps use for a missing reading. Its points rise and fall by at most a million km in
  all. A rubric's effort factors are at most 1,000, and its extra effort at most 10,000%.
- A file's points are rounded to the millimeter. Any other number with more than three decimal
  places is refused.
- An added point that's off its slope by more than a millimeter's rounding is a new measurement.
  It's filtered as noise, but can tip a grade that's close to a threshold.
- Of several readings at one distance, only the first and the last count. They become their mean,
  unless one is the top or the foot of a hill or of steep ground, and then that one is kept. If they
  differ by more than `noise`, the trail is refused, so a ladder has to be given a little length.
- A measurement that's exactly on a threshold gets the harder grade. Effort and ascent are rounded
  up to the millimeter, and the text report shows them in whole meters, rounded down.
- A slope that's no taller than `noise` doesn't affect footing by itself. A short bench within steep
  ground is graded with that ground. Gentler ground at either end of a drop is part of it only if
  the drop wouldn't stand out without it, and never at an end of the route.
- A climb doesn't carry on from the walk out to the walk back. Where a walk begins or ends partway
  up a slope, its share of that slope's height is rounded up to the millimeter.
- Where tags overlap, the largest `extra_effort` counts. The same goes for conditions, and those two
  percentages are added.
- A condition raises even easy ground, and no grade goes above 5. Only the chosen season's
  conditions are checked against the rubric and the route.
- A section has to list its `tags`, even if there are none. Unknown names in a file are refused.
- A call that asks for the grades of ground beyond the route's end panics.
- A grade of 1 has no deciding stretch. Any other lists every stretch that reaches it. Of the
  climbs, that means those in the list of sustained climbs.
- A walker has to state all three grades. A turnaround may be right at the edge of ground that's too
  hard, or at distance 0, and it isn't moved to a landmark.
