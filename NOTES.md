# Notes

## Open questions
SPEC.md is a short brief, so these were decided without the editors.
- **What's a point?** A distance along the trail and an elevation, in meters. Turning a GPS track's
  latitudes and longitudes into distances is left to the caller.
- **How many grades are there?** Five for each of effort, footing and exposure. The editors' rubric
  says where each one begins.
- **Is a lone spike an error or a cliff?** If it's larger than the rubric's `noise`, it's taken as
  real, since calling a cliff an error is the worse mistake.

## Rules that must always hold
1. A short dangerous section is never averaged away by easy miles.
2. Adding points along an unchanged slope never changes the grade.
3. Section lengths sum exactly to the route's length.
4. A suggested turnaround keeps me within my limits on the way back, as well as on the way out.
5. A suggested turnaround is the farthest that I can go.
6. A trail gets the same grades whichever end the editor measured it from.
7. A misspelled tag, condition or season is refused, and never makes a trail look easy.
