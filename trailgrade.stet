// Grades a hike for effort, footing and exposure, and finds how far a walker can go. This is all
// that another project sees of the library.
pub module

import json
import ./src/assessment
import ./src/course as courses
import ./src/gpx
import ./src/grades
import ./src/ground
import ./src/landmarks
import ./src/marks
import ./src/points
import ./src/profile
import ./src/rubric
import ./src/ruler
import ./src/seasons
import ./src/sections
import ./src/slopes
import ./src/stretch
import ./src/track as tracks
import ./src/trail_file
import ./src/turnaround
import ./src/units

// Grades a course in both directions, and names the stretches that decide each grade.
pub fn assess(course: Course) -> Assessment { assessment.assess(course) }

// Finds how far a walker can go, and still come back within their limits. One who sets out
// `:backward` starts from the route's end.
pub fn farthest_turnaround(
  course: Course,
  limits: Limits,
  direction: Direction = :forward,
) -> Turnaround {
  turnaround.farthest_turnaround(course, limits, direction)
}

// Reads a trail from JSON. One that has no `points` needs a track.
pub fn read_trail(source: [u8], take track: Track? = none) -> Trail
    fails json.Error | PointOutOfRange | SourceError {
  trail_file.read_trail(source, track)
}

// Reads a track from GPX.
pub fn read_track(source: [u8]) -> Track fails GpxError | TrackTooLong { gpx.read_track(source) }

// A trail.
pub type Trail = courses.Trail
pub type Point = points.Point
pub type Track = tracks.Track
pub type Place = tracks.Place
pub type Section = sections.Section
pub type Length = sections.Length
pub type Seasons = seasons.Seasons
pub type Condition = seasons.Condition
pub type Mark = marks.Mark

// The rubric.
pub type Rubric = rubric.Rubric
pub type EffortRules = rubric.EffortRules
pub type ClimbRules = rubric.ClimbRules
pub type SlopeRules = rubric.SlopeRules
pub type Tag = rubric.Tag
pub type Descending = rubric.Descending
pub type Effect = rubric.Effect
pub type Gradient = rubric.Gradient
pub type Factor = rubric.Factor
pub type ExtraGrades = rubric.ExtraGrades
pub type ExtraPercent = rubric.ExtraPercent
pub type Scale<D: Decimal> = grades.Scale<D>

// A trail that's ready to be graded, and the reasons that one can be refused.
pub type Course = courses.Course
pub type PointOutOfRange = trail_file.PointOutOfRange
pub type GpxError = gpx.GpxError
pub type GpxValue = gpx.Value
pub type TrackTooLong = ruler.TrackTooLong
pub type SourceError = courses.SourceError
pub type ProfileError = profile.ProfileError
pub type SectionError = sections.SectionError
pub type SeasonError = seasons.SeasonError
pub type PlaceError = marks.PlaceError

// Grades.
pub type Grade = grades.Grade
pub type Grades = grades.Grades
pub type Walk = courses.Walk
pub type Assessment = assessment.Assessment
pub type Verdict = assessment.Verdict
pub type Deciding = assessment.Deciding
pub type Finding = assessment.Finding
pub type Cause = ground.Cause
pub type Slope = slopes.Slope
pub type SectionGrades = assessment.SectionGrades

// Turnarounds.
pub type Limits = turnaround.Limits
pub type Limit = turnaround.Limit
pub type Allowance = turnaround.Allowance
pub type Turnaround = turnaround.Turnaround
pub type Landmark = landmarks.Landmark

// Places and units.
pub type Direction = stretch.Direction
pub type Stretch = stretch.Stretch
pub type Meters = units.Meters
pub type Distance = units.Distance
pub type Elevation = units.Elevation
pub type Height = units.Height
pub type Percent = units.Percent
pub type Ratio = units.Ratio
pub type Degrees = units.Degrees
