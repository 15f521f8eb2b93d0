// Builds the inputs that the tests of several modules share.
import ./course { Course, Trail }
import ./points { Point }
import ./rubric { Rubric }
import ./ruler { Fix }
import ./sections { Length, Section }
import ./slopes { Leg, legs_of, profile_of }
import ./sphere { Coordinates }
import ./units { Distance, Elevation, Height, Meters }

const rubric_json: [u8] = embed "../examples/rubric.json"

pub fn example_rubric() -> Rubric {
  Rubric.from_json(rubric_json) catch e { panic("{e}") }
}

pub fn points_at(pairs: [(Distance, Elevation)]) -> List<Point> {
  pairs.map(((distance, elevation)) => Point { distance, elevation })
}

// Carries a route on by one straight slope.
pub fn add_slope(edit points: List<Point>, run: Meters, rise: Meters) {
  last = points[points.size - 1]
  points.push(Point { distance: last.distance + run, elevation: last.elevation + rise })
}

// Each section is a length and its tags, as in `(20, "scree ledge")`, and is named by its number.
pub fn trail_of(points: [(Distance, Elevation)], sections: [(Length, Str)]) -> Trail {
  var trail = Trail { name: "Test", points: points_at(points), sections: [] }
  for i, (length, tags) in sections {
    trail.sections.push(Section {
      name: "S{i + 1}",
      length,
      tags: tags.words().map(tag => Text(tag)),
    })
  }

  trail
}

// An untagged route, under the example rubric with another `noise`.
pub fn course_over(points: [Point], noise: Height) -> Course {
  section = Section { name: "S", length: points[points.size - 1].distance, tags: [] }
  Course(Trail { name: "Test", points, sections: [section] }, Rubric { ..example_rubric(), noise })
}

// The filtered ground, under the example rubric.
pub fn legs_through(points: [Point]) -> List<Leg> {
  rubric = example_rubric()
  legs_of(profile_of(points, rubric), rubric)
}

// One straight part of a generated route, in whole meters.
pub data Step { run: Run, rise: Rise }
pub type Run = Int where 1 <= it <= 40
pub type Rise = Int where -12 <= it <= 12
pub type Steps = List<Step> where 1 <= it.size <= 12

pub fn points_along(steps: [Step]) -> List<Point> {
  var points = points_at([(0, 500)])
  for step in steps { add_slope(edit points, Meters(step.run), Meters(step.rise)) }
  points
}

pub type Jitter = Int where -30 <= it <= 30  // In tenths of a meter.

// A pause for each jitter, with one more reading that's off by up to 3 m.
pub fn second_readings(jitters: [Jitter]) -> List<List<Meters>> {
  jitters.map(jitter => [Meters.units(jitter * 100)])
}

// Pauses at each of the first few points. A pause lists how far off each further reading is.
pub fn with_pauses(points: [Point], pauses: [List<Meters>]) -> List<Point> {
  var readings = List<Point>()
  for i, point in points {
    readings.push(point)
    errors = pauses.get(i) else continue
    for error in errors {
      readings.push(Point { ..point, elevation: point.elevation + error })
    }
  }

  readings
}

// Cuts each slope into `parts`, with the new points rounded to the millimeter.
pub fn subdivided(points: [Point], parts: Int) -> List<Point> {
  var denser: List<Point> = [points[0]]
  for i in 1..points.size {
    (from, to) = (points[i - 1], points[i])
    for part in 1..=parts {
      denser.push(Point {
        distance: from.distance + ((to.distance - from.distance) * part).div(parts, :half_even),
        elevation: from.elevation + ((to.elevation - from.elevation) * part).div(parts, :half_even),
      })
    }
  }

  denser
}

// The same ground, measured from the other end.
pub fn mirrored(points: [Point]) -> List<Point> {
  length = points[points.size - 1].distance
  points.reversed().map(point => Point { ..point, distance: length - point.distance })
}

// Level readings, at each latitude and longitude.
pub fn fixes_at(spots: [(F64, F64)]) -> List<Fix> {
  spots.map(((lat, lon)) => Fix { coordinates: Coordinates { lat, lon }, elevation: 500 })
}
