// Finds how far a walker can go, and still come back within their limits.
part proofs/turnaround

import json { Json }
import ./course {
  Course, Trail, Walk, alike_courses_have_the_same_grades, are_neighbors, are_rated_alike,
  filter_rules_of, grade_of, is_steep_between, steep_ground_is_never_averaged_away, is_no_harder,
  no_spot_is_averaged_away, longer_trip_is_never_easier, tags_are_never_averaged_away,
}
import ./grades { Grades }
import ./ground { Hazard }
import ./landmarks { Landmark, is_last_landmark, last_landmark }
import ./points { Point, farther_along }
import ./profile { shape_of }
import ./rubric { Rubric }
import ./stretch { Direction, Stretch }
import ./track { places_on }
import ./units { Degrees, Distance, Meters }

// The most that a walker will take on, for the walk out and the walk back together.
pub data Limits { grades: Grades, distance: Allowance? = none, ascent: Allowance? = none }
pub type Allowance = Meters where it >= 0

pub type Limit = effort | footing | exposure | distance | ascent

pub data Turnaround {
  distance: Distance,  // From where the walker sets out.
  position: Distance,  // From the route's start.
  round_trip: Walk,
  stopped_by: List<Limit>,  // What going any farther would exceed. It's empty at the far end.

  // Only a track has these.
  lat: Degrees? = none,
  lon: Degrees? = none,
  landmark: Landmark? = none,  // The last place that's passed on the way out, if any is.
}

pub Turnaround is Json

fn Limits.is_exceeded(self, limit: Limit, walk: Walk) -> Bool {
  match limit {
    :effort => walk.grades.effort > @grades.effort
    :footing => walk.grades.footing > @grades.footing
    :exposure => walk.grades.exposure > @grades.exposure
    :distance => @distance is some(most) and walk.distance > most
    :ascent => @ascent is some(most) and walk.ascent > most
  }
}

fn Limits.exceeded_by(self, walk: Walk) -> List<Limit> {
  claim result.is_empty() == is_within(walk, self)

  Limit.all.filter(limit => @is_exceeded(limit, walk))
}

// The ground that's covered by going `distance` in a direction, from that direction's trailhead.
pub fn first_part(course: Course, direction: Direction, distance: Distance) -> Stretch {
  require distance <= course.length
  claim result.to - result.from == distance
  claim if direction is :forward { result.from == 0 } else { result.to == course.length }

  match direction {
    :forward => Stretch { from: 0, to: distance }
    :backward => Stretch { from: course.length - distance, to: course.length }
  }
}

const millimeter: Meters = 0.001

// A walker who sets out `:backward` starts from the route's end.
pub fn farthest_turnaround(
  course: Course,
  limits: Limits,
  direction: Direction = :forward,
) -> Turnaround {
  claim result.distance <= course.length
  claim result.position
    == if direction is :forward { result.distance } else { course.length - result.distance }
  claim is_trip_to(course, direction, result.distance, result.round_trip)
  claim is_within(result.round_trip, limits)
  claim result.distance == course.length
    or is_too_far(course, limits, direction, result.distance + millimeter)
  claim result.stopped_by.is_empty() == (result.distance == course.length)
  claim is_last_landmark(
    result.landmark,
    places_on(course.track),
    first_part(course, direction, result.distance),
    direction,
  )

  // Going farther is never easier, so the answer can be found by halving.
  var reachable: Distance = 0, too_far = course.length + millimeter
  var round_trip = course.round_trip(first_part(course, direction, 0)), stopped_by = List<Limit>()
  while reachable + millimeter < too_far {
    invariant reachable < too_far <= course.length + millimeter
    invariant is_trip_to(course, direction, reachable, round_trip) and is_within(round_trip, limits)
    invariant too_far > course.length or is_too_far(course, limits, direction, too_far)
    invariant stopped_by.is_empty() == (too_far > course.length)

    middle = (reachable + too_far).div(2, :floor)
    walk = course.round_trip(first_part(course, direction, middle))
    exceeded = limits.exceeded_by(walk)
    if exceeded.is_empty() {
      reachable = middle
      round_trip = walk
    } else {
      too_far = middle
      stopped_by = exceeded
    }
  }

  position = if direction is :forward { reachable } else { course.length - reachable }
  found = Turnaround { distance: reachable, position, round_trip, stopped_by }
  track = course.track else return found
  (lat, lon) = track.degrees_at(position)
  landmark = last_landmark(track.places, first_part(course, direction, reachable), direction)
  Turnaround { ..found, lat, lon, landmark }
}

pub spec fn is_within(walk: Walk, limits: Limits) -> Bool {
  walk.grades.effort <= limits.grades.effort
    and walk.grades.footing <= limits.grades.footing
    and walk.grades.exposure <= limits.grades.exposure
    and walk.distance <= (limits.distance else walk.distance)
    and walk.ascent <= (limits.ascent else walk.ascent)
}

pub spec fn is_trip_to(course: Course, direction: Direction, distance: Meters, walk: Walk) -> Bool {
  if not (0 <= distance <= course.length) { return false }
  walked = first_part(course, direction, distance)
  course.round_trip(walked) returns _ and course.round_trip(walked) == walk
}

pub spec fn is_too_far(
  course: Course,
  limits: Limits,
  direction: Direction,
  distance: Meters,
) -> Bool {
  if not (0 <= distance <= course.length) { return false }
  walked = first_part(course, direction, distance)
  course.round_trip(walked) returns _ and not is_within(course.round_trip(walked), limits)
}
