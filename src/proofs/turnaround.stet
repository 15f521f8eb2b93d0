part of turnaround

// No round trip that goes farther is within the limits.
pub proof fn nothing_farther_is_allowed(
  course: Course,
  limits: Limits,
  direction: Direction,
  farther: Distance,
) {
  spec found = farthest_turnaround(course, limits, direction)

  require found.distance < farther <= course.length

  claim not is_within(course.round_trip(first_part(course, direction, farther)), limits)

  next = first_part(course, direction, found.distance + millimeter)
  longer_trip_is_never_easier(course, next, first_part(course, direction, farther))
}

// Nobody is stranded: the walk back is itself within the limits, and its effort is counted.
pub proof fn the_walk_back_is_allowed(course: Course, limits: Limits, direction: Direction) {
  claim if farthest_turnaround(course, limits, direction) returns found {
    there = course.one_way(first_part(course, direction, found.distance), direction)
    back = course.one_way(first_part(course, direction, found.distance), direction.opposite())
    is_within(there, limits)
      and is_within(back, limits)
      and found.round_trip.flat_meters == there.flat_meters + back.flat_meters
      and found.round_trip.ascent == there.ascent + back.ascent
      and found.round_trip.distance == found.distance * 2
  }

  // This step keeps the search short.
  if farthest_turnaround(course, limits, direction) returns found {
    round_trip_is_no_easier(course, first_part(course, direction, found.distance))
  }
}

proof fn round_trip_is_no_easier(course: Course, walked: Stretch) {
  require walked.to <= course.length
  claim is_no_harder(course.one_way(walked, :forward), course.round_trip(walked))
  claim is_no_harder(course.one_way(walked, :backward), course.round_trip(walked))
}

// Nobody is sent even a millimeter into a section that's tagged as beyond them. The next claim
// goes by `grade_at`, and would share a mistake in that rule. This one goes by the tags alone.
pub proof fn dangerous_sections_are_never_entered(
  course: Course,
  limits: Limits,
  direction: Direction,
  at: Int,
) {
  require 0 <= at < course.way(direction).sections.size

  spec section = course.way(direction).sections[at].placed

  require any tag in section.tags {
    tag.rules.footing > limits.grades.footing or tag.rules.exposure > limits.grades.exposure
  }

  claim if farthest_turnaround(course, limits, direction) returns found {
    not section.stretch.overlaps(first_part(course, direction, found.distance))
  }

  if farthest_turnaround(course, limits, direction) returns found {
    walked = first_part(course, direction, found.distance)
    if section.stretch.overlaps(walked) {
      tags_are_never_averaged_away(course, direction, at, walked)
    }
  }
}

// Nor onto a millimeter that's beyond them, for its tags, its slope or the season, on the way out
// or on the way back.
pub proof fn dangerous_spots_are_never_entered(
  course: Course,
  limits: Limits,
  direction: Direction,
  hazard: Hazard,
  spot: Meters,
) {
  claim if farthest_turnaround(course, limits, direction) returns found
      and first_part(course, direction, found.distance).covers(spot) {
    course.grade_at(spot, hazard, :forward) <= grade_of(limits.grades, hazard)
      and course.grade_at(spot, hazard, :backward) <= grade_of(limits.grades, hazard)
  }

  // The round trip is within the limits, and is as hard as this spot in each direction.
  if farthest_turnaround(course, limits, direction) returns found {
    walked = first_part(course, direction, found.distance)
    if walked.covers(spot) {
      no_spot_is_averaged_away(course, walked, :forward, hazard, spot)
      no_spot_is_averaged_away(course, walked, :backward, hazard, spot)
    }
  }
}

// Nor across a steep drop or climb that's beyond them in either direction.
pub proof fn steep_ground_is_never_crossed(
  trail: Trail,
  rubric: Rubric,
  season: Str?,
  limits: Limits,
  direction: Direction,
  first: Point,
  last: Point,
  either: Direction,
) {
  require is_steep_between(trail, rubric, first, last, either, limits.grades.footing + 1)
  claim if Course.new(trail, rubric, season) returns course
      and farthest_turnaround(course, limits, direction) returns found {
    position = found.position
    if direction is :forward { position < last.distance } else { position > first.distance }
  }

  if Course.new(trail, rubric, season) returns course
      and farthest_turnaround(course, limits, direction) returns found {
    walked = first_part(course, direction, found.distance)
    farther_along(shape_of(trail.measured(), filter_rules_of(trail, rubric)))
    if walked.from <= first.distance and last.distance <= walked.to {
      grade = limits.grades.footing + 1
      steep_ground_is_never_averaged_away(trail, rubric, season, first, last, either, grade, walked)
    }
  }
}

// Nor even partway down or up one that runs straight from one point to the next.
pub proof fn a_cliff_is_never_entered(
  trail: Trail,
  rubric: Rubric,
  season: Str?,
  limits: Limits,
  direction: Direction,
  first: Point,
  last: Point,
  either: Direction,
) {
  require is_steep_between(trail, rubric, first, last, either, limits.grades.footing + 1)
  require are_neighbors(trail, rubric, first, last)
  claim if Course.new(trail, rubric, season) returns course
      and farthest_turnaround(course, limits, direction) returns found {
    position = found.position
    if direction is :forward { position <= first.distance } else { position >= last.distance }
  }

  if Course.new(trail, rubric, season) returns course
      and farthest_turnaround(course, limits, direction) returns found {
    walked = first_part(course, direction, found.distance)
    farther_along(shape_of(trail.measured(), filter_rules_of(trail, rubric)))
    if max(walked.from, first.distance) < min(walked.to, last.distance) {
      grade = limits.grades.footing + 1
      steep_ground_is_never_averaged_away(trail, rubric, season, first, last, either, grade, walked)
    }
  }
}

// So a track has the turnaround of the same trail written out.
pub proof fn alike_courses_have_the_same_turnaround(
  a: Course,
  b: Course,
  limits: Limits,
  direction: Direction,
) {
  require are_rated_alike(a, b)
  claim if farthest_turnaround(a, limits, direction) returns found
      and farthest_turnaround(b, limits, direction) returns other {
    found.distance == other.distance
      and found.position == other.position
      and found.round_trip == other.round_trip
  }

  if farthest_turnaround(a, limits, direction) returns found
      and farthest_turnaround(b, limits, direction) returns other {
    // Each course allows the other's round trip, so neither turnaround can be short of the other.
    alike_courses_have_the_same_grades(a, b, first_part(a, direction, found.distance), direction)
    alike_courses_have_the_same_grades(a, b, first_part(a, direction, other.distance), direction)
    if found.distance < other.distance {
      nothing_farther_is_allowed(a, limits, direction, other.distance)
    }

    if other.distance < found.distance {
      nothing_farther_is_allowed(b, limits, direction, found.distance)
    }
  }
}

// The landmark is a place that the walker has passed, so going to it and back is within their
// limits.
pub proof fn a_landmark_is_never_beyond_the_turnaround(
  course: Course,
  limits: Limits,
  direction: Direction,
) {
  claim if farthest_turnaround(course, limits, direction) returns found
      and found.landmark is some(landmark) {
    out = found.distance - landmark.past
    0 <= out <= found.distance
      and is_within(course.round_trip(first_part(course, direction, out)), limits)
      and any place in places_on(course.track), pass in place.passes {
        place.name == landmark.name
          and pass == if direction is :forward { out } else { course.length - out }
      }
  }

  if farthest_turnaround(course, limits, direction) returns found
      and found.landmark is some(landmark) {
    longer_trip_is_never_easier(
      course,
      first_part(course, direction, found.distance - landmark.past),
      first_part(course, direction, found.distance),
    )
  }
}
