part of turnaround

// No round trip that goes farther is within the limits.
pub proof fn nothing_farther_is_allowed(
  course: Course,
  limits: Limits,
  direction: Direction,
  farther: Distance,
) {
  spec found = farthest_turnaround(course, limits, direction)

  require found.distance < farther <= course.length

  claim not is_within(course.round_trip(first_part(course, direction, farther)), limits)

  next = first_part(course, direction, found.distance + millimeter)
  longer_trip_is_never_easier(course, next, first_part(course, direction, farther))
}

// Nobody is stranded: the walk back is itself within the limits, and its effort is counted.
pub proof fn the_walk_back_is_allowed(course: Course, limits: Limits, direction: Direction) {
  claim if farthest_turnaround(course, limits, direction) returns found {
    there = course.one_way(first_part(course, direction, found.distance), direction)
    back = course.one_way(first_part(course, direction, found.distance), direction.opposite())
    is_within(there, limits)
      and is_within(back, limits)
      and found.round_trip.flat_meters == there.flat_meters + back.flat_meters
      and found.round_trip.ascent == there.ascent + back.ascent
      and found.round_trip.distance == found.distance * 2
  }

  // This step keeps the search short.
  if farthest_turnaround(course, limits, direction) returns found {
    round_trip_is_no_easier(course, first_part(course, direction, found.distance))
  }
}

proof fn round_trip_is_no_easier(course: Course, walked: Stretch) {
  require walked.to <= course.length
  claim is_no_harder(course.one_way(walked, :forward), course.round_trip(walked))
  claim is_no_harder(course.one_way(walked, :backward), course.round_trip(walked))
}

// Nobody is sent even a millimeter into a section that's tagged as beyond them.
pub proof fn dangerous_sections_are_never_entered(
  course: Course,
  limits: Limits,
  direction: Direction,
  at: Int,
) {
  require 0 <= at < course.way(direction).sections.size

  spec section = course.way(direction).sections[at].placed

  require any tag in section.tags {
    tag.rules.footing > limits.grades.footing or tag.rules.exposure > limits.grades.exposure
  }

  claim if farthest_turnaround(course, limits, direction) returns found {
    not section.stretch.overlaps(first_part(course, direction, found.distance))
  }

  if farthest_turnaround(course, limits, direction) returns found {
    walked = first_part(course, direction, found.distance)
    if section.stretch.overlaps(walked) {
      tags_are_never_averaged_away(course, direction, at, walked)
    }
  }
}

// Nor onto a millimeter that's beyond them, for its tags, its slope or the season, on the way out
// or on the way back.
pub proof fn dangerous_spots_are_never_entered(
  course: Course,
  limits: Limits,
  direction: Direction,
  hazard: Hazard,
  spot: Meters,
) {
  claim if farthest_turnaround(course, limits, direction) returns found
      and first_part(course, direction, found.distance).covers(spot) {
    course.grade_at(spot, hazard, :forward) <= grade_of(limits.grades, hazard)
      and course.grade_at(spot, hazard, :backward) <= grade_of(limits.grades, hazard)
  }

  // The round trip is within the limits, and is as hard as this spot in each direction.
  if farthest_turnaround(course, limits, direction) returns found {
    walked = first_part(course, direction, found.distance)
    if walked.covers(spot) {
      no_spot_is_averaged_away(course, walked, :forward, hazard, spot)
      no_spot_is_averaged_away(course, walked, :backward, hazard, spot)
    }
  }
}

// Nor across a steep drop or climb that's beyond them in either direction.
pub proof fn steep_ground_is_never_crossed(
  trail: Trail,
  rubric: Rubric,
  season: Str?,
  limits: Limits,
  direction: Direction,
  first: Point,
  last: Point,
  either: Direction,
) {
  require is_steep_between(trail, rubric, first, last, either, limits.grades.footing + 1)
  claim if Course.new(trail, rubric, season) returns course
      and farthest_turnaround(course, limits, direction) returns found {
    position = found.position
    if direction is :forward { position < last.distance } else { position > first.distance }
  }

  if Course.new(trail, rubric, season) returns course
      and farthest_turnaround(course, limits, direction) returns found {
    walked = first_part(course, direction, found.distance)
    noise = trail.noise else rubric.noise
    farther_along(shape_of(trail.measured(), noise, rubric.slopes.up + rubric.slopes.down))
    if walked.from <= first.distance and last.distance <= walked.to {
      grade = limits.grades.footing + 1
      steep_ground_is_never_averaged_away(trail, rubric, season, first, last, either, grade, walked)
    }
  }
}

// Nor even partway down or up one that runs straight from one point to the next.
pub proof fn a_cliff_is_never_entered(
  trail: Trail,
  rubric: Rubric,
  season: Str?,
  limits: Limits,
  direction: Direction,
  first: Point,
  last: Point,
  either: Direction,
) {
  require is_steep_between(trail, rubric, first, last, either, limits.grades.footing + 1)
  require are_neighbors(trail, rubric, first, last)
  claim if Course.new(trail, rubric, season) returns course
      and farthest_turnaround(course, limits, direction) returns found {
    position = found.position
    if direction is :forward { position <= first.distance } else { position >= last.distance }
  }

  if Course.new(trail, rubric, season) returns course
      and farthest_turnaround(course, limits, direction) returns found {
    walked = first_part(course, direction, found.distance)
    noise = trail.noise else rubric.noise
    farther_along(shape_of(trail.measured(), noise, rubric.slopes.up + rubric.slopes.down))
    if max(walked.from, first.distance) < min(walked.to, last.distance) {
      grade = limits.grades.footing + 1
      steep_ground_is_never_averaged_away(trail, rubric, season, first, last, either, grade, walked)
    }
  }
}
