part of course

// A trail is graded only if its sections add up to the distance of its last point.
pub proof fn sections_sum_to_the_route(trail: Trail, rubric: Rubric, season: Str?) {
  claim if Course.new(trail, rubric, season) returns course {
    course.length == trail.measured()[trail.measured().size - 1].distance
      and course.has_sections(trail.sections, places_on(trail.track), rubric)
  }
}

// A trail is graded only if its season, and each condition in it, is known.
pub proof fn no_condition_is_skipped(trail: Trail, rubric: Rubric, season: Str?) {
  claim if Course.new(trail, rubric, season) returns course {
    course.has_conditions(trail.seasons, season, places_on(trail.track), rubric)
  }
}

// A point that's added along an unchanged slope gives the very same course, and so the same grades.
pub proof fn added_point_keeps_course(
  trail: Trail,
  denser: Trail,
  at: Int,
  rubric: Rubric,
  season: Str?,
) {
  require has_added_point(trail, denser, at)
  claim if Course.new(trail, rubric, season) returns course {
    if Course.new(denser, rubric, season) returns other { identical(other, course) }
  }

  claim if Course.new(trail, rubric, season) returns _ {
    not (Course.new(denser, rubric, season) fails)
  }

  rules = filter_rules_of(trail, rubric)
  added_point_keeps_profile(trail.points, at, denser.points[at], denser.points, rules)
}

// Easy miles never lower a grade: a walk is at least as hard as any part of it.
pub proof fn longer_is_never_easier(
  course: Course,
  part: Stretch,
  whole: Stretch,
  direction: Direction,
) {
  require whole.from <= part.from and part.to <= whole.to <= course.length
  claim is_no_harder(course.one_way(part, direction), course.one_way(whole, direction))

  way = course.way(direction)
  total_grows(way.effort, part, whole)
  total_grows(way.ascent, part, whole)
  prove every hillside in way.hillsides, last in 0..hillside.pitches.size, first in 0..=last {
    hillside.height_within(first, last, part) <= max(0, hillside.height_within(first, last, whole))
  }
}

pub proof fn longer_trip_is_never_easier(course: Course, part: Stretch, whole: Stretch) {
  require whole.from <= part.from and part.to <= whole.to <= course.length
  claim is_no_harder(course.round_trip(part), course.round_trip(whole))

  longer_is_never_easier(course, part, whole, :forward)
  longer_is_never_easier(course, part, whole, :backward)
}

proof fn total_grows(loads: [Load], part: Stretch, whole: Stretch) {
  require whole.from <= part.from and part.to <= whole.to
  claim exact_total(loads, part) <= exact_total(loads, whole)
}
