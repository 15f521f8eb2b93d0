part of rounding

// The table's lengths add up to the route's length in the title.
pub proof fn rounded_sections_add_up(course: Course, precision: Precision) {
  claim if assess(course) returns assessment {
    assessment.forward.sections.sum(section => rounded_length(section.stretch, precision))
      == nearest(course.length, precision)
  }

  if assess(course) returns assessment {
    rounded_tiles_add_up(assessment.forward.sections, course.length, precision)
  }
}

proof fn rounded_tiles_add_up(sections: [SectionGrades], to: Distance, precision: Precision) {
  require is_tiled(sections.map(section => section.stretch), 0, to)
  claim sections.sum(section => rounded_length(section.stretch, precision))
    == nearest(to, precision)

  if sections.last() is some(last) {
    rounded_tiles_add_up(sections[..sections.size - 1], last.stretch.from, precision)
  }
}

// A walker stays within their limits, whether they go by the distance, the mark or the landmark.
pub proof fn a_rounded_turnaround_is_within_the_limits(
  course: Course,
  limits: Limits,
  direction: Direction,
  precision: Precision,
  out: Distance,
) {
  claim if farthest_turnaround(course, limits, direction) returns found
      and is_told_to_walk(out, found, course, direction, precision) {
    out <= course.length
      and is_within(course.round_trip(first_part(course, direction, out)), limits)
  }

  if farthest_turnaround(course, limits, direction) returns found
      and is_told_to_walk(out, found, course, direction, precision) {
    longer_trip_is_never_easier(
      course,
      first_part(course, direction, out),
      first_part(course, direction, found.distance),
    )
  }
}

// One of the rounded figures says to turn back this far from the trailhead.
spec fn is_told_to_walk(
  out: Meters,
  found: Turnaround,
  course: Course,
  direction: Direction,
  precision: Precision,
) -> Bool {
  rounded = rounded_turnaround(found, direction, precision)
  out == rounded.distance
    or out == (if direction is :forward { rounded.mark } else { course.length - rounded.mark })
    or (found.landmark is some(landmark)
      and rounded.past_landmark is some(past)
      and out == found.distance - landmark.past + past)
}

// The next multiple, and everything beyond it, is over their limits.
pub proof fn a_rounded_turnaround_is_the_farthest(
  course: Course,
  limits: Limits,
  direction: Direction,
  precision: Precision,
  farther: Distance,
) {
  spec found = farthest_turnaround(course, limits, direction)

  require rounded_turnaround(found, direction, precision).distance + precision <= farther
  require farther <= course.length

  claim not is_within(course.round_trip(first_part(course, direction, farther)), limits)

  nothing_farther_is_allowed(course, limits, direction, farther)
}
