// Proves that a track and its names change nothing but how a trail is written down.
part of course

// The track passes waypoints of this name just once, and at this distance.
pub spec fn is_passed_only_at(name: Str, distance: Meters, places: [Place]) -> Bool {
  pass_count(name, places) == 1
    and any place in places, pass in place.passes { place.name == name and pass == distance }
}

pub proof fn a_name_ends_a_section_only_at_its_one_pass(
  trail: Trail,
  rubric: Rubric,
  season: Str?,
  at: Int,
) {
  require 0 <= at < trail.sections.size
  claim if Course.new(trail, rubric, season) returns course
      and trail.sections[at].to is some(:place(name)) {
    is_passed_only_at(name, course.sections[at].stretch.to, places_on(trail.track))
  }
}

pub proof fn a_name_places_a_condition_only_at_its_one_pass(
  trail: Trail,
  rubric: Rubric,
  season: Str,
  at: Int,
) {
  claim if Course.new(trail, rubric, season) returns course
      and trail.seasons.get(season) is some(conditions)
      and 0 <= at < conditions.size {
    (stretch, places) = (course.patches[at].stretch, places_on(trail.track))
    (if conditions[at].from is :place(name) { is_passed_only_at(name, stretch.from, places) })
      and if conditions[at].to is some(:place(name)) { is_passed_only_at(name, stretch.to, places) }
  }
}

// `written` gives the trail's points, and the lengths and distances that its names came to in
// `course`.
pub spec fn is_written_out(written: Trail, trail: Trail, course: Course, season: Str?) -> Bool {
  written.track is none
    and written.points == trail.measured()
    and written.noise == trail.noise
    and are_written_sections(written.sections, trail.sections, course.sections)
    and if season is some(name) {
      written.seasons.get(name) is some(conditions)
        and are_written_conditions(conditions, course.patches)
    }
}

spec fn are_written_sections(written: [Section], given: [Section], placed: [Placed]) -> Bool {
  written.size == given.size == placed.size and every i in 0..written.size {
    written[i].name == given[i].name
      and written[i].tags == given[i].tags
      and written[i].length == placed[i].stretch.to - placed[i].stretch.from
      and written[i].to is none
  }
}

spec fn are_written_conditions(written: [Condition], patches: [Patch]) -> Bool {
  written.size == patches.size and every i in 0..written.size {
    written[i].kind == patches[i].kind
      and written[i].from == :distance(patches[i].stretch.from)
      and written[i].to == Mark.distance(patches[i].stretch.to)
  }
}

// Two courses differ in nothing but their tracks.
pub spec fn are_rated_alike(a: Course, b: Course) -> Bool {
  a.length == b.length
    and identical(a.rubric, b.rubric)
    and identical(a.sections, b.sections)
    and identical(a.legs, b.legs)
    and identical(a.patches, b.patches)
    and identical(a.forward, b.forward)
    and identical(a.backward, b.backward)
}

pub proof fn a_track_is_rated_as_written(
  trail: Trail,
  written: Trail,
  rubric: Rubric,
  season: Str?,
) {
  claim if Course.new(trail, rubric, season) returns course
      and is_written_out(written, trail, course, season)
      and Course.new(written, rubric, season) returns other {
    are_rated_alike(course, other)
  }

  if Course.new(trail, rubric, season) returns course
      and is_written_out(written, trail, course, season)
      and Course.new(written, rubric, season) returns other {
    prove course.length == other.length and identical(course.rubric, other.rubric)
    prove identical(course.legs, other.legs)
    lengths_lay_out_alike(course.sections, other.sections)
    prove every i in 0..course.sections.size {
      identical(course.sections[i].tags, other.sections[i].tags)
    }

    prove identical(course.sections, other.sections)
    prove identical(course.patches, other.patches)
  }
}

proof fn lengths_lay_out_alike(a: [Placed], b: [Placed]) {
  require a.size == b.size
  require every i in 0..a.size {
    a[i].stretch.from == (if i == 0 { 0 } else { a[i - 1].stretch.to })
      and b[i].stretch.from == (if i == 0 { 0 } else { b[i - 1].stretch.to })
      and a[i].stretch.to - a[i].stretch.from == b[i].stretch.to - b[i].stretch.from
  }

  claim every i in 0..a.size { a[i].stretch == b[i].stretch }

  if a.size > 0 { lengths_lay_out_alike(a[..a.size - 1], b[..b.size - 1]) }
}

pub proof fn alike_courses_have_the_same_grades(
  a: Course,
  b: Course,
  walked: Stretch,
  direction: Direction,
) {
  require are_rated_alike(a, b), walked.to <= a.length
  claim a.one_way(walked, direction) == b.one_way(walked, direction)
  claim a.round_trip(walked) == b.round_trip(walked)
}
