// Proves that no dangerous ground is averaged away, whatever makes it dangerous.
part of course

// A walk is as hard as every millimeter of it.
pub proof fn no_spot_is_averaged_away(
  course: Course,
  walked: Stretch,
  direction: Direction,
  hazard: Hazard,
  spot: Meters,
) {
  require walked.to <= course.length, walked.covers(spot)
  claim grade_of(course.one_way(walked, direction).grades, hazard)
    >= course.grade_at(spot, hazard, direction)

  spot_has_a_piece(course, direction, hazard, spot)
}

// It's no harder than that, either.
pub proof fn some_spot_earns_the_grade(
  course: Course,
  walked: Stretch,
  direction: Direction,
  hazard: Hazard,
) {
  require walked.to <= course.length

  spec grade = grade_of(course.one_way(walked, direction).grades, hazard)
  claim grade == 1 or any spot: Meters {
    walked.covers(spot) and course.grade_at(spot, hazard, direction) == grade
  }

  way = course.way(direction)
  if grade > 1 {
    prove not way.stays_within(hazard, walked, grade - 1)
    prove way.stays_within(hazard, walked, grade)
    prove every i in 0..way.sections.size, piece in way.sections[i].pieces {
      if piece.stretch.overlaps(walked) {
        spot = max(piece.stretch.from, walked.from)
        walked.covers(spot)
          and course.grade_at(spot, hazard, direction) == piece.rating(hazard).grade
      }
    } by {
      piece_has_its_spots_grade(
        course,
        direction,
        hazard,
        i,
        piece,
        max(piece.stretch.from, walked.from),
      )
    }
  }
}

// A steep drop or a steep climb sets a walk's footing, however short it is and whatever is around
// it. If it runs straight from one point to the next, a millimeter of it is enough.
pub proof fn steep_ground_is_never_averaged_away(
  trail: Trail,
  rubric: Rubric,
  season: Str?,
  first: Point,
  last: Point,
  direction: Direction,
  grade: Grade,
  walked: Stretch,
) {
  require is_steep_between(trail, rubric, first, last, direction, grade)
  require walked.from <= first.distance and last.distance <= walked.to
    or are_neighbors(trail, rubric, first, last)
      and max(walked.from, first.distance) < min(walked.to, last.distance)
  claim if Course.new(trail, rubric, season) returns course {
    if walked.to <= course.length { course.one_way(walked, direction).grades.footing >= grade }
  }

  if Course.new(trail, rubric, season) returns course and walked.to <= course.length {
    rules = filter_rules_of(trail, rubric)
    profile = profile_of(trail.measured(), trail.rules(rubric))
    shape = shape_of(trail.measured(), rules)
    (up, down) = (rubric.slopes.up[grade - 2], rubric.slopes.down[grade - 2])
    is_climb = is_surely_steep(first, last, rules.noise, up, direction)
    gradient = if is_climb { up } else { down }
    uphill = if is_climb { direction } else { direction.opposite() }
    prove misses_nothing(profile.steep, shape, rules.noise, gradient, uphill)
    farther_along(shape)
    prove last.distance <= course.length
    if profile.steep.first_where(
      each => each.gradient == gradient
        and each.uphill == uphill
        and max(each.stretch.from, first.distance) < min(each.stretch.to, last.distance)
    ) is some(steep) {
      spot = max(max(steep.stretch.from, first.distance), walked.from)
      prove ends_at_points(steep.stretch, shape)
      prove steep.stretch.covers(spot) and walked.covers(spot)
      prove is_graded(steep, course.legs, rubric.slopes)
      steep_spot_is_graded(course, steep, rubric.slopes, spot)
      no_spot_is_averaged_away(course, walked, direction, :footing, spot)
    }
  }
}

proof fn steep_spot_is_graded(course: Course, steep: Steep, rules: SlopeRules, spot: Meters) {
  require is_graded(steep, course.legs, rules), steep.stretch.covers(spot), spot < course.length
  claim course.grade_at(spot, :footing, steep.uphill) >= grade_on(rules.up, steep.gradient)
  claim course.grade_at(spot, :footing, steep.uphill.opposite())
    >= grade_on(rules.down, steep.gradient)

  some_tile_covers(course.sections.map(each => each.stretch), 0, course.length, spot)
  some_tile_covers(course.legs.map(each => each.stretch), 0, course.length, spot)
}

// A millimeter of a straight part of the filtered profile gives a walk the footing of its gradient.
pub proof fn straight_ground_has_its_footing(
  trail: Trail,
  rubric: Rubric,
  season: Str?,
  at: Int,
  direction: Direction,
  grade: Grade,
  walked: Stretch,
  spot: Meters,
) {
  require walked.covers(spot)
  claim if profile_of(trail.measured(), trail.rules(rubric)) returns profile
      and Course.new(trail, rubric, season) returns course {
    corners = profile.corners
    if walked.to <= course.length
        and 0 <= at < corners.size - 1
        and corners[at].distance <= spot < corners[at + 1].distance
        and reaches_footing(corners[at], corners[at + 1], trail.rules(rubric), direction, grade) {
      course.one_way(walked, direction).grades.footing >= grade
    }
  }

  if Course.new(trail, rubric, season) returns course and walked.to <= course.length {
    corners = profile_of(trail.measured(), trail.rules(rubric)).corners
    if 0 <= at < corners.size - 1
        and corners[at].distance <= spot < corners[at + 1].distance
        and reaches_footing(corners[at], corners[at + 1], trail.rules(rubric), direction, grade) {
      straight_spot_is_graded(course, corners, at, direction, grade, spot)
      no_spot_is_averaged_away(course, walked, direction, :footing, spot)
    }
  }
}

proof fn straight_spot_is_graded(
  course: Course,
  corners: [Point],
  at: Int,
  direction: Direction,
  grade: Grade,
  spot: Meters,
) {
  require join_up(course.legs, corners), 0 <= at < corners.size - 1
  require corners[at].distance <= spot < corners[at + 1].distance
  require reaches_footing(corners[at], corners[at + 1], course.rubric, direction, grade)
  claim course.grade_at(spot, :footing, direction) >= grade

  tiles_are_in_order(course.legs.map(each => each.stretch), 0, course.length)
  some_tile_covers(course.sections.map(each => each.stretch), 0, course.length, spot)
}

// Setting foot in a section, even for a millimeter, makes a walk as hard as each of its tags.
pub proof fn tags_are_never_averaged_away(
  course: Course,
  direction: Direction,
  at: Int,
  walked: Stretch,
) {
  require 0 <= at < course.way(direction).sections.size

  spec section = course.way(direction).sections[at]

  require walked.to <= course.length, section.placed.stretch.overlaps(walked)

  claim every tag in section.placed.tags {
    course.one_way(walked, direction).grades.footing >= tag.rules.footing
      and course.one_way(walked, direction).grades.exposure >= tag.rules.exposure
  }

  spot = max(section.placed.stretch.from, walked.from)
  tiles_are_in_order(course.sections.map(each => each.stretch), 0, course.length)
  some_tile_covers(course.legs.map(each => each.stretch), 0, course.length, spot)
  no_spot_is_averaged_away(course, walked, direction, :footing, spot)
  no_spot_is_averaged_away(course, walked, direction, :exposure, spot)
}

// A millimeter of awkward descent gives a walk the `descending` grades of each tag there.
pub proof fn descending_tags_are_never_averaged_away(
  course: Course,
  walked: Stretch,
  direction: Direction,
  section: Placed,
  leg: Leg,
  spot: Meters,
) {
  require course.sections.has(section), course.legs.has(leg), leg.is_awkward_descent(direction)
  require section.stretch.covers(spot), leg.stretch.covers(spot), walked.covers(spot)
  require walked.to <= course.length
  claim every tag in section.tags {
    course.one_way(walked, direction).grades.footing >= tag.rules.descending.footing
      and course.one_way(walked, direction).grades.exposure >= tag.rules.descending.exposure
  }

  tiles_are_in_order(course.sections.map(each => each.stretch), 0, course.length)
  tiles_are_in_order(course.legs.map(each => each.stretch), 0, course.length)
  no_spot_is_averaged_away(course, walked, direction, :footing, spot)
  no_spot_is_averaged_away(course, walked, direction, :exposure, spot)
}

// A millimeter of ice, or of any condition, adds its grades to what that spot has in fair weather.
pub proof fn conditions_are_never_averaged_away(
  trail: Trail,
  rubric: Rubric,
  season: Str,
  condition: Condition,
  walked: Stretch,
  direction: Direction,
  hazard: Hazard,
  spot: Meters,
) {
  require trail.seasons.get(season) is some(conditions) and conditions.has(condition)
  claim if Course.new(trail, rubric, none) returns fair
      and Course.new(trail, rubric, season) returns course {
    if walked.to <= course.length
        and walked.covers(spot)
        and condition.covers(spot, course.length, places_on(trail.track)) {
      rubric.conditions.get(condition.kind) is some(effect)
        and grade_of(course.one_way(walked, direction).grades, hazard)
          >= min(5, fair.grade_at(spot, hazard, direction) + added_grades(effect, hazard))
    }
  }

  if Course.new(trail, rubric, none) returns fair
      and Course.new(trail, rubric, season) returns course {
    if walked.to <= course.length
        and walked.covers(spot)
        and condition.covers(spot, course.length, places_on(trail.track)) {
      prove identical(fair.sections, course.sections) and identical(fair.legs, course.legs)
      prove fair.patches.size == 0
      prove any patch in course.patches {
        patch.stretch.covers(spot) and rubric.conditions.get(condition.kind) == patch.effect
      }

      some_tile_covers(course.sections.map(each => each.stretch), 0, course.length, spot)
      some_tile_covers(course.legs.map(each => each.stretch), 0, course.length, spot)
      no_spot_is_averaged_away(course, walked, direction, hazard, spot)
    }
  }
}

pub proof fn section_is_its_hardest_spot(
  course: Course,
  direction: Direction,
  hazard: Hazard,
  at: Int,
  grade: Grade,
) {
  require 0 <= at < course.sections.size

  spec section = course.way(direction).sections[at]
  spec stretch = section.placed.stretch

  require section.stays_within(hazard, stretch, grade)
  require grade == 1 or not section.stays_within(hazard, stretch, grade - 1)

  claim is_hardest_in(stretch, grade, course, hazard, direction)

  tiles = section.pieces.map(piece => piece.stretch)
  tiles_are_in_order(tiles, stretch.from, stretch.to)
  prove every spot: Meters {
    if stretch.covers(spot) { course.grade_at(spot, hazard, direction) <= grade }
  } by {
    some_tile_covers(tiles, stretch.from, stretch.to, spot)
    if section.pieces.first_where(piece => piece.stretch.covers(spot)) is some(piece) {
      piece_has_its_spots_grade(course, direction, hazard, at, piece, spot)
    }
  }

  if section.pieces.first_where(piece => piece.rating(hazard).grade >= grade) is some(piece) {
    piece_has_its_spots_grade(course, direction, hazard, at, piece, piece.stretch.from)
  }
}

pub proof fn piece_has_its_spots_grade(
  course: Course,
  direction: Direction,
  hazard: Hazard,
  at: Int,
  piece: Piece,
  spot: Meters,
) {
  spec sections = course.way(direction).sections

  require 0 <= at < sections.size, sections[at].pieces.has(piece), piece.stretch.covers(spot)

  claim course.sections[at].stretch.covers(spot) and course.whole().covers(spot)
  claim piece.rating(hazard).grade == course.grade_at(spot, hazard, direction)

  stretch = sections[at].placed.stretch
  tiles_are_in_order(sections[at].pieces.map(each => each.stretch), stretch.from, stretch.to)
  tiles_are_in_order(course.sections.map(section => section.stretch), 0, course.length)
  some_tile_covers(course.legs.map(leg => leg.stretch), 0, course.length, spot)
}

pub proof fn spot_has_a_piece(course: Course, direction: Direction, hazard: Hazard, spot: Meters) {
  require course.whole().covers(spot)
  claim any section in course.way(direction).sections, piece in section.pieces {
    piece.stretch.covers(spot)
      and piece.rating(hazard).grade == course.grade_at(spot, hazard, direction)
  }

  some_tile_covers(course.sections.map(section => section.stretch), 0, course.length, spot)
  if course.sections.find_where(section => section.stretch.covers(spot)) is some(at) {
    section = course.way(direction).sections[at]
    stretch = section.placed.stretch
    some_tile_covers(section.pieces.map(piece => piece.stretch), stretch.from, stretch.to, spot)
    if section.pieces.first_where(piece => piece.stretch.covers(spot)) is some(piece) {
      piece_has_its_spots_grade(course, direction, hazard, at, piece, spot)
    }
  }
}
