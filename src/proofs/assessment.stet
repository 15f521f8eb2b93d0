part of assessment

// Each of the pieces that has this grade is within a finding.
spec fn has_found(findings: [Finding], pieces: [Piece], hazard: Hazard, grade: Int) -> Bool {
  every piece in pieces {
    if piece.rating(hazard).grade == grade {
      any finding in findings {
        finding.stretch.from <= piece.stretch.from and piece.stretch.to <= finding.stretch.to
      }
    }
  }
}

// The finding is made of the section's pieces that have this grade.
spec fn is_made_of_pieces(
  finding: Finding,
  section: RatedSection,
  hazard: Hazard,
  grade: Int,
) -> Bool {
  is_in(finding, section.placed) and every spot: Meters {
    if finding.stretch.covers(spot) {
      any piece in section.pieces {
        piece.stretch.covers(spot) and piece.rating(hazard).grade == grade
      }
    }
  }
}

proof fn finding_is_graded(
  course: Course,
  direction: Direction,
  hazard: Hazard,
  grade: Int,
  at: Int,
  finding: Finding,
) {
  spec sections = course.way(direction).sections

  require 0 <= at < sections.size, is_made_of_pieces(finding, sections[at], hazard, grade)

  claim is_graded(finding, grade, course, hazard, direction)

  prove every spot: Meters {
    if finding.stretch.covers(spot) { course.grade_at(spot, hazard, direction) == grade }
  } by {
    if sections[at].pieces.first_where(
      piece => piece.stretch.covers(spot) and piece.rating(hazard).grade == grade
    ) is some(piece) {
      piece_has_its_spots_grade(course, direction, hazard, at, piece, spot)
    }
  }
}

spec fn are_sustained(climbs: [Slope], course: Course, direction: Direction) -> Bool {
  (hillsides, rules) = (course.way(direction).hillsides, course.rubric.climbs)
  (every climb in climbs {
    any hillside in hillsides { hillside.has_climb(climb, rules) }
  }) and every hillside in hillsides { hillside.is_listed_in(climbs, rules) }
}

proof fn climb_earns_effort(course: Course, direction: Direction, climb: Slope, walk: Walk) {
  spec hillsides = course.way(direction).hillsides

  require any hillside in hillsides { hillside.has_climb(climb, course.rubric.climbs) }
  require course.one_way(course.whole(), direction) returns _,
    course.one_way(course.whole(), direction) == walk

  claim climb.grade <= walk.grades.effort
  claim if climb.grade == walk.grades.effort {
    earns_effort(climb.stretch, climb.grade, course, direction)
  }

  prove every hillside in hillsides, last in 0..hillside.pitches.size, first in 0..=last {
    (foot, top) = (hillside.pitches[first], hillside.pitches[last])
    if climb.stretch.from == foot.leg.stretch.from and climb.stretch.to == top.leg.stretch.to {
      hillside.height_within(first, last, climb.stretch) == height_from(foot, top)
        and hillside.height_within(first, last, course.whole()) == height_from(foot, top)
        and climb.stretch.to <= course.length
    }
  } by {
    climb_is_on_the_route(course, direction, hillside, first, last)
    if climb.stretch.from == hillside.pitches[first].leg.stretch.from
        and climb.stretch.to == hillside.pitches[last].leg.stretch.to {
      all_of_a_climb_counts(hillside, first, last, climb.stretch)
    }
  }

  prove climb.stretch.to <= course.length
  longer_is_never_easier(course, climb.stretch, course.whole(), direction)
}

proof fn largest_climb_is_listed(
  course: Course,
  direction: Direction,
  climbs: [Slope],
  walk: Walk,
) {
  require are_sustained(climbs, course, direction)
  require course.one_way(course.whole(), direction) returns _,
    course.one_way(course.whole(), direction) == walk

  claim walk.largest_climb < course.rubric.climbs.grades[0]
    or any climb in climbs { climb.height >= walk.largest_climb }

  prove every hillside in course.way(
    direction
  ).hillsides, last in 0..hillside.pitches.size, first in 0..=last {
    hillside.height_within(first, last, course.whole())
      == height_from(hillside.pitches[first], hillside.pitches[last])
  } by {
    climb_is_on_the_route(course, direction, hillside, first, last)
  }
}

proof fn climb_is_on_the_route(
  course: Course,
  direction: Direction,
  hillside: Hillside,
  first: Int,
  last: Int,
) {
  require course.way(direction).hillsides.has(hillside), 0 <= first <= last < hillside.pitches.size
  claim hillside.is_in_order() and hillside.pitches[last].leg.stretch.to <= course.length
  claim hillside.height_within(first, last, course.whole())
    == height_from(hillside.pitches[first], hillside.pitches[last])

  tiles_are_in_order(course.legs.map(leg => leg.stretch), 0, course.length)
  all_of_a_climb_counts(hillside, first, last, course.whole())
}
