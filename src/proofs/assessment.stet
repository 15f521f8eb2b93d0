part of assessment

// Each of the pieces that has this grade is within a finding.
spec fn has_found(findings: [Finding], pieces: [Piece], hazard: Hazard, grade: Int) -> Bool {
  every piece in pieces {
    if piece.rating(hazard).grade == grade {
      any finding in findings {
        finding.stretch.from <= piece.stretch.from and piece.stretch.to <= finding.stretch.to
      }
    }
  }
}

// The finding is made of the section's pieces that have this grade.
spec fn is_made_of_pieces(
  finding: Finding,
  section: RatedSection,
  hazard: Hazard,
  grade: Int,
) -> Bool {
  is_in(finding, section.placed) and every spot: Meters {
    if finding.stretch.covers(spot) {
      any piece in section.pieces {
        piece.stretch.covers(spot) and piece.rating(hazard).grade == grade
      }
    }
  }
}

proof fn finding_is_graded(
  course: Course,
  direction: Direction,
  hazard: Hazard,
  grade: Int,
  at: Int,
  finding: Finding,
) {
  spec sections = course.way(direction).sections

  require 0 <= at < sections.size, is_made_of_pieces(finding, sections[at], hazard, grade)

  claim is_graded(finding, grade, course, hazard, direction)

  prove every spot: Meters {
    if finding.stretch.covers(spot) { course.grade_at(spot, hazard, direction) == grade }
  } by {
    if sections[at].pieces.first_where(
      piece => piece.stretch.covers(spot) and piece.rating(hazard).grade == grade
    ) is some(piece) {
      piece_has_its_spots_grade(course, direction, hazard, at, piece, spot)
    }
  }
}
