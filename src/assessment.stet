// A whole route's grades in each direction, and the stretches that decide them.
part proofs/assessment

import json { Json }
import ./climbs { Hillside, all_of_a_climb_counts, height_from, meets, rise_from, sustained_climbs }
import ./course {
  Course, Walk, is_hardest_in, longer_is_never_easier, piece_has_its_spots_grade,
  section_is_its_hardest_spot, spot_has_a_piece,
}
import ./grades { Grade, Scale, easiest, grade_on }
import ./ground { Cause, Hazard }
import ./sections { Placed }
import ./slopes { Slope, awkward_descents }
import ./stretch { Direction, Stretch, tiles_add_up, tiles_are_in_order }
import ./units { Distance, Meters }
import ./way { Piece, RatedSection }

pub data Assessment { length: Distance, forward: Verdict, backward: Verdict, round_trip: Walk }

pub Assessment is Json

// The route, walked from one end to the other. Its lists run from the route's start to its end.
pub data Verdict {
  walk: Walk,
  deciding: Deciding,
  sustained_climbs: List<Slope>,
  awkward_descents: List<Slope>,
  sections: List<SectionGrades>,
}

// Each stretch that earns the walk's grade. An easy grade has none.
pub data Deciding { effort: List<Finding>, footing: List<Finding>, exposure: List<Finding> }

// Effort builds up across sections, so its findings don't name one.
pub data Finding { stretch: Stretch, section: Text?, causes: List<Cause> }

pub data SectionGrades {
  name: Text,
  stretch: Stretch,
  length: Distance,
  footing: Grade,
  exposure: Grade,
}

pub fn assess(course: Course) -> Assessment {
  claim result.length == course.length and result.round_trip == course.round_trip(course.whole())
  claim result.forward.walk == course.one_way(course.whole(), :forward)
  claim result.backward.walk == course.one_way(course.whole(), :backward)
  claim result.forward.sections.sum(section => section.length) == result.length
  claim result.backward.sections.sum(section => section.length) == result.length
  claim lists_sections(result.forward.sections, course, :forward)
  claim lists_sections(result.backward.sections, course, :backward)
  claim result.forward.is_explained(course, :forward)
  claim result.backward.is_explained(course, :backward)
  claim every climb in result.forward.sustained_climbs { fits_its_ground(climb, course, :forward) }
  claim every climb in result.backward.sustained_climbs {
    fits_its_ground(climb, course, :backward)
  }

  Assessment {
    length: course.length,
    forward: verdict(course, :forward),
    backward: verdict(course, :backward),
    round_trip: course.round_trip(course.whole()),
  }
}

fn verdict(course: Course, direction: Direction) -> Verdict {
  claim result.walk == course.one_way(course.whole(), direction)
  claim result.sections.sum(section => section.length) == course.length
  claim lists_sections(result.sections, course, direction)
  claim result.is_explained(course, direction)
  claim every climb in result.sustained_climbs { fits_its_ground(climb, course, direction) }

  walk = course.one_way(course.whole(), direction)
  climbs = sustained_climbs(course.way(direction).hillsides, course.rubric.climbs)
  Verdict {
    walk,
    deciding: Deciding {
      effort: effort_findings(course, direction, walk, climbs),
      footing: hazard_findings(course, direction, :footing, walk.grades.footing),
      exposure: hazard_findings(course, direction, :exposure, walk.grades.exposure),
    },
    sustained_climbs: climbs,
    awkward_descents: awkward_descents(course.legs, direction),
    sections: sections_of(course, direction),
  }
}

fn effort_findings(
  course: Course,
  direction: Direction,
  walk: Walk,
  climbs: [Slope],
) -> List<Finding> {
  proved require course.one_way(course.whole(), direction) returns _,
    course.one_way(course.whole(), direction) == walk
  proved require are_sustained(climbs, course, direction)
  claim decides_effort(result, walk, course, direction)

  grade = walk.grades.effort
  var findings = List<Finding>()
  if grade == easiest { return findings }

  if grade_on(course.rubric.effort.grades, walk.flat_meters) == grade {
    findings.push(Finding { stretch: course.whole(), section: none, causes: [:total_effort] })
  }

  for at, climb in climbs {
    invariant every finding in findings { earns_effort(finding.stretch, grade, course, direction) }
    invariant lists_total(findings, walk, course)
    invariant every done in climbs[..at] {
      if done.grade >= grade {
        any finding in findings {
          finding.stretch == done.stretch and finding.causes.has(:sustained_climb)
        }
      }
    }

    proof climb_earns_effort(course, direction, climb, walk)
    if climb.grade == grade {
      findings.push(Finding { stretch: climb.stretch, section: none, causes: [:sustained_climb] })
    }
  }

  proof largest_climb_is_listed(course, direction, climbs, walk)
  findings
}

fn hazard_findings(
  course: Course,
  direction: Direction,
  hazard: Hazard,
  grade: Grade,
) -> List<Finding> {
  claim decides_hazard(result, grade, course, hazard, direction)

  var findings = List<Finding>()
  if grade == easiest { return findings }

  sections = course.way(direction).sections
  for at, section in sections {
    invariant every done in sections[..at] { has_found(findings, done.pieces, hazard, grade) }

    found = findings_in(section, hazard, grade)
    prove every finding in found { is_graded(finding, grade, course, hazard, direction) } by {
      finding_is_graded(course, direction, hazard, grade, at, finding)
    }

    findings.append(found)
  }

  prove every spot: Meters {
    if course.grade_at(spot, hazard, direction) == grade { is_found(findings, spot) }
  } by {
    tiles_are_in_order(course.sections.map(each => each.stretch), 0, course.length)
    spot_has_a_piece(course, direction, hazard, spot)
  }

  findings
}

// Neighboring pieces are reported as one stretch if they have the same causes.
fn findings_in(section: RatedSection, hazard: Hazard, grade: Grade) -> List<Finding> {
  claim every finding in result { is_made_of_pieces(finding, section, hazard, grade) }
  claim has_found(result, section.pieces, hazard, grade)

  var findings = List<Finding>()
  for piece in section.pieces {
    rating = piece.rating(hazard)
    if rating.grade != grade { continue }
    if edit findings.last() is some(last)
        and last.stretch.to == piece.stretch.from
        and last.causes == rating.causes {
      last.stretch.to = piece.stretch.to
    } else {
      findings.push(Finding {
        stretch: piece.stretch,
        section: section.placed.name,
        causes: rating.causes,
      })
    }
  }

  findings
}

fn sections_of(course: Course, direction: Direction) -> List<SectionGrades> {
  claim result.sum(section => section.length) == course.length
  claim lists_sections(result, course, direction)

  listed = course.way(direction).sections.map(section => section_grades(section))
  proof tiles_add_up(course.sections.map(section => section.stretch), 0, course.length)
  prove every i in 0..listed.size, hazard: Hazard {
    is_hardest_in(listed[i].stretch, listed[i].grade(hazard), course, hazard, direction)
  } by {
    section_is_its_hardest_spot(course, direction, hazard, i, listed[i].grade(hazard))
  }

  listed
}

fn section_grades(section: RatedSection) -> SectionGrades {
  stretch = section.placed.stretch
  SectionGrades {
    name: section.placed.name,
    stretch,
    length: stretch.length(),
    footing: section.hardest(:footing, stretch),
    exposure: section.hardest(:exposure, stretch),
  }
}

internal spec fn SectionGrades.grade(self, hazard: Hazard) -> Int {
  if hazard is :footing { @footing } else { @exposure }
}

// Each of the course's sections is listed in order, with its length and the grades of its hardest
// spots.
pub spec fn lists_sections(listed: [SectionGrades], course: Course, direction: Direction) -> Bool {
  listed.size == course.sections.size and every i in 0..listed.size {
    listed[i].name == course.sections[i].name
      and listed[i].stretch == course.sections[i].stretch
      and listed[i].length == listed[i].stretch.to - listed[i].stretch.from
      and every hazard: Hazard {
        is_hardest_in(listed[i].stretch, listed[i].grade(hazard), course, hazard, direction)
      }
  }
}

// The climb is no taller than its top is above its foot.
pub spec fn fits_its_ground(climb: Slope, course: Course, direction: Direction) -> Bool {
  any first in course.legs, last in course.legs {
    climb.stretch.from == first.stretch.from
      and climb.stretch.to == last.stretch.to
      and climb.height.units <= rise_from(first, last, direction)
  }
}

pub spec fn Verdict.is_explained(self, course: Course, direction: Direction) -> Bool {
  decides_effort(@deciding.effort, @walk, course, direction)
    and decides_hazard(@deciding.footing, @walk.grades.footing, course, :footing, direction)
    and decides_hazard(@deciding.exposure, @walk.grades.exposure, course, :exposure, direction)
}

// Each finding is as hard by itself as the whole walk, and whatever reaches that grade is listed.
pub spec fn decides_effort(
  findings: [Finding],
  walk: Walk,
  course: Course,
  direction: Direction,
) -> Bool {
  grade = walk.grades.effort
  if grade == 1 { return findings.size == 0 }
  findings.size > 0
    and (every finding in findings { earns_effort(finding.stretch, grade, course, direction) })
    and lists_total(findings, walk, course)
    and every hillside in course.way(direction).hillsides {
      lists_climbs(findings, hillside, grade, course)
    }
}

pub spec fn earns_effort(
  stretch: Stretch,
  grade: Int,
  course: Course,
  direction: Direction,
) -> Bool {
  if stretch.to > course.length { return false }
  if course.one_way(stretch, direction) returns walk { walk.grades.effort == grade }
}

pub spec fn lists_total(findings: [Finding], walk: Walk, course: Course) -> Bool {
  reaches(walk.flat_meters.units, course.rubric.effort.grades, walk.grades.effort)
    == any finding in findings {
      finding.stretch == course.whole() and finding.causes.has(:total_effort)
    }
}

// Each climb that reaches the grade shares ground with a finding.
pub spec fn lists_climbs(
  findings: [Finding],
  hillside: Hillside,
  grade: Int,
  course: Course,
) -> Bool {
  every last in 0..hillside.pitches.size, first in 0..=last {
    (foot, top) = (hillside.pitches[first], hillside.pitches[last])
    if reaches(height_from(foot, top), course.rubric.climbs.grades, grade) {
      any finding in findings {
        meets(finding.stretch, foot, top) and finding.causes.has(:sustained_climb)
      }
    }
  }
}

pub spec fn reaches(millimeters: Int, scale: Scale<Meters>, grade: Int) -> Bool {
  2 <= grade <= 5 and millimeters >= scale[grade - 2].units
}

// The findings cover each spot that has the grade, and no other.
pub spec fn decides_hazard(
  findings: [Finding],
  grade: Int,
  course: Course,
  hazard: Hazard,
  direction: Direction,
) -> Bool {
  if grade == 1 { return findings.size == 0 }
  (every finding in findings { is_graded(finding, grade, course, hazard, direction) })
    and every spot: Meters {
      if course.grade_at(spot, hazard, direction) == grade { is_found(findings, spot) }
    }
}

// The finding names the section that it's in, and all of its ground has this grade.
pub spec fn is_graded(
  finding: Finding,
  grade: Int,
  course: Course,
  hazard: Hazard,
  direction: Direction,
) -> Bool {
  (any section in course.sections { is_in(finding, section) }) and every spot: Meters {
    if finding.stretch.covers(spot) { course.grade_at(spot, hazard, direction) == grade }
  }
}

pub spec fn is_in(finding: Finding, section: Placed) -> Bool {
  finding.section == section.name
    and section.stretch.from <= finding.stretch.from < finding.stretch.to <= section.stretch.to
}

pub spec fn is_found(findings: [Finding], spot: Meters) -> Bool {
  any finding in findings { finding.stretch.covers(spot) }
}
