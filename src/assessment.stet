// A whole route's grades in each direction, and the stretches that decide them.
import json { Json }
import ./course { Course, Walk, is_hardest_in, section_is_its_hardest_spot }
import ./grades { Grade, easiest, grade_on }
import ./ground { Cause, Hazard }
import ./slopes { Slope, awkward_descents, climbs, sustained_climbs }
import ./stretch { Direction, Stretch, tiles_add_up }
import ./units { Distance }
import ./way { RatedSection, Way }

pub data Assessment { length: Distance, forward: Verdict, backward: Verdict, round_trip: Walk }

pub Assessment is Json

// The route, walked from one end to the other. Its lists run from the route's start to its end.
pub data Verdict {
  walk: Walk,
  deciding: Deciding,
  sustained_climbs: List<Slope>,
  awkward_descents: List<Slope>,
  sections: List<SectionGrades>,
}

// Each stretch that earns the walk's grade. An easy grade has none.
pub data Deciding { effort: List<Finding>, footing: List<Finding>, exposure: List<Finding> }

// Effort builds up across sections, so its findings don't name one.
pub data Finding { stretch: Stretch, section: Text?, causes: List<Cause> }

pub data SectionGrades {
  name: Text,
  stretch: Stretch,
  length: Distance,
  footing: Grade,
  exposure: Grade,
}

pub fn assess(course: Course) -> Assessment {
  claim result.length == course.length and result.round_trip == course.round_trip(course.whole())
  claim result.forward.walk == course.one_way(course.whole(), :forward)
  claim result.backward.walk == course.one_way(course.whole(), :backward)
  claim result.forward.sections.sum(section => section.length) == result.length
  claim result.backward.sections.sum(section => section.length) == result.length
  claim lists_sections(result.forward.sections, course, :forward)
  claim lists_sections(result.backward.sections, course, :backward)

  Assessment {
    length: course.length,
    forward: verdict(course, :forward),
    backward: verdict(course, :backward),
    round_trip: course.round_trip(course.whole()),
  }
}

fn verdict(course: Course, direction: Direction) -> Verdict {
  claim result.walk == course.one_way(course.whole(), direction)
  claim result.sections.sum(section => section.length) == course.length
  claim lists_sections(result.sections, course, direction)

  way = course.way(direction)
  walk = course.one_way(course.whole(), direction)
  rules = course.rubric.climbs
  sustained = sustained_climbs(climbs(course.legs, direction, rules), rules)
  Verdict {
    walk,
    deciding: Deciding {
      effort: effort_findings(course, walk, sustained),
      footing: hazard_findings(way, :footing, walk.grades.footing),
      exposure: hazard_findings(way, :exposure, walk.grades.exposure),
    },
    sustained_climbs: sustained,
    awkward_descents: awkward_descents(course.legs, direction),
    sections: sections_of(course, direction),
  }
}

fn effort_findings(course: Course, walk: Walk, sustained: [Slope]) -> List<Finding> {
  grade = walk.grades.effort
  var findings = List<Finding>()
  if grade > easiest and grade_on(course.rubric.effort.grades, walk.flat_meters) == grade {
    findings.push(Finding { stretch: course.whole(), section: none, causes: [:total_effort] })
  }

  for climb in sustained {
    if climb.grade == grade {
      findings.push(Finding { stretch: climb.stretch, section: none, causes: [:sustained_climb] })
    }
  }

  findings
}

// Neighboring pieces of a section are reported as one stretch if they have the same causes.
fn hazard_findings(way: Way, hazard: Hazard, grade: Grade) -> List<Finding> {
  var findings = List<Finding>()
  if grade == easiest { return findings }

  for section in way.sections {
    for run in section.pieces.chunks_by(piece => piece.rating(hazard)) {
      rating = run[0].rating(hazard)
      if rating.grade != grade { continue }
      stretch = Stretch { from: run[0].stretch.from, to: run[run.size - 1].stretch.to }
      findings.push(Finding { stretch, section: section.placed.name, causes: rating.causes })
    }
  }

  findings
}

fn sections_of(course: Course, direction: Direction) -> List<SectionGrades> {
  claim result.sum(section => section.length) == course.length
  claim lists_sections(result, course, direction)

  listed = course.way(direction).sections.map(section => section_grades(section))
  proof tiles_add_up(course.sections.map(section => section.stretch), 0, course.length)
  prove every i in 0..listed.size, hazard: Hazard {
    is_hardest_in(listed[i].stretch, listed[i].grade(hazard), course, hazard, direction)
  } by {
    section_is_its_hardest_spot(course, direction, hazard, i, listed[i].grade(hazard))
  }

  listed
}

fn section_grades(section: RatedSection) -> SectionGrades {
  stretch = section.placed.stretch
  SectionGrades {
    name: section.placed.name,
    stretch,
    length: stretch.length(),
    footing: section.hardest(:footing, stretch),
    exposure: section.hardest(:exposure, stretch),
  }
}

pub spec fn SectionGrades.grade(self, hazard: Hazard) -> Int {
  if hazard is :footing { @footing } else { @exposure }
}

// Each of the course's sections is listed in order, with its length and the grades of its hardest
// spots.
pub spec fn lists_sections(listed: [SectionGrades], course: Course, direction: Direction) -> Bool {
  listed.size == course.sections.size and every i in 0..listed.size {
    listed[i].name == course.sections[i].name
      and listed[i].stretch == course.sections[i].stretch
      and listed[i].length == listed[i].stretch.to - listed[i].stretch.from
      and every hazard: Hazard {
        is_hardest_in(listed[i].stretch, listed[i].grade(hazard), course, hazard, direction)
      }
  }
}
