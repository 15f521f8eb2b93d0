// Puts a trail and a rubric together, and grades walks along it.
import ./grades { Grade, Grades, grade_on }
import ./loads { total }
import ./points { Point }
import ./rubric { Rubric }
import ./seasons { Seasons, patches_in }
import ./sections { Section, place }
import ./slopes { legs_of, profile_of }
import ./stretch { Direction, Stretch }
import ./units { Distance, Meters }
import ./way { Way }

// What an editor supplies about one trail.
pub data Trail {
  name: Text,
  points: List<Point>,
  sections: List<Section>,
  seasons: Seasons = Map(),
}

// A trail that has been checked, filtered and rated in both directions.
pub type Course {
  pub readonly length: Distance,
  pub readonly rubric: Rubric,
  pub readonly forward: Way,
  pub readonly backward: Way,
}

// With no season, the trail is rated in fair conditions.
pub fn Course.new(trail: Trail, rubric: Rubric, season: Str? = none) -> Course {
  profile = profile_of(trail.points, rubric)
  sections = place(trail.sections, profile.length(), rubric.tags)
  patches = if season is some(name) {
    patches_in(name, trail.seasons, profile.length(), rubric.conditions)
  } else {
    []
  }

  legs = legs_of(profile, rubric)
  Course {
    length: profile.length(),
    rubric,
    forward: Way(:forward, sections, legs, patches, rubric),
    backward: Way(:backward, sections, legs, patches, rubric),
  }
}

pub fn Course.whole(self) -> Stretch { Stretch { from: 0, to: @length } }

pub fn Course.way(self, direction: Direction) -> read Way {
  match direction {
    :forward => @forward
    :backward => @backward
  }
}

// What a walk asks of the walker.
pub data Walk {
  grades: Grades,
  distance: Meters,
  ascent: Meters,
  flat_meters: Meters,
  largest_climb: Meters,  // The height that one climb gains.
}

// Walks a stretch once.
pub fn Course.one_way(self, walked: Stretch, direction: Direction) -> Walk {
  way = @way(direction)
  flat_meters = total(way.effort, walked)
  largest_climb = way.largest_climb(walked)
  grades = Grades {
    effort: effort_grade(flat_meters, largest_climb, @rubric),
    footing: way.hardest(:footing, walked),
    exposure: way.hardest(:exposure, walked),
  }

  Walk {
    grades,
    distance: walked.length(),
    ascent: total(way.ascent, walked),
    flat_meters,
    largest_climb,
  }
}

// Walks a stretch there and back, which is the same from either end.
pub fn Course.round_trip(self, walked: Stretch) -> Walk {
  there = @one_way(walked, :forward)
  back = @one_way(walked, :backward)
  flat_meters = there.flat_meters + back.flat_meters
  largest_climb = max(there.largest_climb, back.largest_climb)
  grades = Grades {
    effort: effort_grade(flat_meters, largest_climb, @rubric),
    footing: max(there.grades.footing, back.grades.footing),
    exposure: max(there.grades.exposure, back.grades.exposure),
  }

  Walk {
    grades,
    distance: there.distance + back.distance,
    ascent: there.ascent + back.ascent,
    flat_meters,
    largest_climb,
  }
}

// A walk can be hard for its total, or for one long climb.
fn effort_grade(flat_meters: Meters, largest_climb: Meters, rubric: Rubric) -> Grade {
  max(grade_on(rubric.effort.grades, flat_meters), grade_on(rubric.climbs.grades, largest_climb))
}
