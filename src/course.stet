// Puts a trail and a rubric together, and grades walks along it.
part proofs/course, proofs/hazards, proofs/tracks

import ./filter { FilterRules }
import ./grades { Grade, Grades, grade_on }
import ./ground { Hazard, added_grades, earned_grade }
import ./loads { Load, exact_total, total }
import ./marks { Mark, PlaceError, pass_count }
import ./points { Point, farther_along, is_on_slope }
import ./profile { Profile, ProfileError, added_point_keeps_profile, shape_of }
import ./rubric { Rubric, SlopeRules }
import ./seasons { Condition, Patch, SeasonError, Seasons, are_placed, patches_at, patches_in }
import ./sections { Placed, Section, SectionError, end_of, is_laid_out, place, reach }
import ./slopes { Leg, is_graded, join_up, legs_of, profile_of }
import ./steep { Steep, ends_at_points, is_surely_steep, misses_nothing }
import ./stretch { Direction, Stretch, is_tiled, some_tile_covers, tiles_are_in_order }
import ./track { Place, Track, places_on }
import ./units { Distance, Height, Meters }
import ./way { Piece, Way }

// What an editor supplies about one trail. It has either points or a track.
pub data Trail {
  name: Text,
  points: List<Point> = [],
  track: Track? = none,
  sections: List<Section>,
  seasons: Seasons = Map(),
  noise: Height? = none,  // Devices differ, so this replaces the rubric's.
}

pub type SourceError = no_points | points_and_track

SourceError is Shown {
  fn text(self) -> Text {
    match self {
      :no_points => "a trail needs either points or a track"
      :points_and_track => "a trail can't have both points and a track"
    }
  }
}

// The trail's own points, or its track's.
internal fn Trail.measured(self) -> [Point] {
  if @track is some(track) { track.points } else { @points }
}

// The rubric as it applies to this trail.
internal fn Trail.rules(self, rubric: Rubric) -> Rubric {
  Rubric { ..rubric, noise: @noise else rubric.noise }
}

// A trail that has been checked, filtered and rated in both directions.
pub type Course {
  pub readonly length: Distance,
  pub readonly rubric: Rubric,
  internal readonly track: Track?,
  internal readonly sections: List<Placed>,
  internal readonly legs: List<Leg>,
  internal readonly patches: List<Patch>,
  internal readonly forward: Way,
  internal readonly backward: Way,
}
  claim is_tiled(@sections.map(section => section.stretch), 0, @length)
  claim is_tiled(@legs.map(leg => leg.stretch), 0, @length)
  claim every leg in @legs { leg.has_its_own_gradient(@rubric) }
  claim every hillside in @forward.hillsides { hillside.lies_on(@legs, :forward) }
  claim every hillside in @backward.hillsides { hillside.lies_on(@legs, :backward) }
  claim @forward.is_rated(:forward, @sections, @legs, @patches)
  claim @backward.is_rated(:backward, @sections, @legs, @patches)

// With no season, the trail is rated in fair conditions.
pub fn Course.new(trail: Trail, rubric: Rubric, season: Str? = none) -> Course
    fails SourceError | ProfileError | SectionError | SeasonError | PlaceError {
  if trail.track is not none and not trail.points.is_empty() { fail SourceError.points_and_track }

  rules = trail.rules(rubric)
  Course.along(
    profile_of(trail.measured(), rules),
    trail.track,
    trail.sections,
    trail.seasons,
    rules,
    season,
  )
}

// This reads no points, so they can affect a grade only through their profile.
fn Course.along(
  profile: Profile,
  track: Track?,
  sections: [Section],
  seasons: Seasons,
  rubric: Rubric,
  season: Str?,
) -> Course {
  claim if succeeds {
    result.length == profile.length() and result.has_sections(sections, places_on(track), rubric)
  }

  claim if succeeds {
    result.has_conditions(seasons, season, places_on(track), rubric)
  }

  claim if succeeds {
    identical(result.rubric, rubric) and join_up(result.legs, profile.corners)
  }

  claim if succeeds {
    every steep in profile.steep { is_graded(steep, result.legs, rubric.slopes) }
  }

  length = profile.length()
  places = places_on(track)
  placed = place(sections, length, places, rubric.tags)
  patches = if season is some(name) {
    patches_in(name, seasons, length, places, rubric.conditions)
  } else {
    []
  }

  legs = legs_of(profile, rubric)
  proof tiles_are_in_order(legs.map(leg => leg.stretch), 0, length)
  Course {
    length,
    rubric,
    track,
    forward: Way(:forward, placed, legs, patches, rubric),
    backward: Way(:backward, placed, legs, patches, rubric),
    sections: placed,
    legs,
    patches,
  }
}

pub fn Course.whole(self) -> Stretch {
  claim result.from == 0 and result.to == @length

  Stretch { from: 0, to: @length }
}

internal fn Course.way(self, direction: Direction) -> read Way {
  match direction {
    :forward => @forward
    :backward => @backward
  }
}

// What a walk asks of the walker.
pub data Walk {
  grades: Grades,
  distance: Meters,
  ascent: Meters,
  flat_meters: Meters,
  largest_climb: Meters,  // The height of the tallest climb that's within the walk.
}

// Walks a stretch once.
pub fn Course.one_way(self, walked: Stretch, direction: Direction) -> Walk {
  require walked.to <= @length  // Nothing is known of the ground beyond, so it can't be graded.

  way = @way(direction)
  flat_meters = total(way.effort, walked)
  largest_climb = way.largest_climb(walked)
  grades = Grades {
    effort: effort_grade(flat_meters, largest_climb, @rubric),
    footing: way.hardest(:footing, walked),
    exposure: way.hardest(:exposure, walked),
  }

  Walk {
    grades,
    distance: walked.length(),
    ascent: total(way.ascent, walked),
    flat_meters,
    largest_climb,
  }
}

// Walks a stretch there and back, which is the same from either end.
pub fn Course.round_trip(self, walked: Stretch) -> Walk {
  require walked.to <= @length

  there = @one_way(walked, :forward)
  back = @one_way(walked, :backward)
  flat_meters = there.flat_meters + back.flat_meters
  largest_climb = max(there.largest_climb, back.largest_climb)
  grades = Grades {
    effort: effort_grade(flat_meters, largest_climb, @rubric),
    footing: max(there.grades.footing, back.grades.footing),
    exposure: max(there.grades.exposure, back.grades.exposure),
  }

  Walk {
    grades,
    distance: there.distance + back.distance,
    ascent: there.ascent + back.ascent,
    flat_meters,
    largest_climb,
  }
}

// A walk can be hard for its total, or for one long climb.
fn effort_grade(flat_meters: Meters, largest_climb: Meters, rubric: Rubric) -> Grade {
  max(grade_on(rubric.effort.grades, flat_meters), grade_on(rubric.climbs.grades, largest_climb))
}

// The footing or exposure that the rubric gives to one spot of the route.
internal spec fn Course.grade_at(self, spot: Meters, hazard: Hazard, direction: Direction) -> Int {
  section = @sections.first_where(each => each.stretch.covers(spot)) else return 1
  leg = @legs.first_where(each => each.stretch.covers(spot)) else return 1
  earned_grade(section.tags, leg, patches_at(@patches, spot), hazard, direction)
}

// `grade` is that of the hardest spot in a stretch.
pub spec fn is_hardest_in(
  stretch: Stretch,
  grade: Int,
  course: Course,
  hazard: Hazard,
  direction: Direction,
) -> Bool {
  (every spot: Meters {
    if stretch.covers(spot) { course.grade_at(spot, hazard, direction) <= grade }
  })
    and any spot: Meters {
      stretch.covers(spot) and course.grade_at(spot, hazard, direction) == grade
    }
}

// How a trail has to be filtered. This doesn't call `Trail.rules` or `profile_of`, so that the
// claims would catch a slip in either.
pub spec fn filter_rules_of(trail: Trail, rubric: Rubric) -> FilterRules {
  FilterRules {
    noise: trail.noise else rubric.noise,
    gradients: rubric.slopes.up + rubric.slopes.down,
    climbing: rubric.climbs.gradient,
  }
}

// Noise can't explain how steep it is between these two of the trail's points: going in
// `direction`, the rubric gives that gradient a footing of at least `grade`.
pub spec fn is_steep_between(
  trail: Trail,
  rubric: Rubric,
  first: Point,
  last: Point,
  direction: Direction,
  grade: Int,
) -> Bool {
  if not (2 <= grade <= 5) { return false }
  (up, down) = (rubric.slopes.up[grade - 2], rubric.slopes.down[grade - 2])
  rules = filter_rules_of(trail, rubric)
  shape_of(trail.measured(), rules) returns shape
    and shape.has(first)
    and shape.has(last)
    and (is_surely_steep(first, last, rules.noise, up, direction)
      or is_surely_steep(first, last, rules.noise, down, direction.opposite()))
}

// None of the trail's points lies between these two.
pub spec fn are_neighbors(trail: Trail, rubric: Rubric, first: Point, last: Point) -> Bool {
  shape_of(trail.measured(), filter_rules_of(trail, rubric)) returns shape
    and every point in shape { not (first.distance < point.distance < last.distance) }
}

// The ground between two points is taller than the noise. Going in `direction`, the rubric gives
// its gradient a footing of at least `grade`.
pub spec fn reaches_footing(
  first: Point,
  last: Point,
  rubric: Rubric,
  direction: Direction,
  grade: Int,
) -> Bool {
  if not (2 <= grade <= 5) { return false }
  rise = last.elevation.units - first.elevation.units
  thresholds = if (rise > 0) == (direction is :forward) {
    rubric.slopes.up
  } else {
    rubric.slopes.down
  }

  rise.abs() > rubric.noise.units
    and rise.abs() * 100_000
      >= thresholds[grade - 2].units * (last.distance.units - first.distance.units)
}

pub spec fn grade_of(grades: Grades, hazard: Hazard) -> Int {
  if hazard is :footing { grades.footing } else { grades.exposure }
}

pub spec fn is_no_harder(a: Walk, b: Walk) -> Bool {
  a.grades.effort <= b.grades.effort
    and a.grades.footing <= b.grades.footing
    and a.grades.exposure <= b.grades.exposure
    and a.distance <= b.distance
    and a.ascent <= b.ascent
    and a.flat_meters <= b.flat_meters
    and a.largest_climb <= b.largest_climb
}

// In both directions, the course has these sections, and they cover its length exactly.
internal spec fn Course.has_sections(
  self,
  sections: [Section],
  places: [Place],
  rubric: Rubric,
) -> Bool {
  reach(sections, sections.size, @length, places) == @length
    and is_laid_out(@sections, sections, @length, places, rubric.tags)
    and every direction: Direction {
      placed = @way(direction).sections.map(section => section.placed)
      is_laid_out(placed, sections, @length, places, rubric.tags) and end_of(placed) == @length
    }
}

// The course has the season's conditions, and no others.
internal spec fn Course.has_conditions(
  self,
  seasons: Seasons,
  season: Str?,
  places: [Place],
  rubric: Rubric,
) -> Bool {
  name = season else return @patches.size == 0
  seasons.get(name) is some(conditions)
    and are_placed(@patches, conditions, @length, places, rubric.conditions)
}

// `denser` is the same trail with one more point, at position `at`, which is exactly on its slope.
pub spec fn has_added_point(trail: Trail, denser: Trail, at: Int) -> Bool {
  points = trail.points
  0 < at < points.size
    and at < denser.points.size
    and denser.points == points[..at] + [denser.points[at]] + points[at..]
    and is_on_slope(points[at - 1], denser.points[at], points[at])
    and identical(denser, Trail { ..trail, points: denser.points })
}
