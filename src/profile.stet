// A route's elevation profile, with small errors filtered out.
import ./drops { drops_in, graded_drops }
import ./filter { FilterRules, refined, without_noise, without_rounding }
import ./hidden { drops_by_end, free_ends, hidden_climb_ends, hidden_climbs, hidden_drop_ends }
import ./points { Point, Shape, corners, is_on_slope, same_corners }
import ./steep { Steep, ends_at_points, level, misses_nothing, steep_ends, surely_steep_ground }
import ./steps { broken_steps, unbroken_steps }
import ./stretch { Direction }
import ./units { Distance, Height, Meters, Percent, meters_text }

// The ground runs straight from each corner to the next.
pub type Profile {
  pub readonly corners: List<Point>,
  pub readonly steep: List<Steep>,
  pub readonly drops: List<Steep>,       // Those that have straight ground on each side.
  pub readonly hides_climb: List<Bool>,  // For each line from one corner to the next.
}
  where corners.size >= 2
    and corners[0].distance == 0
    and every i in 1..corners.size { corners[i - 1].distance < corners[i].distance }

pub type ProfileError =
  | no_length
  | not_from_zero
  | out_of_order(Distance)
  | vertical(Distance)
  | too_hilly

// This is far beyond any real route, and keeps its effort in range under any rubric.
const most_rise_and_fall: Meters = 1_000_000_000

ProfileError is Shown {
  fn text(self) -> Text {
    match self {
      :no_length => "a route needs points at two different distances"
      :not_from_zero => "the first point has to be at distance 0"
      :out_of_order(at) => "the point at {meters_text(at)} comes after a farther one"
      :vertical(at) => "the points at {meters_text(at)} differ in elevation by more than the noise"
      :too_hilly => "the points rise and fall by more than {meters_text(most_rise_and_fall)} in all"
    }
  }
}

// Filters measured points. A bump or a dip of up to `noise` may be an error of measurement, and a
// taller one is kept. Ground that's steeper than one of `gradients`, by more than noise could
// explain, stays that steep, and so does a step that stands out from the ground beside it, even if
// ledges break it. So does a climb that still reaches `climbing` with the noise taken off.
pub fn Profile.new(points: [Point], rules: FilterRules) -> Profile fails ProfileError {
  claim if succeeds {
    points.size > 0 and result.length() == points[points.size - 1].distance
  }

  Profile.from_survey(survey_of(points, rules), rules)
}

// Adding a point along an unchanged slope gives the very same profile.
pub proof fn added_point_keeps_profile(
  points: [Point],
  at: Int,
  added: Point,
  denser: [Point],
  rules: FilterRules,
) {
  require 0 < at < points.size, is_on_slope(points[at - 1], added, points[at])
  require denser == points[..at] + [added] + points[at..]
  claim if Profile.new(points, rules) returns profile { Profile.new(denser, rules) == profile }

  same_corners(points, at, added)
}

// The measured points, with each pause merged, and without those that add nothing to a slope.
pub fn shape_of(points: [Point], rules: FilterRules) -> Shape fails ProfileError {
  survey_of(points, rules).shape
}

// What the filter works from.
data Survey {
  readings: List<Point>,  // These still have the first and last readings of each pause.
  sure_ends: Set<Point>,  // The readings at which a hill or surely steep ground ends.
  shape: Shape,
}

fn survey_of(points: [Point], rules: FilterRules) -> Survey fails ProfileError {
  for i in 1..points.size {
    if points[i].distance < points[i - 1].distance { fail :out_of_order(points[i].distance) }
  }

  survey_of_corners(corners(points), rules)
}

// The filter sees only corners, so more points along a slope can't sway it.
fn survey_of_corners(measured: [Point], rules: FilterRules) -> Survey fails ProfileError {
  claim if succeeds {
    measured.size > 0
      and result.readings.size > 0
      and result.readings[result.readings.size - 1] == measured[measured.size - 1]
      and result.shape.size > 0
      and result.shape[result.shape.size - 1].distance == measured[measured.size - 1].distance
  }

  if measured.size < 2 { fail :no_length }
  if measured[0].distance != 0 { fail :not_from_zero }
  if measured[measured.size - 1].distance == 0 { fail :no_length }
  if rise_and_fall(measured) > most_rise_and_fall { fail :too_hilly }

  // Merging a pause moves the end of a slope, so that slope's rounded points have to go first.
  // What's merged may then be off its own slope only by rounding.
  readings = without_rounding(measured)
  var has_pause = false
  for i in 1..readings.size {
    (first, last) = (readings[i - 1], readings[i])
    if first.distance != last.distance { continue }
    if (last.elevation - first.elevation).abs() > rules.noise { fail :vertical(first.distance) }
    has_pause = true
  }

  sure_ends = if has_pause {
    steep_ends(readings, rules.noise, [level] + rules.gradients)
  } else {
    Set<Point>()
  }

  shape = without_rounding(without_pauses(readings, sure_ends, Set()))
  Survey { readings, sure_ends, shape }
}

fn rise_and_fall(points: [Point]) -> Meters {
  var sum: Meters = 0
  for i in 1..points.size { sum += (points[i].elevation - points[i - 1].elevation).abs() }
  sum
}

fn Profile.from_survey(survey: Survey, rules: FilterRules) -> Profile {
  claim survey.readings.size > 0
    and result.length() == survey.readings[survey.readings.size - 1].distance
  claim every gradient in rules.gradients, uphill: Direction {
    misses_nothing(result.steep, survey.shape, rules.noise, gradient, uphill)
  }

  claim every steep in result.steep { ends_at_points(steep.stretch, survey.shape) }

  shape = survey.shape
  steep =
    surely_steep_ground(shape, rules.noise, [level] + rules.gradients) + broken_steps(shape, rules)

  // An unbroken step needs no footing of its own. Once its ends are kept, its lines are as steep.
  protected = (steep + unbroken_steps(shape, rules)).map(ground => ground.stretch)
  Profile.refining(without_noise(shape, rules.noise, protected), steep, survey, rules)
}

// Puts back the drops and the climbs that the `rough` lines hide. Protecting them beforehand would
// redraw the lines around them, and could lose another drop that those show.
fn Profile.refining(
  rough: [Point],
  take steep: List<Steep>,
  survey: Survey,
  rules: FilterRules,
) -> Profile {
  claim survey.readings.size > 0
    and result.length() == survey.readings[survey.readings.size - 1].distance
  claim identical(result.steep, old steep)

  Survey { readings, sure_ends, shape } = survey
  found = drops_in(readings, rules)
  points = without_pauses(readings, sure_ends, free_ends(found, rough, rules))
  drops = graded_drops(found, points, shape, rules)
  drop_ends = drops_by_end(drops)
  kept = corners(refined(points, rough, rules.noise, line => {
    ends = hidden_drop_ends(line, drop_ends, rules.noise)
    if ends.is_empty() { hidden_climb_ends(line, readings, rules) } else { ends }
  }))

  // A climb can still be hidden, if a pause lowers it or if showing it would make a step of errors.
  hides_climb = List.filled_by(
    kept.size - 1,
    i => not hidden_climbs(kept[i], kept[i + 1], readings, rules).is_empty(),
  )
  Profile { corners: kept, steep, drops, hides_climb }
}

// A receiver that stands still gives several readings for one distance, and they become one point.
// That's their mean, unless a hill, steep ground or a drop ends at one of them, which a mean would
// lower.
fn without_pauses(points: [Point], sure_ends: Set<Point>, drop_ends: Set<Point>) -> List<Point> {
  claim if points.size > 0 {
    result.size > 0 and result[result.size - 1].distance == points[points.size - 1].distance
  }

  points.chunks_by(point => point.distance).map(readings => {
    (first, last) = (readings[0], readings[readings.size - 1])
    if first == last { return first }

    // A drop has its footing whichever reading is kept, so it gives way to the others.
    ends = if sure_ends.has(first) or sure_ends.has(last) { sure_ends } else { drop_ends }
    if ends.has(first) != ends.has(last) {
      if ends.has(first) { first } else { last }
    } else {
      Point { ..first, elevation: (first.elevation + last.elevation).div(2, :half_even) }
    }
  })
}

pub fn Profile.length(self) -> Distance { @corners[@corners.size - 1].distance }
