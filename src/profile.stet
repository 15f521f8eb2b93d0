// A route's elevation profile, with small errors filtered out.
import ./drops { drops_in, graded_drops }
import ./filter { FilterRules, anchors_of, without_noise, without_rounding }
import ./hidden { lines_hiding_climbs, with_hidden_ground }
import ./pauses { Survey, first_vertical }
import ./points { Point, Shape, corners, is_on_slope, same_corners }
import ./steep { Steep, ends_at_points, level, misses_nothing, surely_steep_ground }
import ./steps { broken_steps, unbroken_steps }
import ./stretch { Direction }
import ./units { Distance, Height, Meters, meters_text }

// The ground runs straight from each corner to the next.
pub type Profile {
  pub readonly corners: List<Point>,
  pub readonly steep: List<Steep>,       // All of this ground has the footing of its gradient.
  pub readonly drops: List<Steep>,       // So have these, which no claim covers.
  pub readonly hides_climb: List<Bool>,  // For each line from one corner to the next.
}
  where corners.size >= 2
    and corners[0].distance == 0
    and every i in 1..corners.size { corners[i - 1].distance < corners[i].distance }

pub type ProfileError =
  | no_length
  | not_from_zero
  | out_of_order(Distance)
  | vertical(Distance)
  | too_hilly

// This is far beyond any real route, and keeps its effort in range under any rubric.
const most_rise_and_fall: Meters = 1_000_000_000

ProfileError is Shown {
  fn text(self) -> Text {
    match self {
      :no_length => "a route needs points at two different distances"
      :not_from_zero => "the first point has to be at distance 0"
      :out_of_order(at) => "the point at {meters_text(at)} comes after a farther one"
      :vertical(at) => "the points at {meters_text(at)} differ in elevation by more than the noise"
      :too_hilly => "the points rise and fall by more than {meters_text(most_rise_and_fall)} in all"
    }
  }
}

// Filters measured points, in five stages.
pub fn Profile.new(points: [Point], rules: FilterRules) -> Profile fails ProfileError {
  claim if succeeds {
    points.size > 0 and result.length() == points[points.size - 1].distance
  }

  claim if succeeds {
    shape_of(points, rules) returns shape
      and (every gradient in rules.gradients, uphill: Direction {
        misses_nothing(result.steep, shape, rules.noise, gradient, uphill)
      })
      and every steep in result.steep { ends_at_points(steep.stretch, shape) }
  }

  // 1. Check the points, keep those at which the slope changes, and merge the pauses.
  survey = Survey(readings_of(points, rules.noise), rules)

  // 2. Find the steep ground.
  steep = surely_steep_ground(survey.shape, rules.noise, [level] + rules.gradients)
    + broken_steps(survey.shape, rules)
  prove every gradient in rules.gradients, uphill: Direction {
    misses_nothing(steep, survey.shape, rules.noise, gradient, uphill)
  }

  // 3. Draw rough lines through the noise, keeping the ends of that ground. An unbroken step needs
  // no footing of its own, since its lines are then as steep as it is.
  anchors = anchors_of(survey.shape, steep + unbroken_steps(survey.shape, rules))
  rough = without_noise(survey.shape, anchors, rules.noise, _ => [])

  // 4. Find the drops. Keeping their ends in stage 3 would redraw the lines around them, and could
  // lose another drop that those show.
  found = drops_in(survey.readings, rules)
  merged = survey.merged_for(found, rough, rules)
  drops = graded_drops(found, merged, survey.shape, rules)

  // 5. Put back the drops and the climbs that the rough lines hide.
  kept = corners(with_hidden_ground(rough, merged, drops, survey.readings, rules))
  hides_climb = lines_hiding_climbs(kept, survey.readings, rules)
  Profile { corners: kept, steep, drops, hides_climb }
}

pub fn Profile.length(self) -> Distance { @corners[@corners.size - 1].distance }

// The filter sees only corners, so more points along a slope can't sway it.
fn readings_of(points: [Point], noise: Height) -> List<Point> fails ProfileError {
  for i in 1..points.size {
    if points[i].distance < points[i - 1].distance { fail :out_of_order(points[i].distance) }
  }

  checked_readings(corners(points), noise)
}

// Refuses corners that make no route, and drops those that are only rounding.
fn checked_readings(measured: [Point], noise: Height) -> List<Point> fails ProfileError {
  claim if succeeds {
    measured.size > 0 and result.size > 0 and result[result.size - 1] == measured[measured.size - 1]
  }

  if measured.size < 2 { fail :no_length }
  if measured[0].distance != 0 { fail :not_from_zero }
  if measured[measured.size - 1].distance == 0 { fail :no_length }
  if rise_and_fall(measured) > most_rise_and_fall { fail :too_hilly }

  // Merging a pause moves the end of a slope, so that slope's rounded points have to go first.
  readings = without_rounding(measured)
  if first_vertical(readings, noise) is some(distance) { fail :vertical(distance) }
  readings
}

fn rise_and_fall(points: [Point]) -> Meters {
  var sum: Meters = 0
  for i in 1..points.size { sum += (points[i].elevation - points[i - 1].elevation).abs() }
  sum
}

// What stage 1 leaves of the points. The claims about steep ground start from these.
pub fn shape_of(points: [Point], rules: FilterRules) -> Shape fails ProfileError {
  Survey(readings_of(points, rules.noise), rules).shape
}

// Adding a point along an unchanged slope gives the very same profile.
pub proof fn added_point_keeps_profile(
  points: [Point],
  at: Int,
  added: Point,
  denser: [Point],
  rules: FilterRules,
) {
  require 0 < at < points.size, is_on_slope(points[at - 1], added, points[at])
  require denser == points[..at] + [added] + points[at..]
  claim if Profile.new(points, rules) returns profile { Profile.new(denser, rules) == profile }

  same_corners(points, at, added)
}
