// Finds what a line of the filtered profile would hide, though it's near enough to all of its
// points. Splitting only those lines leaves the rest of the profile as it is.
import ./filter { FilterRules, without_noise }
import ./incline { is_steep, reaches, steepness, uphill_between }
import ./points { Point, fit_one_slope, stretch_between, within }
import ./steep { Steep, rises_reaching }
import ./stretch { Direction, Stretch }
import ./units { Height, Meters }

// Draws the lines of `rough` through `points`, and splits those that hide a drop or a climb.
pub fn with_hidden_ground(
  rough: [Point],
  points: [Point],
  drops: [Steep],
  readings: [Point],
  rules: FilterRules,
) -> List<Point> {
  claim result.size > 0 and result[result.size - 1] == points[points.size - 1]

  drop_ends = drops_by_end(drops)
  without_noise(points, rough, rules.noise, line => {
    ends = hidden_drop_ends(line, drop_ends, rules.noise)
    if ends.is_empty() { hidden_climb_ends(line, readings, rules) } else { ends }
  })
}

// Whether each line from one corner to the next still hides a climb. One can, if a pause lowers it
// or if showing it would make a step of errors.
pub fn lines_hiding_climbs(corners: [Point], readings: [Point], rules: FilterRules) -> List<Bool> {
  List.filled_by(
    corners.size - 1,
    i => not hidden_climbs(corners[i], corners[i + 1], readings, rules).is_empty(),
  )
}

// Lists each drop under the distances of its two ends.
fn drops_by_end(drops: [Steep]) -> Map<Meters, List<Steep>> {
  var ends = Map<Meters, List<Steep>>()
  for drop in drops {
    for end in [drop.stretch.from, drop.stretch.to] { ends.get_or_insert(end, []).push(drop) }
  }

  ends
}

// The positions of the inner points at which a drop ends, unless the line has its footing already.
fn hidden_drop_ends(line: [Point], ends: Map<Meters, List<Steep>>, noise: Height) -> List<Int> {
  (first, last) = (line[0], line[line.size - 1])
  var hidden = List<Int>()
  for i in 1..line.size - 1 {
    drops = ends.get(line[i].distance) else continue
    if drops.any(drop => not is_steep(first, last, noise, drop.gradient, drop.uphill)) {
      hidden.push(i)
    }
  }

  hidden
}

// The positions of the inner points at which a climb ends that the line hides.
fn hidden_climb_ends(line: [Point], readings: [Point], rules: FilterRules) -> List<Int> {
  FilterRules { noise, gradients, .. } = rules
  (first, last) = (line[0], line[line.size - 1])
  climbs = hidden_climbs(first, last, readings, rules)
  if climbs.is_empty() { return [] }

  var ends: List<Int> = [0, line.size - 1]
  for climb in climbs {
    (from, to) = within(line, climb)
    ends.extend([from, to - 1])
  }

  ends.sort()
  ends.dedup()

  // Errors on a steady slope must never make a step, even for the sake of a climb. Low pieces
  // count too, since those that are in line are joined.
  var steepest = 0
  for i in 1..ends.size {
    steepest = max(steepest, steepness(line[ends[i - 1]], line[ends[i]], 0, gradients))
  }

  makes_step = steepest > steepness(first, last, noise, gradients)
  if makes_step and fit_one_slope(readings_under(first, last, readings), noise) { return [] }
  copy ends[1..ends.size - 1]
}

// If the line between two points is gentler than a climb, this is the ground under it that still
// reaches that gradient with the noise taken off.
fn hidden_climbs(
  first: Point,
  last: Point,
  readings: [Point],
  rules: FilterRules,
) -> List<Stretch> {
  if reaches(first, last, rules.climbing, uphill_between(first, last)) { return [] }

  own = readings_under(first, last, readings)
  Direction.all.flat_map(uphill => rises_reaching(rules.climbing, uphill, own, rules.noise))
}

fn readings_under(first: Point, last: Point, readings: [Point]) -> [Point] {
  (from, to) = within(readings, stretch_between(first, last))
  readings[from..to]
}
