// Finds what a line of the filtered profile would hide, though it's near enough to all of its
// points. Splitting only those lines leaves the rest of the profile as it is.
import ./drops { Drop }
import ./filter { FilterRules }
import ./incline { is_steep, reaches, uphill_between }
import ./points { Point, fit_one_slope, stretch_between, within }
import ./steep { Steep, rises_reaching }
import ./stretch { Direction, Stretch }
import ./units { Height, Meters, Percent }

// The readings at the drops' ends that may stand for their pauses. Making a drop taller makes the
// line beside it lower, and that mustn't take one of the `rough` lines below one of `gradients`.
pub fn free_ends(drops: [Drop], rough: [Point], rules: FilterRules) -> Set<Point> {
  FilterRules { noise, gradients, .. } = rules
  var ends = Set<Point>()
  for drop in drops {
    (from, to) = within(rough, drop.stretch())
    lowers_line_before = from > 0
      and rough[from].distance == drop.first.distance
      and steepness(rough[from - 1], drop.first, noise, gradients)
        < steepness(rough[from - 1], rough[from], noise, gradients)
    lowers_line_after = to < rough.size
      and rough[to - 1].distance == drop.last.distance
      and steepness(drop.last, rough[to], noise, gradients)
        < steepness(rough[to - 1], rough[to], noise, gradients)

    if not lowers_line_before { ends.add(drop.first) }
    if not lowers_line_after { ends.add(drop.last) }
  }

  ends
}

// How many of `gradients` the ground between two points reaches, if it's taller than the noise.
fn steepness(first: Point, last: Point, noise: Height, gradients: [Percent]) -> Int {
  uphill = uphill_between(first, last)
  gradients.count(gradient => is_steep(first, last, noise, gradient, uphill))
}

// Lists each drop under the distances of its two ends.
pub fn drops_by_end(drops: [Steep]) -> Map<Meters, List<Steep>> {
  var ends = Map<Meters, List<Steep>>()
  for drop in drops {
    for end in [drop.stretch.from, drop.stretch.to] { ends.get_or_insert(end, []).push(drop) }
  }

  ends
}

// The positions of the inner points at which a drop ends, unless the line has its footing already.
pub fn hidden_drop_ends(line: [Point], ends: Map<Meters, List<Steep>>, noise: Height) -> List<Int> {
  (first, last) = (line[0], line[line.size - 1])
  var hidden = List<Int>()
  for i in 1..line.size - 1 {
    drops = ends.get(line[i].distance) else continue
    if drops.any(drop => not is_steep(first, last, noise, drop.gradient, drop.uphill)) {
      hidden.push(i)
    }
  }

  hidden
}

// The positions of the inner points at which a climb ends that the line hides.
pub fn hidden_climb_ends(line: [Point], readings: [Point], rules: FilterRules) -> List<Int> {
  FilterRules { noise, gradients, .. } = rules
  (first, last) = (line[0], line[line.size - 1])
  climbs = hidden_climbs(first, last, readings, rules)
  if climbs.is_empty() { return [] }

  var ends: List<Int> = [0, line.size - 1]
  for climb in climbs {
    (from, to) = within(line, climb)
    ends.extend([from, to - 1])
  }

  ends.sort()
  ends.dedup()

  // Errors on a steady slope must never make a step, even for the sake of a climb. Low pieces
  // count too, since those that are in line are joined.
  var steepest = 0
  for i in 1..ends.size {
    steepest = max(steepest, steepness(line[ends[i - 1]], line[ends[i]], 0, gradients))
  }

  makes_step = steepest > steepness(first, last, noise, gradients)
  if makes_step and fit_one_slope(readings_under(first, last, readings), noise) { return [] }
  copy ends[1..ends.size - 1]
}

// If the line between two points is gentler than `climbing`, this is the ground under it that still
// reaches that gradient with the noise taken off.
pub fn hidden_climbs(
  first: Point,
  last: Point,
  readings: [Point],
  rules: FilterRules,
) -> List<Stretch> {
  if reaches(first, last, rules.climbing, uphill_between(first, last)) { return [] }

  own = readings_under(first, last, readings)
  Direction.all.flat_map(uphill => rises_reaching(rules.climbing, uphill, own, rules.noise))
}

fn readings_under(first: Point, last: Point, readings: [Point]) -> [Point] {
  (from, to) = within(readings, stretch_between(first, last))
  readings[from..to]
}
