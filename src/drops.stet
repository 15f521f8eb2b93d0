// Finds the drops and rises that have straight ground on each side. That shows where one begins and
// ends, so it's judged against that ground alone, whatever lies farther on. steep.stet says how
// this search divides the work with the others.
//
// It has two halves, since a drop has a say in how the pauses at its ends are merged. `drops_in`
// finds the drops among the readings, and `graded_drops` grades them on the merged points.
import ./filter { FilterRules }
import ./incline { is_steep }
import ./points { Point, Shape, fit_one_slope, stretch_between, within }
import ./steep { Steep, level, steep_rises }
import ./steps { stands_out, steep_starts }
import ./stretch { Direction, Stretch }
import ./units { Distance, Elevation, Height, Meters, Percent }

// A drop or a rise, with any ledges in it. At a pause, its end is the reading that makes it taller.
pub data Drop { first: Point, last: Point, uphill: Direction }

pub fn Drop.stretch(self) -> Stretch { stretch_between(@first, @last) }

// The first and last readings at one distance. They differ only at a pause.
data Stop { distance: Distance, arrival: Elevation, departure: Elevation }

fn Stop.low(self) -> Point {
  Point { distance: @distance, elevation: min(@arrival, @departure) }
}

fn Stop.high(self) -> Point {
  Point { distance: @distance, elevation: max(@arrival, @departure) }
}

// The ground has to be straight for this many times a drop's length, or as far as the route's end.
const straight_lengths = 2

// The drops that reach one of the gradients. Two readings may share a distance.
pub fn drops_in(readings: [Point], rules: FilterRules) -> List<Drop> {
  gentlest = rules.gradients.min() else return []
  stops = readings.chunks_by(point => point.distance).map(pause => Stop {
    distance: pause[0].distance,
    arrival: pause[0].elevation,
    departure: pause[pause.size - 1].elevation,
  })

  // Real ground is never quite straight. But evening it out blurs its bends, so both are searched.
  var drops = drops_among(stops, rules.noise, gentlest)
  fewer = evened(stops, rules.noise.div(10, :floor))
  if fewer.size < stops.size { drops.append(drops_among(fewer, rules.noise, gentlest)) }
  drops
}

// Gives each drop the footing of the gradients that it reaches. Its ends are among `points`, and
// `shape` is what was searched for surely steep ground.
pub fn graded_drops(
  drops: [Drop],
  points: [Point],
  shape: Shape,
  rules: FilterRules,
) -> List<Steep> {
  (noise, steepest_first) = (rules.noise, rules.gradients.sorted().reversed())
  var found = List<Steep>()
  for drop in drops {
    whole = drop.stretch()
    (start, end) = within(points, whole)
    (from, to) = within(shape, whole)
    for gradient in steepest_first {
      if not is_steep(drop.first, drop.last, noise, gradient, drop.uphill) { continue }

      // Surely steep ground has its footing already, and the benches around it may be long.
      if not steep_rises(gradient, drop.uphill, shape[from..to], noise).is_empty() { break }

      stretch = steep_part(points, start, end, noise, gradient, drop.uphill) else whole
      found.push(Steep { stretch, gradient, uphill: drop.uphill })
      if stretch == whole { break }  // A gentler gradient could add nothing.
    }
  }

  found
}

// The drop in `points[start..end]` without the gentler ground at its ends, if it's still a drop or
// a step then.
fn steep_part(
  points: [Point],
  start: Int,
  end: Int,
  noise: Height,
  gradient: Percent,
  uphill: Direction,
) -> Stretch? {
  steep = steep_starts(points[start..end], gradient, uphill)
  (first, last) = (start + (try steep.first()), start + (try steep.last()) + 1)
  (from, to) = (points[first], points[last])
  still_counts = is_steep(from, to, noise, gradient, uphill)
    and (is_clear_of_noise(from, to, noise) or stands_out(points, first, last, noise))
  if still_counts { stretch_between(from, to) } else { none }
}

// The stops are corners, so each side of a drop runs from one stop to the next. Few sides are long
// enough to reach any one stop, since each has to be three times as far from it as the last.
fn drops_among(stops: [Stop], noise: Height, gradient: Percent) -> List<Drop> {
  var found = List<Drop>()
  for first in 0..stops.size {
    for last in first + 1..stops.size {
      needed = (stops[last].distance - stops[first].distance) * straight_lengths
      if first > 1 and stops[first].distance - stops[first - 1].distance < needed { break }
      if last < stops.size - 2 and stops[last + 1].distance - stops[last].distance < needed {
        continue
      }

      if drop_between(stops, first, last, noise, gradient) is some(drop) { found.push(drop) }
    }
  }

  found
}

fn drop_between(stops: [Stop], first: Int, last: Int, noise: Height, gradient: Percent) -> Drop? {
  (start, end) = (stops[first], stops[last])
  drop = if end.high().elevation - start.low().elevation
      > start.high().elevation - end.low().elevation {
    Drop { first: start.low(), last: end.high(), uphill: :forward }
  } else {
    Drop { first: start.high(), last: end.low(), uphill: :backward }
  }

  (behind, ahead) = (max(first - 1, 0), min(last + 1, stops.size - 1))
  is_drop = is_steep(drop.first, drop.last, noise, gradient, drop.uphill)
    and is_clear_of_noise(drop.first, drop.last, noise)
    and (behind == first or drop.has_height_to_spare(stops[behind], start, noise))
    and (ahead == last or drop.has_height_to_spare(end, stops[ahead], noise))
    // A hill that goes the other way is no ledge.
    and steep_rises(level, drop.uphill.opposite(), readings_at(stops[first..=last]), noise)
      .is_empty()
    and not fit_one_slope(readings_at(stops[behind..=ahead]), noise)
  if is_drop { drop } else { none }
}

// The ground between two points is over a fifth taller than the noise.
fn is_clear_of_noise(first: Point, last: Point, noise: Height) -> Bool {
  spare_fifths(first, last, noise) > 0
}

// By how much it's taller than that, in fifths of a millimeter.
fn spare_fifths(first: Point, last: Point, noise: Height) -> Int {
  5 * (last.elevation - first.elevation).abs().units - 6 * noise.units
}

// The drop's spare height is more than the slope between two stops would gain in its length.
fn Drop.has_height_to_spare(self, from: Stop, to: Stop, noise: Height) -> Bool {
  gain = @uphill.gain(to.arrival - from.departure).units
  spare_fifths(@first, @last, noise) * (to.distance - from.distance).units
    > 5 * gain * (@last.distance - @first.distance).units
}

fn readings_at(stops: [Stop]) -> List<Point> {
  var readings = List<Point>()
  for stop in stops {
    readings.push(Point { distance: stop.distance, elevation: stop.arrival })
    readings.push(Point { distance: stop.distance, elevation: stop.departure })
  }

  readings
}

// Leaves out the stops on ground that's straight to within `tolerance`. The bends are looked for
// from both ends, so that the answer doesn't depend on the route's direction.
fn evened(stops: [Stop], tolerance: Height) -> List<Stop> {
  forward = bends(stops, tolerance)
  backward = bends(
    stops.reversed().map(stop => Stop { ..stop, arrival: stop.departure, departure: stop.arrival }),
    tolerance,
  )

  var kept = List<Stop>()
  for i, stop in stops {
    if forward[i] or backward[stops.size - 1 - i] { kept.push(stop) }
  }

  kept
}

// Whether a line ends at each stop, if each goes on for as long as it's within `tolerance` of the
// readings that it passes. Unlike the filter's way of drawing lines, this is never quadratic.
fn bends(stops: [Stop], tolerance: Height) -> List<Bool> {
  var is_bend = List.filled(stops.size, false), start = stops[0]
  var least = -F64.infinity(), most = F64.infinity()  // The slopes that the line may still have.
  for i in 1..stops.size {
    stop = stops[i]
    if not (least <= start.slope_to(stop.distance, stop.arrival) <= most) {
      is_bend[i - 1] = true
      start = stops[i - 1]
      least = -F64.infinity()
      most = F64.infinity()
    }

    least = max(least, start.slope_to(stop.distance, stop.high().elevation - tolerance))
    most = min(most, start.slope_to(stop.distance, stop.low().elevation + tolerance))
  }

  is_bend[stops.size - 1] = true
  is_bend
}

fn Stop.slope_to(self, distance: Distance, elevation: Meters) -> F64 {
  F64((elevation - @departure).units) / F64((distance - @distance).abs().units)
}
