// Compares the ground with a gradient, exactly. `uphill` is the direction in which it has to rise.
import ./points { Point }
import ./stretch { Direction }
import ./units { Height, Meters, Percent }

// The ground between two points is taller than the noise, and goes uphill by at least `gradient`.
pub fn is_steep(
  first: Point,
  last: Point,
  noise: Height,
  gradient: Percent,
  uphill: Direction,
) -> Bool {
  height = uphill.gain(last.elevation - first.elevation)
  height > noise and surplus(height, last.distance - first.distance, gradient) >= 0
}

// The ground between two points goes uphill by at least `gradient`, however low it is.
pub fn reaches(first: Point, last: Point, gradient: Percent, uphill: Direction) -> Bool {
  is_steep(first, last, 0, gradient, uphill)
}

// Even with the noise taken off its height, the ground between two points is steeper than
// `gradient`.
pub fn is_steep_without_noise(first: Point, last: Point, noise: Height, gradient: Percent) -> Bool {
  height = (last.elevation - first.elevation).abs() - noise
  surplus(height, last.distance - first.distance, gradient) > 0
}

// How many of `gradients` the ground between two points reaches, if it's taller than the noise.
pub fn steepness(first: Point, last: Point, noise: Height, gradients: [Percent]) -> Int {
  uphill = uphill_between(first, last)
  gradients.count(gradient => is_steep(first, last, noise, gradient, uphill))
}

// The direction in which the ground between two points rises. Level ground rises in neither, so
// either answer will do for it.
pub fn uphill_between(first: Point, last: Point) -> Direction {
  if last.elevation > first.elevation { :forward } else { :backward }
}

// How much more `height` is than `gradient` gains in `run`. It's in millimeters times `scale`,
// which leaves nothing to round.
pub fn surplus(height: Meters, run: Meters, gradient: Percent) -> i128 {
  i128(height.units * scale) - i128(gradient.units) * run.units
}

pub const scale = 100 * Percent(1).units
