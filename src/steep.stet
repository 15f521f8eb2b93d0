// Finds ground that's surely steep, even if the readings at both of its ends are off.
import ./points { Point }
import ./stretch { Direction, Stretch }
import ./units { Height, Percent }

// With the noise taken off its height, this stretch is still steeper than `gradient`.
pub data Steep { stretch: Stretch, gradient: Percent, uphill: Direction }

pub fn steep_ground(points: [Point], noise: Height, gradients: [Percent]) -> List<Steep> {
  var found = List<Steep>()
  for gradient in gradients {
    for uphill in Direction.all {
      // Tilted by the gradient, the profile rises only where it's steeper than that.
      scale = 100 * Percent(1).units
      sign = if uphill is :forward { 1 } else { -1 }
      tilted = points.map(
        point => i128(sign * point.elevation.units * scale)
          - i128(gradient.units) * point.distance.units
      )
      for (first, last) in rises(tilted, noise.units * scale) {
        stretch = Stretch { from: points[first].distance, to: points[last].distance }
        found.push(Steep { stretch, gradient, uphill })
      }
    }
  }

  found
}

// Where each rise of more than `margin` begins and ends. A dip of up to `margin` doesn't end one. A
// tie goes to the shorter rise at both ends, so the answer doesn't depend on the route's direction.
fn rises(heights: [i128], margin: Int) -> List<(Int, Int)> {
  var found = List<(Int, Int)>(), bottom = 0, top: Int? = none
  for i, height in heights {
    if top is some(highest) {
      if height > heights[highest] {
        top = i
      } else if heights[highest] - height > margin {
        found.push((bottom, highest))
        bottom = i
        top = none
      }
    } else if height <= heights[bottom] {
      bottom = i
    } else if height - heights[bottom] > margin {
      top = i
    }
  }

  if top is some(highest) { found.push((bottom, highest)) }
  found
}

expect rises([0, 0, 5, 2, 9, 9, 5, 9], 3) == [(1, 4), (6, 7)]
expect rises([0, 3, 0, 3], 3) == []
