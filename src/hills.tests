// Holds the filter to what NOTES.md says about bumps, by the ascent that a walker is told of.
import random
import ./points { Point }
import ./samples {
  Jitter, Steps, course_over, points_along, points_at, second_readings, subdivided, with_pauses,
}
import ./stretch { Direction }
import ./units { Height, Meters }

type Noise = Int where 0 <= it <= 6

fn ascent_over(points: [Point], noise: Height, direction: Direction = :forward) -> Meters {
  course = course_over(points, noise)
  course.one_way(course.whole(), direction).ascent
}

fn heights_met(points: [Point], direction: Direction) -> List<Meters> {
  heights: List<Meters> = points.map(point => point.elevation)
  if direction is :forward { heights } else { heights.reversed() }
}

// Adds up the rises from one height to the next, if they're taller than `least`.
fn gain(heights: [Meters], least: Meters = 0) -> Meters {
  var sum: Meters = 0
  for i in 1..heights.size {
    if heights[i] - heights[i - 1] > least { sum += heights[i] - heights[i - 1] }
  }

  sum
}

fn is_between(height: Meters, a: Meters, b: Meters) -> Bool { min(a, b) <= height <= max(a, b) }

// The plain way to find the hills. It rubs out a height that's on the way from one neighbor to the
// other, or two that make a low bump on the way, until there are none.
fn summits_and_valleys(heights: [Meters], noise: Meters) -> List<Meters> {
  for i in 1..heights.size - 1 {
    for last in i..min(i + 2, heights.size - 1) {
      if (heights[last] - heights[i]).abs() <= noise
          and heights[i..=last].all(it => is_between(it, heights[i - 1], heights[last + 1])) {
        return summits_and_valleys(heights[..i] + heights[last + 1..], noise)
      }
    }
  }

  copy heights
}

expect summits_and_valleys([0, 2, 5, 2, 9, 9, 5, 9], 3) == [0, 9, 5, 9]

fn expect_hills_to_count(points: [Point], noise: Height) {
  for direction in Direction.all {
    heights = heights_met(points, direction)
    of_hills = gain(summits_and_valleys(heights, noise), noise)
    expect of_hills <= ascent_over(points, noise, direction) <= gain(heights)
  }
}

test "a hillock that's taller than the noise counts, wherever the route begins and ends" {
  expect ascent_over(points_at([(0, 500), (100, 505.8), (200, 500)]), 3) == 5.8

  from_halfway_up = points_at([(0, 502.9), (50, 500), (150, 505.8), (250, 500), (300, 502.9)])
  expect ascent_over(from_halfway_up, 3) == 8.7  // The last rise adds 2.9 m.
}

// A hundred hillocks, on a route that begins and ends halfway up one.
fn hillocks(height: Height) -> List<Point> {
  var points = points_at([(0, height.div(2, :floor))])
  for i in 1..=201 {
    points.push(Point { distance: Meters(i * 100), elevation: if i % 2 == 0 { height } else { 0 } })
  }

  points + [Point { ..points[0], distance: 20_200 }]
}

test "rolling ground counts in full as soon as it's taller than the noise" {
  expect ascent_over(hillocks(3), 3) == 0
  expect ascent_over(hillocks(3.001), 3) == 301.6
}

test "the ascent has every hill that's taller than the noise, and no more than was measured" (
  steps: Steps,
  noise: Noise,
) {
  expect_hills_to_count(points_along(steps), Meters(noise))
}

test "a pause on a hill takes nothing off its height" (steps: Steps, jitters: List<Jitter>) {
  expect_hills_to_count(with_pauses(points_along(steps), second_readings(jitters)), 3)
}

test "every route of six points and five heights has its hills counted" {
  for run in [1, 100] {
    for code in 0..5.pow(6) {
      points = List.filled_by(6, i => Point {
        distance: Meters(i * run),
        elevation: Meters(code / 5.pow(i) % 5),
      })

      expect_hills_to_count(points, 2)
    }
  }
}

// Readings along each slope, which are off by up to half of `noise` either way.
fn measured(ground: [Point], noise: Height, seed: u8) -> List<Point> {
  var rng = random.new(seed), points = subdivided(ground, 200)
  half = noise.units / 2
  for edit point in points {
    point.elevation += Meters.units(rng.below(2 * half + 1) - half)
  }

  points
}

type Widening = Int where 1 <= it <= 100

test "errors in the readings change the ascent by at most the noise for each bend and end" (
  steps: Steps,
  noise: Noise,
  widening: Widening,
  seed: u8,
) {
  ground = points_along(steps)
    .map(point => Point { distance: point.distance * widening, elevation: point.elevation * 4 })

  points = measured(ground, Meters(noise), seed)
  for direction in Direction.all {
    error = ascent_over(points, Meters(noise), direction) - gain(heights_met(ground, direction))
    expect error.abs() <= Meters(noise * ground.size)
  }
}
