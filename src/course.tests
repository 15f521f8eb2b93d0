import ./ground { Hazard }
import ./samples { example_rubric, trail_of }

// The grade going forward, and then going backward.
fn both_ways(trail: Trail, hazard: Hazard) -> (Int, Int) {
  course = Course(trail, example_rubric())
  (course.forward.hardest(hazard, course.whole()), course.backward.hardest(hazard, course.whole()))
}

test "a millimeter of ledge decides the exposure of a hundred kilometers" {
  trail = trail_of([(0, 0), (100_000, 0)], [(50_000, "path"), (0.001, "ledge"), (49_999.999, "")])
  expect both_ways(trail, :exposure) == (4, 4)
  expect both_ways(trail, :footing) == (2, 2)
}

test "a steep slope is harder on the way down" {
  trail = trail_of([(0, 0), (100, 50)], [(100, "")])
  expect both_ways(trail, :footing) == (3, 4)
  expect both_ways(trail, :exposure) == (1, 1)
}

test "a tag's descending grades apply only on an awkward descent" {
  steep = trail_of([(0, 0), (100, 20)], [(100, "scramble")])
  expect both_ways(steep, :footing) == (3, 4)
  expect both_ways(steep, :exposure) == (2, 3)
  expect both_ways(trail_of([(0, 0), (100, 19)], [(100, "scramble")]), :footing) == (3, 3)

  beside = trail_of([(0, 0), (100, 20), (200, 20)], [(100, ""), (100, "scramble")])
  expect both_ways(beside, :footing) == (3, 3)
}

test "the hardest of several tags counts" {
  trail = trail_of([(0, 0), (100, 0)], [(100, "ledge scree steep-side")])
  expect both_ways(trail, :footing) == (3, 3)
  expect both_ways(trail, :exposure) == (4, 4)
}
