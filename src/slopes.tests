import random
import ./samples { Steps, legs_through, points_along, points_at, subdivided }
import ./units { Elevation }

fn descents_on(pairs: [(Distance, Elevation)], direction: Direction) -> List<Slope> {
  awkward_descents(legs_through(points_at(pairs)), direction)
}

test "a descent is awkward only for someone who's going down it" {
  hill: List<(Distance, Elevation)> = [(0, 0), (100, 25), (120, 37), (1000, 37)]
  expect descents_on(hill, :forward) == []
  expect descents_on(hill, :backward)
    == [Slope { stretch: Stretch { from: 0, to: 120 }, height: 37, gradient: 30.833, grade: 4 }]
}

test "a descent is awkward from its threshold on" {
  expect descents_on([(0, 20), (100, 0)], :forward).map(slope => slope.grade) == [2]
  expect descents_on([(0, 20), (100.001, 0)], :forward) == []
}

test "a drop that's no taller than the noise isn't a descent" {
  expect descents_on([(0, 3), (1, 0)], :forward) == []
  expect descents_on([(0, 3.001), (1, 0)], :forward).map(slope => slope.grade) == [5]
}

test "low steep steps count when they're tall enough together" {
  stairs: List<(Distance, Elevation)> = [(0, 6), (1, 4), (2, 4), (3, 2), (4, 2), (5, 0), (100, 0)]
  expect descents_on(stairs, :forward)
    == [Slope { stretch: Stretch { from: 0, to: 5 }, height: 6, gradient: 120, grade: 5 }]
}

test "steep ground between two cliffs isn't blended into the flats beside it" {
  terraces: List<(Distance, Elevation)> = [(0, 19), (2, 15), (8, 15), (43, 4), (58, 4), (59, 0)]
  expect descents_on(terraces, :forward).map(slope => slope.stretch)
    == [Stretch { from: 0, to: 59 }]
}

test "in noisy miles, the one cliff is found and no other" (seed: u8) {
  var rng = random.new(seed)
  var points = subdivided(points_at([(0, 112), (5000, 112)]), 500)
    + subdivided(points_at([(5010, 100), (10_010, 100)]), 500)
  for edit point in points { point.elevation += Meters.units(rng.below(3001) - 1500) }

  legs = legs_through(points)
  [cliff] = awkward_descents(legs, :forward) else panic("expected one descent")
  expect cliff.grade == 5 and cliff.stretch.overlaps(Stretch { from: 5000, to: 5010 })
  expect awkward_descents(legs, :backward) == []
}

test "a drop that noise can't explain is graded, whatever is around it" (steps: Steps) {
  points = points_along(steps)
  descents = awkward_descents(legs_through(points), :forward)
  for i, top in points {
    for bottom in points[i + 1..] {
      stretch = Stretch { from: top.distance, to: bottom.distance }
      sure_drop = top.elevation - bottom.elevation - 3
      earned = 1 + [20, 35, 50, 70].count(percent => sure_drop * 100 > stretch.length() * percent)
      expect earned == 1
        or descents.any(slope => slope.stretch.overlaps(stretch) and slope.grade >= earned)
    }
  }
}
