const places: List<Place> = [
  Place { name: "Hut", passes: [100, 700] },
  Place { name: "Ford", passes: [400] },
  Place { name: "Hut", passes: [400] },
]

fn out_to(to: Distance) -> Landmark? { last_landmark(places, Stretch { from: 0, to }, :forward) }

fn back_to(from: Distance) -> Landmark? {
  last_landmark(places, Stretch { from, to: 1000 }, :backward)
}

test "the landmark is the last pass that's reached, and never the nearer one ahead" {
  expect out_to(99.999) is none
  expect out_to(100) == Landmark { name: "Hut", past: 0 }
  expect out_to(399.999) == Landmark { name: "Hut", past: 299.999 }
  expect out_to(1000) == Landmark { name: "Hut", past: 300 }
  expect back_to(700.001) is none
  expect back_to(400.001) == Landmark { name: "Hut", past: 299.999 }
}

test "in a tie, the landmark is the first waypoint, from either end" {
  expect out_to(450) == Landmark { name: "Ford", past: 50 }
  expect back_to(400) == Landmark { name: "Ford", past: 0 }
}
