test "a distance goes to the nearest multiple, and a half goes up" {
  expect nearest(3124.999, 10) == 3120
  expect nearest(3125, 10) == 3130
  expect nearest(3.5, 7) == 7
  expect nearest(499.999, 1000) == 0
}

test "the longest route can be rounded up" { expect nearest(50_000_000, 3) == 50_000_001 }

test "an exact distance is left as it is" (distance: Distance) {
  expect nearest(distance, exact) == distance
}

test "a stretch is rounded outward only if its ends would meet" {
  expect rounded_ends(Stretch { from: 2306, to: 2324 }, 10) == (2310, 2320)
  expect rounded_ends(Stretch { from: 2304.999, to: 2305 }, 10) == (2300, 2310)
  expect rounded_ends(Stretch { from: 2300, to: 2300.001 }, 10) == (2300, 2310)
  expect rounded_ends(Stretch { from: 2306, to: 2310 }, 10) == (2300, 2310)
  expect rounded_ends(Stretch { from: 2296, to: 2304 }, 10) == (2290, 2310)
}
