test "a distance goes to the nearest multiple, and a half goes up" {
  expect nearest(3124.999, 10) == 3120
  expect nearest(3125, 10) == 3130
  expect nearest(3.5, 7) == 7
  expect nearest(499.999, 1000) == 0
}

test "the longest route can be rounded up" { expect nearest(50_000_000, 3) == 50_000_001 }

test "an exact distance is left as it is" (distance: Distance) {
  expect nearest(distance, exact) == distance
}
