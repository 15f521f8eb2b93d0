const foot = Point { distance: 0, elevation: 100 }
const top = Point { distance: 10, elevation: 105 }

test "ground is steep from the gradient on, uphill, if it's taller than the noise" {
  expect is_steep(foot, top, 4.999, 50, :forward)
  expect not is_steep(foot, top, 5, 50, :forward)
  expect not is_steep(foot, top, 3, 50.001, :forward)
  expect not is_steep(foot, top, 3, 50, :backward)
}

test "with the noise taken off, ground has to be beyond the gradient" {
  expect is_steep_without_noise(foot, top, 3, 19.999)
  expect not is_steep_without_noise(foot, top, 3, 20)
}
