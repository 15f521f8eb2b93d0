// Amounts that build up as someone walks, such as effort and height gained.
import ./stretch { Stretch }
import ./units { Meters }

// An amount that's spread evenly along a stretch.
pub data Load { stretch: Stretch, amount: Amount } where stretch.from < stretch.to
pub type Amount = Meters where it >= 0

// The part of `amount` that falls on `part` of `whole`. It's rounded up, so that cutting a route
// into pieces never makes it easier.
pub fn share(amount: Amount, whole: Stretch, part: Stretch) -> Amount {
  require whole.from < whole.to
  claim result.units == exact_share(amount.units, whole, part)

  shared = max(0, min(whole.to, part.to) - max(whole.from, part.from))
  Meters.units(amount.units.mul_div(shared.units, whole.length().units, :ceiling) else never)
}

pub fn total(loads: [Load], walked: Stretch) -> Amount {
  claim result.units == exact_total(loads, walked)

  var sum: Amount = 0
  for load in loads { sum += share(load.amount, load.stretch, walked) }

  sum
}

pub spec fn exact_total(loads: [Load], walked: Stretch) -> Int {
  loads.sum(load => exact_share(load.amount.units, load.stretch, walked))
}

pub spec fn exact_share(amount: Int, whole: Stretch, part: Stretch) -> Int {
  shared = max(0, min(whole.to, part.to).units - max(whole.from, part.from).units)
  if whole.from < whole.to { (amount * shared).ceil_div((whole.to - whole.from).units) } else { 0 }
}

test "a walk takes its share of each load" {
  loads = [
    Load { stretch: Stretch { from: 0, to: 30 }, amount: 10 },
    Load { stretch: Stretch { from: 30, to: 40 }, amount: 100 },
  ]

  expect total(loads, Stretch { from: 0, to: 40 }) == 110
  expect total(loads, Stretch { from: 0, to: 10 }) == 3.334
  expect total(loads, Stretch { from: 15, to: 31 }) == 15
  expect total(loads, Stretch { from: 30, to: 30 }) == 0
}
