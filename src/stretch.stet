// Places on a route. They're always measured from its start, whichever way it's being walked.
import ./units { Distance }

pub type Direction = forward | backward

pub fn Direction.opposite(self) -> Direction {
  if self is :forward { :backward } else { :forward }
}

pub data Stretch { from: Distance, to: Distance } where from <= to

pub fn Stretch.length(self) -> Distance { @to - @from }

// Stretches that only touch share no ground.
pub fn Stretch.overlaps(self, other: Stretch) -> Bool {
  claim result == (@from < other.to and other.from < @to and @from < @to and other.from < other.to)

  max(@from, other.from) < min(@to, other.to)
}

expect Stretch { from: 0, to: 10 }.overlaps(Stretch { from: 9.999, to: 20 })
expect not Stretch { from: 0, to: 10 }.overlaps(Stretch { from: 10, to: 20 })
expect not Stretch { from: 0, to: 10 }.overlaps(Stretch { from: 5, to: 5 })
