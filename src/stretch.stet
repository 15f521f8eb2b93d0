// Places on a route. They're always measured from its start, whichever way it's being walked.
import ./units { Distance, Meters }

pub type Direction = forward | backward

pub fn Direction.opposite(self) -> Direction {
  if self is :forward { :backward } else { :forward }
}

// What someone who goes this way gains, on ground that gains `rise` going forward.
pub fn Direction.gain(self, rise: Meters) -> Meters {
  if self is :forward { rise } else { -rise }
}

pub data Stretch { from: Distance, to: Distance } where from <= to

pub fn Stretch.length(self) -> Distance { @to - @from }

// Stretches that only touch share no ground.
pub fn Stretch.overlaps(self, other: Stretch) -> Bool {
  claim result == (@from < other.to and other.from < @to and @from < @to and other.from < other.to)

  max(@from, other.from) < min(@to, other.to)
}

// A spot is the millimeter of ground that begins at a distance.
pub spec fn Stretch.covers(self, spot: Meters) -> Bool { @from <= spot < @to }

// The stretches run end to end, with no gap, and none is empty.
pub spec fn is_tiled(stretches: [Stretch], from: Meters, to: Meters) -> Bool {
  if stretches.size == 0 { return from == to }
  stretches[0].from == from
    and stretches[stretches.size - 1].to == to
    and (every stretch in stretches { stretch.from < stretch.to })
    and every i in 1..stretches.size { stretches[i - 1].to == stretches[i].from }
}

pub proof fn tiles_are_in_order(stretches: [Stretch], from: Meters, to: Meters) {
  require is_tiled(stretches, from, to)
  claim every stretch in stretches { from <= stretch.from and stretch.to <= to }
  claim every i in 0..stretches.size, j in 0..i { stretches[j].to <= stretches[i].from }

  if stretches.size > 1 {
    tiles_are_in_order(stretches[..stretches.size - 1], from, stretches[stretches.size - 1].from)
  }
}

pub proof fn tiles_add_up(stretches: [Stretch], from: Meters, to: Meters) {
  require is_tiled(stretches, from, to)
  claim stretches.sum(stretch => stretch.to - stretch.from) == to - from

  if stretches.size > 1 {
    tiles_add_up(stretches[..stretches.size - 1], from, stretches[stretches.size - 1].from)
  }
}

pub proof fn some_tile_covers(stretches: [Stretch], from: Meters, to: Meters, spot: Meters) {
  require is_tiled(stretches, from, to), from <= spot < to
  claim any i in 0..stretches.size { stretches[i].covers(spot) }

  last = stretches[stretches.size - 1]
  if not last.covers(spot) {
    some_tile_covers(stretches[..stretches.size - 1], from, last.from, spot)
  }
}

expect Stretch { from: 0, to: 10 }.overlaps(Stretch { from: 9.999, to: 20 })
expect not Stretch { from: 0, to: 10 }.overlaps(Stretch { from: 10, to: 20 })
expect not Stretch { from: 0, to: 10 }.overlaps(Stretch { from: 5, to: 5 })
