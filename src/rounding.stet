// Rounds the distances that the text report prints. A result isn't a Distance, since the longest
// route can round up past that type's limit.
import ./units { Distance, Meters }

// Distances are printed as multiples of this.
pub type Precision = Meters where 0.001 <= it <= 1000

// Every distance is a whole number of millimeters, so this changes none.
pub const exact: Precision = 0.001

// A half goes up.
pub fn nearest(distance: Distance, precision: Precision) -> Meters {
  precision * (distance.units * 2 + precision.units).floor_div(precision.units * 2)
}
