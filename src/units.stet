// Lengths are exact to the millimeter, so that they add up without rounding.

pub type Meters = Decimal(3)
pub type Percent = Decimal(3)
pub type Ratio = Decimal(3)
pub type Degrees = Decimal(5)  // That's about a meter on the ground.

// The longest route is longer than the equator, and the elevations cover all dry land. That leaves
// out -9999 and -32768, which maps use for a missing reading.
pub type Distance = Meters where 0 <= it <= 50_000_000
pub type Elevation = Meters where -1_000 <= it <= 10_000
pub type Height = Meters where 0 <= it <= 11_000

// Writes a length exactly, as in "12.5 m".
pub fn meters_text(length: Meters) -> Text { "{length.text().without_trailing_zeros()} m" }

expect meters_text(1200) == "1200 m"
expect meters_text(12.5) == "12.5 m"
