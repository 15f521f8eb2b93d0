// Great circles on a round Earth. Working with vectors makes the poles and the date line no
// different from anywhere else.

const earth_radius = 6_371_000.0

// In degrees.
pub data Coordinates { lat: Latitude, lon: Longitude }
pub type Latitude = F64 where -90.0 <= it <= 90.0
pub type Longitude = F64 where -180.0 <= it <= 180.0

// A spot on the Earth, or a direction, as a vector of length 1 from the Earth's center.
pub type Vector { x: F64, y: F64, z: F64 }

pub fn Coordinates.vector(self) -> Vector {
  (lat, lon) = (@lat.to_radians(), @lon.to_radians())
  Vector { x: lat.cos() * lon.cos(), y: lat.cos() * lon.sin(), z: lat.sin() }
}

fn Vector.minus(self, other: Vector) -> Vector {
  Vector { x: @x - other.x, y: @y - other.y, z: @z - other.z }
}

fn Vector.dot(self, other: Vector) -> F64 { @x * other.x + @y * other.y + @z * other.z }

fn Vector.cross(self, other: Vector) -> Vector {
  Vector {
    x: @y * other.z - @z * other.y,
    y: @z * other.x - @x * other.z,
    z: @x * other.y - @y * other.x,
  }
}

fn Vector.norm(self) -> F64 { @dot(self).sqrt() }

fn Vector.unit(self) -> Vector? {
  norm = @norm()
  if norm > 0.0 { Vector { x: @x / norm, y: @y / norm, z: @z / norm } } else { none }
}

// The straight line between two spots, in meters. Up to 100 m, it's within two nanometers of the
// way over the ground.
fn gap_between(a: Vector, b: Vector) -> F64 { earth_radius * a.minus(b).norm() }

// The length of the shortest way over the ground.
pub fn meters_between(from: Vector, to: Vector) -> F64 {
  earth_radius * axis_of(from, to).norm().atan2(from.dot(to))
}

// Subtracting first keeps the digits of a short arc.
fn axis_of(from: Vector, to: Vector) -> Vector { from.cross(to.minus(from)) }

// The shortest way from one spot to another. Its length is in meters.
pub type Arc {
  pub readonly length: F64,
  from: Vector,
  to: Vector,
  departure: Vector,  // The direction of travel at `from`.
  arrival: Vector,    // The same at `to`.
  left: Vector,
}

pub fn Arc.new(from: Vector, to: Vector) -> Arc {
  // Between opposite spots, any way is as short as another, so the arc heads east.
  departure = axis_of(from, to).cross(from).unit()
    else Vector { x: -from.y, y: from.x, z: 0.0 }.unit()
    else panic("no float is exactly a right angle, so no spot is exactly on the axis")
  left = from.cross(departure)
  Arc { length: meters_between(from, to), from, to, departure, arrival: left.cross(to), left }
}

pub fn Arc.reversed(self) -> Arc { Arc(@to, @from) }

pub type Part = start | middle | end

// Which part of the arc is nearest a spot, and how many meters from it that is, if it's close by.
pub fn Arc.nearest(self, spot: Vector) -> (Part, F64) {
  if spot.dot(@departure) > 0.0 and spot.dot(@arrival) < 0.0 {
    return (:middle, earth_radius * spot.dot(@left).abs())
  }

  (first, last) = (gap_between(@from, spot), gap_between(@to, spot))
  if first <= last { (:start, first) } else { (:end, last) }
}

// How many meters along the arc it's nearest a spot.
pub fn Arc.meters_to_nearest(self, spot: Vector) -> F64 {
  match @nearest(spot).0 {
    :start => 0.0
    :middle => min(earth_radius * spot.dot(@departure).atan2(spot.dot(@from)), @length)
    :end => @length
  }
}

pub fn Arc.ends_within(self, meters: F64, spot: Vector) -> Bool { gap_between(@to, spot) <= meters }

// The spot that's so many meters along the arc.
pub fn Arc.coordinates_at(self, meters: F64) -> Coordinates {
  (cos, sin) = ((meters / earth_radius).cos(), (meters / earth_radius).sin())
  x = @from.x * cos + @departure.x * sin
  y = @from.y * cos + @departure.y * sin
  z = @from.z * cos + @departure.z * sin
  Coordinates { lat: z.atan2(x.hypot(y)).to_degrees(), lon: y.atan2(x).to_degrees() }
}
