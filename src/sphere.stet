// Great circles on a round Earth. Working with vectors makes the poles and the date line no
// different from anywhere else.

const earth_radius = 6_371_000.0

// In degrees.
pub data Coordinates { lat: Latitude, lon: Longitude }
pub type Latitude = F64 where -90.0 <= it <= 90.0
pub type Longitude = F64 where -180.0 <= it <= 180.0

// A spot on the Earth, or a direction, as a vector of length 1 from the Earth's center.
pub type Vector { x: F64, y: F64, z: F64 }

pub fn Coordinates.vector(self) -> Vector {
  (lat, lon) = (@lat.to_radians(), @lon.to_radians())
  Vector { x: lat.cos() * lon.cos(), y: lat.cos() * lon.sin(), z: lat.sin() }
}

fn Vector.minus(self, other: Vector) -> Vector {
  Vector { x: @x - other.x, y: @y - other.y, z: @z - other.z }
}

fn Vector.dot(self, other: Vector) -> F64 { @x * other.x + @y * other.y + @z * other.z }

fn Vector.cross(self, other: Vector) -> Vector {
  Vector {
    x: @y * other.z - @z * other.y,
    y: @z * other.x - @x * other.z,
    z: @x * other.y - @y * other.x,
  }
}

fn Vector.norm(self) -> F64 { @dot(self).sqrt() }

// The shortest way from one spot to another. Its length is in meters.
pub type Arc { pub readonly length: F64 }

pub fn Arc.new(from: Vector, to: Vector) -> Arc {
  // Subtracting first keeps the digits of a short arc.
  axis = from.cross(to.minus(from))
  Arc { length: earth_radius * axis.norm().atan2(from.dot(to)) }
}
