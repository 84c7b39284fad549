// A position, a velocity or a force. The y axis points down the ramp, toward the door.
pub data Vector { x: F64 = 0.0, y: F64 = 0.0 }
pub Vector is vector

// The unit vector that leans this many degrees to the right of straight down the ramp.
pub fn Vector.leaning(degrees: F64) -> Vector {
  Vector { x: degrees.to_radians().sin(), y: degrees.to_radians().cos() }
}

// The inverse of `leaning`, from -180 to 180.
pub fn Vector.lean(self) -> F64 { @x.atan2(@y).to_degrees() }

pub fn Vector.dot(self, other: Vector) -> F64 { @x * other.x + @y * other.y }
pub fn Vector.length(self) -> F64 { @dot(self).sqrt() }
pub fn Vector.distance_to(self, other: Vector) -> F64 { (other - self).length() }

// A quarter turn clockwise, as the screen shows it.
pub fn Vector.turned(self) -> Vector { Vector { x: -@y, y: @x } }

expect Vector { x: 3.0, y: 4.0 }.length() == 5.0
expect Vector.leaning(30.0).x.is_near(0.5, 1e-9)
expect Vector.leaning(-70.0).lean().is_near(-70.0, 1e-9)
