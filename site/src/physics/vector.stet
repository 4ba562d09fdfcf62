// A point or a direction on the face of the kiln. Lengths are in centimeters, and y points down.
pub data Vector { x: F64 = 0.0, y: F64 = 0.0 }
pub Vector is vector

pub fn Vector.new(x: F64, y: F64) -> Vector { Vector { x, y } }

pub fn Vector.dot(self, other: Vector) -> F64 { @x * other.x + @y * other.y }
pub fn Vector.cross(self, other: Vector) -> F64 { @x * other.y - @y * other.x }
pub fn Vector.length(self) -> F64 { @dot(self).sqrt() }

// A vector of zero has no direction, and stays zero.
pub fn Vector.unit(self) -> Vector {
  length = @length()
  if length == 0.0 { self } else { self / length }
}

// Turns are clockwise on the screen.
pub fn Vector.quarter_turn(self) -> Vector { Vector(-@y, @x) }

// Turns this by the angle that the unit vector `heading` makes with the x axis.
pub fn Vector.turned(self, heading: Vector) -> Vector {
  Vector(@x * heading.x - @y * heading.y, @x * heading.y + @y * heading.x)
}

pub fn Vector.at_angle(radians: F64) -> Vector { Vector(radians.cos(), radians.sin()) }
