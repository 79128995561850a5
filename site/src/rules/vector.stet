import json { Json }

// A place or a velocity. The star that the swing is tied to is at the origin, and y points down.
pub data Vector { x: F64 = 0.0, y: F64 = 0.0 }
pub Vector is vector
pub Vector is Json

pub fn Vector.new(x: F64, y: F64) -> Vector { Vector { x, y } }

// A direction, measured clockwise from the right.
pub fn Vector.at_angle(radians: F64) -> Vector { Vector(radians.cos(), radians.sin()) }

pub fn Vector.angle(self) -> F64 { @y.atan2(@x) }
pub fn Vector.dot(self, other: Vector) -> F64 { @x * other.x + @y * other.y }
pub fn Vector.length(self) -> F64 { @dot(self).sqrt() }
pub fn Vector.distance_to(self, other: Vector) -> F64 { (other - self).length() }

// The same length, a quarter turn clockwise.
pub fn Vector.turned(self) -> Vector { Vector(-@y, @x) }

// How far clockwise `other` points from this, from -pi to pi.
pub fn Vector.angle_to(self, other: Vector) -> F64 { @turned().dot(other).atan2(@dot(other)) }

// A vector of zero has no direction, and stays zero.
pub fn Vector.with_length(self, length: F64) -> Vector {
  if @length() == 0.0 { self } else { self * (length / @length()) }
}

pub fn Vector.blend(self, other: Vector, share: F64) -> Vector { self + (other - self) * share }

// Goes at most `step` toward the target, and arrives on it exactly.
pub fn Vector.toward(self, target: Vector, step: F64) -> Vector {
  if @distance_to(target) <= step { target } else { self + (target - self).with_length(step) }
}

// The nearest place that isn't inside the circle.
pub fn Vector.outside(self, center: Vector, radius: F64) -> Vector {
  if @distance_to(center) >= radius { self } else { center + (self - center).with_length(radius) }
}

expect Vector(1.0, 0.0).angle_to(Vector(0.0, 2.0)).to_degrees() == 90.0
expect Vector(0.0, 0.0).toward(Vector(6.0, 8.0), 5.0) == Vector(3.0, 4.0)
expect Vector(3.0, 4.0).outside(Vector(0.0, 0.0), 10.0) == Vector(6.0, 8.0)
