// A point or an offset, in centimeters. The floor is at y = 0, y points up, and the banker is
// toward positive x.
pub data Vector { x: F64 = 0.0, y: F64 = 0.0 }
pub Vector is vector

pub fn at(x: F64, y: F64) -> Vector { Vector { x, y } }

pub fn Vector.length(self) -> F64 { (@x * @x + @y * @y).sqrt() }
pub fn Vector.distance_to(self, other: Vector) -> F64 { (other - self).length() }

// The point that's a share of the way from this one to another.
pub fn Vector.toward(self, other: Vector, share: F64) -> Vector { self + (other - self) * share }

// A heading is in degrees: 0 is straight down, 90 is toward the banker and 180 is straight up.
pub fn Vector.heading(self) -> F64 { @x.atan2(-@y).to_degrees() }

pub fn along(heading: F64, length: F64) -> Vector {
  at(heading.to_radians().sin(), -heading.to_radians().cos()) * length
}
