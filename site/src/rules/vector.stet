// Plane geometry. As in SVG, y points down and angles turn clockwise from the x axis.
import math { pi, tau }

pub data Vector { x: F64 = 0.0, y: F64 = 0.0 }
pub Vector is vector

pub fn xy(x: F64, y: F64) -> Vector { Vector { x, y } }

// The vector of length 1 that points along `angle`.
pub fn heading(angle: F64) -> Vector { xy(angle.cos(), angle.sin()) }

pub fn Vector.length(self) -> F64 { (@x * @x + @y * @y).sqrt() }
pub fn Vector.angle(self) -> F64 { @y.atan2(@x) }
pub fn Vector.along(self, direction: Vector) -> F64 { @x * direction.x + @y * direction.y }
pub fn Vector.distance_to(self, other: Vector) -> F64 { (other - self).length() }

// The same vector after a clockwise quarter turn.
pub fn Vector.across(self) -> Vector { xy(-@y, @x) }

pub fn Vector.turned(self, angle: F64) -> Vector { self * angle.cos() + @across() * angle.sin() }
pub fn Vector.toward(self, other: Vector, share: F64) -> Vector { self + (other - self) * share }

// A vector of zero has no direction, and stays zero.
pub fn Vector.with_length(self, length: F64) -> Vector {
  if @length() == 0.0 { self } else { self * (length / @length()) }
}

pub fn Vector.limited_to(self, length: F64) -> Vector { @with_length(min(@length(), length)) }

// The same direction as `angle`, but within half a turn of zero.
pub fn wrapped(angle: F64) -> F64 { (angle + pi).floor_mod(tau) - pi }

pub fn mix(from: F64, to: F64, share: F64) -> F64 { from + (to - from) * share }

expect xy(3.0, 4.0).limited_to(2.5) == xy(1.5, 2.0)
expect Vector {}.with_length(2.0) == Vector {}
expect xy(1.0, 0.0).turned(pi / 2.0).distance_to(xy(0.0, 1.0)) < 1e-9
expect wrapped(1.5 * pi).is_near(-0.5 * pi, 1e-9)
