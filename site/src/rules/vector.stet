// The plane that the chase is on. Lengths are in meters and angles are in radians. As on a canvas,
// y points down, so a positive angle is a turn to the right.
import math { pi, tau }

pub data Vector { x: F64 = 0.0, y: F64 = 0.0 }
pub Vector is vector

pub fn Vector.toward(angle: F64) -> Vector { Vector { x: angle.cos(), y: angle.sin() } }

pub fn Vector.length(self) -> F64 { (@x * @x + @y * @y).sqrt() }
pub fn Vector.angle(self) -> F64 { @y.atan2(@x) }
pub fn Vector.dot(self, other: Vector) -> F64 { @x * other.x + @y * other.y }

// The shortest turn from one direction to another.
pub fn turn_between(from: F64, to: F64) -> F64 { (to - from + pi).floor_mod(tau) - pi }

expect turn_between(0.5, 0.25).is_near(-0.25, 1e-9)
expect turn_between(3.0, -3.0).is_near(tau - 6.0, 1e-9)
