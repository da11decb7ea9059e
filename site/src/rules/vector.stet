// The city is seen from above. Distances are in meters, x points east and y points south. Angles
// are in degrees, clockwise from east, so a positive turn is a turn to the right.
import json { Json }

pub data Vector { x: F64 = 0.0, y: F64 = 0.0 }
pub Vector is vector
pub Vector is Json

// One meter in the direction of `angle`.
pub fn toward(angle: F64) -> Vector {
  Vector { x: angle.to_radians().cos(), y: angle.to_radians().sin() }
}

// The shorter way round from one direction to another, from -180 to 180.
pub fn turn_between(from: F64, to: F64) -> F64 { (to - from + 180.0).floor_mod(360.0) - 180.0 }

pub fn Vector.length(self) -> F64 { (@x * @x + @y * @y).sqrt() }
pub fn Vector.distance_to(self, other: Vector) -> F64 { (other - self).length() }

pub fn Vector.angle_to(self, other: Vector) -> F64 {
  (other.y - @y).atan2(other.x - @x).to_degrees()
}

// The point that lies `share` of the way to `other`.
pub fn Vector.blend(self, other: Vector, share: F64) -> Vector { self + (other - self) * share }

expect turn_between(350.0, 10.0) == 20.0
expect turn_between(10.0, 350.0) == -20.0
expect Vector {}.angle_to(Vector { y: 5.0 }) == 90.0
expect Vector { x: 1.0, y: 1.0 }.distance_to(Vector { x: 4.0, y: 5.0 }) == 5.0
