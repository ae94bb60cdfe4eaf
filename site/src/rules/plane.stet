// Positions on the tray, seen from above. The hub is at (0, 0), and y points down the screen. A
// bearing is in degrees, clockwise from the top.
import json { Json }

// A position or a direction, in millimeters.
pub data Vector { x: F64 = 0.0, y: F64 = 0.0 }
pub Vector is vector

// The vector of length 1 that points along a bearing.
pub fn toward(bearing: F64) -> Vector {
  angle = bearing.to_radians()
  Vector { x: angle.sin(), y: -angle.cos() }
}

pub fn Vector.length(self) -> F64 { (@x * @x + @y * @y).sqrt() }
pub fn Vector.bearing(self) -> F64 { @x.atan2(-@y).to_degrees().floor_mod(360.0) }
pub fn Vector.dot(self, other: Vector) -> F64 { @x * other.x + @y * other.y }

// This is positive when `other` points to the right of this vector.
pub fn Vector.cross(self, other: Vector) -> F64 { @x * other.y - @y * other.x }

// A vector of zero has no direction, and stays zero.
pub fn Vector.with_length(self, length: F64) -> Vector {
  if @length() == 0.0 { self } else { self * (length / @length()) }
}

pub fn Vector.blend(self, other: Vector, share: F64) -> Vector { self + (other - self) * share }

pub const grains_per_mm = 100
const farthest = 1_000_000 * grains_per_mm  // A kilometer is far beyond any tray.

pub type Grains = Int where -farthest <= it <= farthest

// A position in whole grains. The stem and the handles lie on these, so that "it hasn't moved" and
// "it's inside" are exact, and don't depend on rounding.
pub data Spot { x: Grains, y: Grains }
pub Spot is Json

pub fn Vector.spot(self) -> Spot { Spot { x: grains(@x), y: grains(@y) } }

pub fn Spot.vector(self) -> Vector { Vector { x: F64(@x), y: F64(@y) } / F64(grains_per_mm) }

fn grains(mm: F64) -> Grains {
  (mm * F64(grains_per_mm)).round().to_int_clamped(-farthest, farthest)
}

test "bearings run clockwise from the top" {
  expect toward(0.0).spot() == Spot { x: 0, y: -100 }
  expect toward(90.0).spot() == Spot { x: 100, y: 0 }
  expect Vector { x: -3.0 }.bearing() == 270.0
  expect toward(0.0).cross(toward(90.0)) > 0.0
}
