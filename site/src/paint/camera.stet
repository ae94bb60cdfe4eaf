// How the tray's millimeters map to a canvas of any shape. The hub is in the middle.
import ../rules/plane { Vector }

// From the hub to the nearest edge of the canvas, which leaves room for the lamp.
const reach = 366.0

// The size is in CSS pixels.
pub data Camera { width: F64, height: F64 }

pub fn Camera.pixels_per_mm(self) -> F64 { max(min(@width, @height), 1.0) / (2.0 * reach) }

pub fn Camera.place_at(self, x: F64, y: F64) -> Vector {
  Vector { x: x - @width / 2.0, y: y - @height / 2.0 } / @pixels_per_mm()
}

// The bottom right corner.
pub fn Camera.corner(self) -> Vector { @place_at(@width, @height) }

test "the tray fits the shorter side" {
  wide = Camera { width: 2000.0, height: 1464.0 }
  expect wide.place_at(1000.0, 732.0) == Vector {}
  expect wide.corner() == Vector { x: 500.0, y: 366.0 }
}
