// The odds and ends that float above the tray.
import math { tau }
import ./plane { Vector }
import ./snare { Handle }

// Each has a round handle, whose radius is in millimeters.
pub table Kind | handle_radius: Int | verb: Str {
  mug          | 19                 | "is"
  scissors     | 13                 | "are"
  spanner      | 11                 | "is"
  torch        | 10                 | "is"
  whistle      | 9                  | "is"
  key          | 8                  | "is"
}

// The cabin's fans carry a handle round an ellipse. It begins at `center + start`, and a quarter of
// a lap later it's at `center + swing`.
pub data Tool { kind: Kind, center: Vector, start: Vector, swing: Vector, lap_days: F64 }

pub fn Tool.position(self, days: F64) -> Vector {
  angle = tau * days / @lap_days
  @center + @start * angle.cos() + @swing * angle.sin()
}

pub fn Tool.handle(self, days: F64) -> Handle {
  Handle { center: @position(days).spot(), radius: @kind.handle_radius * plane.grains_per_mm }
}

test "a tool drifts round its ellipse, and comes back" {
  key = Tool {
    kind: :key,
    center: Vector { x: 100.0 },
    start: Vector { x: 20.0 },
    swing: Vector { y: -10.0 },
    lap_days: 8.0,
  }

  expect key.handle(0.0) == Handle { center: plane.Spot { x: 12_000, y: 0 }, radius: 800 }
  expect key.handle(2.0).center == plane.Spot { x: 10_000, y: -1000 }
  expect key.handle(8.0) == key.handle(0.0)
}
