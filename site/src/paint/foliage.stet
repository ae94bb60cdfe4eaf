// The plant. Its hardened stem is woody and brown, and its young stem is a bright green.
import browser
import ../rules/plane { Vector }
import ./ink { Pen }

const leaf_spacing = 5
const leaf_outline = "M0 0C-8-6-8-17 0-25C8-17 8-6 0 0Z"

// `length` is in segments, and has a fraction while the newest is still growing.
pub data Shape { joints: List<Vector>, hardened: Int, length: F64 }

pub fn paint(pen: Pen, shape: Shape, seconds: F64) {
  for at in 4..shape.joints.size by leaf_spacing { paint_leaf(pen, shape, at, seconds) }

  ink.line(pen, shape.joints[shape.hardened..], "rgb(170 255 120 / 0.14)", 13.0)
  paint_stem(pen, shape)
  paint_pot(pen, shape.joints[0], shape.bearing_at(1))
  if shape.hardened < shape.joints.size - 1 { paint_bud(pen, shape) }
}

pub fn Shape.bearing_at(self, joint: Int) -> F64 {
  (@joints[joint] - @joints[max(joint - 2, 0)]).bearing()
}

// Each short run gets a dark edge first, so that where the stem crosses itself, the newer part is
// seen to pass over the older.
fn paint_stem(pen: Pen, shape: Shape) {
  for i in 1..shape.joints.size {
    width = min(3.2 + (shape.length - F64(i)) * 0.11, 6.4)
    pen.line_cap = :butt
    ink.line(pen, shape.joints[i - 1..=i], "rgb(6 14 18 / 0.75)", width + 2.6)
    pen.line_cap = :round
    color = if i > shape.hardened { "#a9f26b" } else if i % 2 == 0 { "#b98f55" } else { "#b0854d" }
    ink.line(pen, shape.joints[i - 1..=i], color, width)
  }
}

// Leaves come on alternate sides, and unfold as they age.
fn paint_leaf(pen: Pen, shape: Shape, at: Int, seconds: F64) {
  maturity = ((shape.length - F64(at)) / 16.0).clamp(0.0, 1.0)
  side = if at / leaf_spacing % 2 == 0 { 1.0 } else { -1.0 }
  flutter = 4.0 * (seconds * 0.9 + F64(at)).sin()
  bearing = shape.bearing_at(at) + side * (25.0 + 35.0 * maturity) + flutter
  size = maturity.sqrt() * (0.88 + 0.16 * (F64(at) * 1.7).sin())
  ink.placed(pen, shape.joints[at], bearing, size, () => {
    ink.fill_path(pen, leaf_outline, "hsl({100.0 + 40.0 * maturity} 50% {54.0 - 18.0 * maturity}%)")
    ink.stroke_path(pen, "M0 0V-19", "rgb(220 255 200 / 0.35)", 1.0)
  })
}

fn paint_bud(pen: Pen, shape: Shape) {
  last = shape.joints.size - 1
  ink.placed(pen, shape.joints[last], shape.bearing_at(last), 1.0, () => {
    for side in [-1.0, 1.0] {
      ink.placed(
        pen,
        Vector {},
        side * 32.0,
        0.42,
        () => ink.fill_path(pen, leaf_outline, "#d4ff9e"),
      )
    }
  })
}

// `opened` goes from 0 to 1.
pub fn paint_flower(pen: Pen, shape: Shape, opened: F64) {
  tip = shape.joints[shape.joints.size - 1]
  for petal in 0..12 {
    (color, size) = if petal < 6 { ("#f48fc0", 1.05) } else { ("#ffe0f0", 0.75) }
    bearing = F64(petal) * 60.0 + F64(petal / 6) * 30.0 + opened * 40.0
    ink.placed(pen, tip, bearing, size * opened, () => ink.fill_path(pen, leaf_outline, color))
  }

  ink.disc(pen, tip, 4.5 * opened, "#ffd866")
}

fn paint_pot(pen: Pen, root: Vector, bearing: F64) {
  ink.placed(pen, root, bearing, 1.0, () => {
    ink.fill_path(pen, "M-17 6H17L13 31Q12 34 9 34H-9Q-12 34-13 31Z", "#c8663f")
    ink.fill_path(pen, "M6 6H17L13 31Q12 34 9 34H4Z", "#ad5433")
    ink.stroke_path(pen, "M-16 4H16", "#e08355", 9.0)
    ink.stroke_path(pen, "M-24 21H24", "#cfd6e0", 5.0)
  })
}
