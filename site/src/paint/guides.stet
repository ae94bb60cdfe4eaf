// What's drawn over the tray to help the player to steer.
import browser
import ../rules/attempt { Attempt }
import ../rules/plane { Vector }
import ../rules/tray { Conditions }
import ./deck
import ./foliage { Shape }
import ./ink { Pen }

// Arrows along the young stem show which way each cue draws it there, and how strongly.
pub fn paint_cues(pen: Pen, shape: Shape, conditions: Conditions) {
  for at in shape.hardened + 2..shape.joints.size by 4 {
    place = shape.joints[at]
    paint_arrow(pen, place, conditions.light_at(place), deck.lamplight)
    paint_arrow(pen, place, -conditions.pull_at(place), deck.pull_blue)
  }
}

// A later day starts from a stem that isn't there yet, so its arrows are on a sketch of the young
// part.
pub fn paint_later_cues(pen: Pen, start: Attempt, conditions: Conditions) {
  if start.status() != :growing { return }

  (joints, hardened) = (start.stem.joints().map(joint => joint.vector()), start.stem.hardened)
  ink.line(pen, joints[hardened..], "rgb(169 242 107 / 0.45)", 1.5)
  paint_cues(pen, Shape { joints, hardened, length: F64(joints.size - 1) }, conditions)
}

fn paint_arrow(pen: Pen, from: Vector, cue: Vector, rgb: Str) {
  if cue.length() < 0.02 { return }

  length = 8.0 + cue.length() * 30.0
  ink.placed(pen, from, cue.bearing(), 1.0, () => {
    ink.stroke_path(pen, "M0-4V{-length}m-3 4l3-4l3 4", "rgb({rgb} / 0.75)", 1.2)
  })
}

// The part that a cut would take is red, and the shears lie across the stem where it starts.
pub fn paint_cut(pen: Pen, shape: Shape, keep: Int) {
  ink.line(pen, shape.joints[keep..], "#f2564d", 6.5)
  ink.placed(pen, shape.joints[keep], shape.bearing_at(keep), 1.0, () => {
    ink.stroke_path(pen, "M-10-7L22 6M-10 7L22-6", "white", 2.6)
    for side in [-1.0, 1.0] {
      ink.circle(pen, Vector { x: 26.5, y: side * 8.0 }, 5.0, "white", 2.2)
    }
  })
}

// Chevrons on each side of the lamp show that it slides.
pub fn paint_lamp_hint(pen: Pen, lamp: Int, seconds: F64) {
  for side in [-1.0, 1.0] {
    bearing = F64(lamp) + side * (9.0 + (seconds * 3.0).sin())
    ink.placed(pen, plane.toward(bearing) * tray.rail_radius, bearing + side * 90.0, 1.0, () => {
      ink.stroke_path(pen, "M-8 8L0 0L8 8M-8-2L0-10L8-2", "#fff3d6", 3.0)
    })
  }
}
