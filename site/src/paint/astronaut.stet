// The astronaut who tends the plant. She floats in the bottom left corner, and keeps the tools.
import browser
import ../rules/plane { Vector }
import ./camera { Camera }
import ./ink { Pen }

const suit = "#eef1f6"
const suit_shade = "#c3cbd9"
const trim = "#f2803c"

pub data Astronaut { place: Vector, size: F64 }

// She's larger where the canvas has more room beside the tray.
pub fn Astronaut.new(camera: Camera, seconds: F64) -> Astronaut {
  corner = Vector { x: min(camera.corner().x, 530.0), y: min(camera.corner().y, 400.0) }
  size = ((corner.length() - 345.0) / 200.0).clamp(0.8, 1.3)
  place = Vector {
    x: 54.0 * size - corner.x,
    y: corner.y - 72.0 * size + 4.0 * (seconds * 0.7).sin(),
  }

  Astronaut { place: place + Vector { x: (size - 0.8) * 30.0 }, size }
}

// Where she parks a retrieved tool.
pub fn Astronaut.pocket(self, index: Int) -> Vector {
  @place + Vector { x: -28.0 + 24.0 * F64(index % 2), y: -84.0 - 27.0 * F64(index) } * @size
}

pub fn Astronaut.paint(self, pen: Pen, is_cheering: Bool, seconds: F64) {
  ink.placed(pen, @place, 14.0 + 3.0 * (seconds * 0.45).sin(), @size, () => {
    ink.stroke_path(pen, "M-14 12C-50 20-30 70-90 64S-200 120-420 90", "#8794ab", 2.0)
    paint_body(pen)
    wave = if is_cheering {
      -28.0 + 16.0 * (seconds * 7.0).sin()
    } else {
      5.0 * (seconds * 0.8).sin()
    }

    ink.placed(pen, Vector { x: 12.0, y: -8.0 }, wave, 1.0, () => {
      ink.stroke_path(pen, "M0 0L16 5L28-3", suit, 11.0)
      ink.disc(pen, Vector { x: 31.0, y: -5.0 }, 6.0, trim)
    })

    paint_head(pen)
  })
}

fn paint_body(pen: Pen) {
  ink.stroke_path(pen, "M-14-12V10", "#8f9bb0", 20.0)
  ink.stroke_path(pen, "M-6 18L-9 36L-20 47", suit_shade, 13.0)
  ink.stroke_path(pen, "M7 18L15 33L8 48", suit, 13.0)
  ink.stroke_path(pen, "M-22 49L-18 55M7 52L14 55", trim, 10.0)
  ink.stroke_path(pen, "M0-3V11", suit, 31.0)
  ink.stroke_path(pen, "M-12-7L-25 3L-27 15", suit_shade, 11.0)
  ink.disc(pen, Vector { x: -27.0, y: 18.0 }, 6.0, trim)
  ink.fill_path(pen, "M-6-1H11V11H-6Z", "#33415c")
  ink.fill_path(pen, "M2 9Q-3 3 7 1Q9 7 2 9Z", "#a9f26b")
}

fn paint_head(pen: Pen) {
  ink.disc(pen, Vector { x: 1.0, y: -30.0 }, 21.0, suit)
  ink.disc(pen, Vector { x: 5.0, y: -30.0 }, 15.5, "#16233f")
  ink.disc(pen, Vector { x: 5.5, y: -28.0 }, 11.0, "#c98d63")
  ink.fill_path(pen, "M-6-27Q-8-42 6-41Q18-40 17-30Q10-32 6-36Q1-29-6-27Z", "#2d1d1a")
  ink.stroke_path(pen, "M4-29v1.5M12-29v1.5M5.5-23Q8-20.5 11-23", "#2d1d1a", 1.6)
  ink.stroke_path(pen, "M9-42Q16-40 18-34", "rgb(255 255 255 / 0.6)", 1.8)
}
