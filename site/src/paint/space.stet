// The view out of the cupola. The camera rides on the tray, so it's the sky that seems to turn.
import browser
import random
import ../rules/plane { Vector }
import ./camera { Camera }
import ./ink { Pen }

data Speck { place: Vector, size: F64, phase: F64 }

const earth = Vector { x: 720.0, y: 790.0 }
const earth_radius = 700.0

const stars = scatter(700, Vector {}, 900.0, luck: 1)
const lands = scatter(46, earth, earth_radius, luck: 5)
const clouds = scatter(190, earth, earth_radius, luck: 3)

fn scatter(count: Int, center: Vector, radius: F64, luck: Int) -> List<Speck> {
  var rng = random.new(luck)
  List.filled_by(count, _ => Speck {
    place: center + plane.toward(rng.float() * 360.0) * (radius * rng.float().sqrt()),
    size: rng.float(),
    phase: rng.float(),
  })
}

pub fn paint(pen: Pen, camera: Camera, turn: F64, seconds: F64) {
  ink.shaded_disc(pen, Vector {}, camera.corner().length() + 2.0, [
    (0.3, "#101a38"), (1.0, "#050814"),
  ])
  ink.placed(pen, Vector {}, turn, 1.0, () => {
    paint_stars(pen, seconds)
    paint_earth(pen)
  })
}

fn paint_stars(pen: Pen, seconds: F64) {
  pen.fill_style = "#dfe9ff"
  for star in stars {
    pen.global_alpha = 0.55 + 0.35 * (seconds * (0.5 + star.phase) + star.phase * 40.0).sin()
    ink.trace_circle(pen, star.place, 0.55 + star.size.powi(5) * 1.3)
    pen.fill()
  }

  pen.global_alpha = 1
}

fn paint_earth(pen: Pen) {
  air: List<(F64, Text)> = [
    (0.93, "rgb(110 185 255 / 0.9)"),
    (0.96, "rgb(70 130 255 / 0.22)"),
    (1.0, "rgb(40 80 255 / 0)"),
  ]
  ink.shaded_disc(pen, earth, earth_radius * 1.07, air)
  ink.disc(pen, earth, earth_radius, "#174a94")

  pen.save()
  pen.clip()
  for land in lands { paint_patch(pen, land, 130.0, 0.55, "84 134 92", 0.95) }
  for cloud in clouds { paint_patch(pen, cloud, 75.0, 0.22, "255 255 255", 0.6) }

  haze: List<(F64, Text)> = [
    (0.45, "rgb(4 10 30 / 0.7)"),
    (0.88, "rgb(30 70 150 / 0.15)"),
    (1.0, "rgb(160 215 255 / 0.7)"),
  ]
  ink.shaded_disc(pen, earth, earth_radius, haze)
  pen.restore()
}

// A soft patch, which is flattened along the horizon as it would be on a globe.
fn paint_patch(pen: Pen, patch: Speck, size: F64, flatness: F64, rgb: Str, strength: F64) {
  ink.placed(
    pen,
    patch.place,
    (patch.place - earth).bearing() + patch.phase * 24.0 - 12.0,
    1.0,
    () => {
      pen.scale(1, flatness)
      ink.glow(pen, Vector {}, size * (0.4 + patch.size), rgb, strength)
    },
  )
}
