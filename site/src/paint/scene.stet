// Puts one frame together.
import browser
import ../rules/attempt { Attempt }
import ../rules/tray { Settings }
import ./camera { Camera }
import ./deck
import ./foliage { Shape }
import ./guides
import ./ink { Pen }
import ./space

pub data Scene {
  plant: Attempt,
  // While a day is playing, the picture is this share of the way to the upcoming step.
  upcoming: Attempt?,
  blend: F64,
  settings: Settings,
  forecast: Attempt?,
}

// The clock for what moves only for show, and how far the sky has turned, in degrees.
pub data Ambience { seconds: F64 = 0.0, sky_turn: F64 = 0.0 }

// The real rate would make anyone dizzy, so the sky turns at a fiftieth of it.
pub fn Ambience.advance(edit self, seconds: F64, spin: tray.Rpm) {
  @seconds += seconds
  @sky_turn -= seconds * F64(spin) * 6.0 / 50.0
}

pub fn paint(pen: Pen, camera: Camera, scene: Scene, ambience: Ambience) {
  (plant, shape, seconds) = (scene.plant, scene.shape(), ambience.seconds)
  pen.line_cap = :round
  pen.line_join = :round
  space.paint(pen, camera, ambience.sky_turn, seconds)
  deck.paint_floor(pen, plant.conditions(scene.settings), seconds)
  deck.paint_rim(pen, plant.mission.gear)
  if scene.forecast is some(forecast) { guides.paint_forecast(pen, plant, forecast, seconds) }
  guides.paint_cues(pen, shape, plant.conditions(scene.settings))
  foliage.paint(pen, shape, seconds)
  deck.paint_lamp(pen, scene.settings)
}

// A new segment slides out of the old tip.
fn Scene.shape(self) -> Shape {
  from = @plant.stem.joints()
  to = (@upcoming else @plant).stem.joints()
  Shape {
    joints: List.filled_by(
      to.size,
      i => from[min(i, from.size - 1)].vector().blend(to[i].vector(), @blend),
    ),
    hardened: @plant.stem.hardened,
    length: F64(from.size - 1) + F64(to.size - from.size) * @blend,
  }
}
