// Puts one frame together.
import browser
import ../rules/attempt { Attempt }
import ../rules/tray { Settings }
import ./camera { Camera }
import ./deck
import ./foliage { Shape }
import ./ink { Pen }
import ./space

pub data Scene { plant: Attempt, settings: Settings }

// The clock for what moves only for show, and how far the sky has turned, in degrees.
pub data Ambience { seconds: F64 = 0.0, sky_turn: F64 = 0.0 }

// The real rate would make anyone dizzy, so the sky turns at a fiftieth of it.
pub fn Ambience.advance(edit self, seconds: F64, spin: tray.Rpm) {
  @seconds += seconds
  @sky_turn -= seconds * F64(spin) * 6.0 / 50.0
}

pub fn paint(pen: Pen, camera: Camera, scene: Scene, ambience: Ambience) {
  (plant, seconds) = (scene.plant, ambience.seconds)
  pen.line_cap = :round
  pen.line_join = :round
  space.paint(pen, camera, ambience.sky_turn, seconds)
  deck.paint_floor(pen, plant.conditions(scene.settings), seconds)
  deck.paint_rim(pen, plant.mission.gear)
  foliage.paint(pen, scene.shape(), seconds)
  deck.paint_lamp(pen, scene.settings)
}

fn Scene.shape(self) -> Shape {
  joints = @plant.stem.joints().map(joint => joint.vector())
  Shape { joints, hardened: @plant.stem.hardened, length: F64(joints.size - 1) }
}
