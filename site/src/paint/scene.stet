// Puts one frame together.
import browser
import ../rules/attempt { Attempt }
import ../rules/plan { Preview }
import ../rules/tray { Settings }
import ./astronaut { Astronaut }
import ./camera { Camera }
import ./chalk
import ./deck
import ./drifters
import ./foliage { Shape }
import ./guides
import ./ink { Pen }
import ./space

const haul_seconds = 2.4

pub data Scene {
  plant: Attempt,
  // While a day is playing, the picture is this share of the way to the upcoming step.
  upcoming: Attempt?,
  blend: F64,
  settings: Settings,
  // There's no preview unless the player can grow a day.
  preview: Preview?,
  picked_index: Int,
  shears: Int?,
}

// What moves only for show.
pub data Ambience {
  seconds: F64 = 0.0,
  sky_turn: F64 = 0.0,
  // For each tool, how much of its trip to the astronaut is over.
  hauls: List<F64> = [],
}

// If `is_still`, nothing moves, and a retrieved tool is home at once.
pub fn Ambience.advance(edit self, seconds: F64, scene: Scene, is_still: Bool) {
  hauled = if is_still { 1.0 } else { seconds / haul_seconds }
  @hauls = List.filled_by(scene.plant.catches.size, i => {
    if scene.plant.catches[i] is none { 0.0 } else { min((@hauls.get(i) else 1.0) + hauled, 1.0) }
  })

  if is_still { return }

  // The real rate would make anyone dizzy, so the sky turns at a fiftieth of it.
  @sky_turn -= seconds * F64(scene.settings.spin) * 6.0 / 50.0
  @seconds += seconds
}

pub fn paint(pen: Pen, camera: Camera, scene: Scene, ambience: Ambience) {
  (plant, shape, seconds) = (scene.plant, scene.shape(), ambience.seconds)
  conditions = plant.conditions(scene.settings)
  pen.line_cap = :round
  pen.line_join = :round
  space.paint(pen, camera, ambience.sky_turn, seconds)
  deck.paint_floor(pen, conditions, seconds)
  deck.paint_rim(pen, plant.mission.gear)
  paint_loops(pen, scene, ambience)
  paint_guides(pen, scene, shape, seconds)
  foliage.paint(pen, shape, seconds)
  if plant.status() == :complete {
    foliage.paint_flower(pen, shape, ambience.hauls.min() else 1.0)
  }

  keeper = Astronaut(camera, seconds)
  keeper.paint(pen, plant.status() == :complete, seconds)
  paint_tools(pen, scene, ambience, keeper)
  if scene.shears is some(keep) { guides.paint_cut(pen, shape, keep) }
  if plant.step == 0 and scene.settings.brightness > 0 {
    guides.paint_lamp_hint(pen, scene.settings.lamp, seconds)
  }

  deck.paint_lamp(pen, scene.settings)
  if scene.preview is some(preview) and preview.has_several_days() {
    chalk.paint_labels(pen, camera, preview, scene.picked_index)
  }
}

fn paint_guides(pen: Pen, scene: Scene, shape: Shape, seconds: F64) {
  conditions = scene.plant.conditions(scene.settings)
  if scene.preview is some(preview) {
    if preview.has_several_days() {
      chalk.paint_several_days(pen, preview, scene.picked_index, seconds)
    } else {
      chalk.paint_one_day(pen, preview, seconds)
    }

    if scene.picked_index > 0 {
      guides.paint_later_cues(pen, preview.start_of(scene.picked_index), conditions)
      return
    }
  }

  if scene.plant.status() == :growing { guides.paint_cues(pen, shape, conditions) }
}

// A loop is filled with gold when it's planned to take a tool, and again as it does.
fn paint_loops(pen: Pen, scene: Scene, ambience: Ambience) {
  for i, outcome in scene.plant.catches {
    if outcome is some(caught) {
      drifters.paint_loop(pen, caught, 0.5 * (1.0 - ambience.hauls[i]))
    } else if scene.preview is some(preview) and preview.outcome().catches[i] is some(coming) {
      drifters.paint_loop(pen, coming, 0.3 + 0.06 * (ambience.seconds * 4.0).sin())
    }
  }
}

fn paint_tools(pen: Pen, scene: Scene, ambience: Ambience, keeper: Astronaut) {
  days = attempt.days_in(scene.plant.step) + scene.blend * attempt.days_in(1)
  for i, tool in scene.plant.mission.tools {
    if scene.plant.catches[i] is some(caught) {
      drifters.paint_retrieved(
        pen,
        tool,
        caught,
        keeper.pocket(i),
        ambience.hauls[i],
        ambience.seconds,
      )
      continue
    }

    drifters.paint_track(pen, tool, days)
    if scene.preview is some(preview) {
      // A tool drifts no further once it's caught.
      picked_end = preview.end_of(scene.picked_index)
      later = attempt.days_in(picked_end.catches[i]?.step else picked_end.step)
      if preview.has_several_days() { drifters.paint_faintly(pen, tool, later, ambience.seconds) }
      drifters.paint_dashed_handle(pen, tool, later)
    }

    drifters.paint_adrift(pen, tool, days, ambience.seconds)
    if scene.preview is some(preview)
        and preview.has_several_days()
        and preview.outcome().catches[i] is some(coming) {
      drifters.paint_coming_catch(pen, tool, coming)
    }
  }
}

// A new segment slides out of the old tip.
fn Scene.shape(self) -> Shape {
  from = @plant.stem.joints()
  to = (@upcoming else @plant).stem.joints()
  Shape {
    joints: List.filled_by(
      to.size,
      i => from[min(i, from.size - 1)].vector().blend(to[i].vector(), @blend),
    ),
    hardened: @plant.stem.hardened,
    length: F64(from.size - 1) + F64(to.size - from.size) * @blend,
  }
}
