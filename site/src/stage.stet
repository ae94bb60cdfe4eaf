// The canvas, and what the pointer does on it.
import browser
import ./game
import ./game/current
import ./game/growing
import ./game/planning
import ./game/shears
import ./paint/camera { Camera }
import ./paint/scene { Ambience, Scene }
import ./reel
import ./rules/plane { Vector }
import ./rules/tray { notch }
import ./words

// So near the hub, a tiny slip of the hand would throw the lamp across the tray.
const dead_zone = 20.0

// This is the pointer that's dragging the lamp or the shears, if any is.
var dragging: Int? = none

fn place_of(event: PointerEvent) -> Vector {
  Camera { width: event.width, height: event.height }.place_at(event.x, event.y)
}

fn aim(place: Vector) {
  if shears.are_out { aim_shears(place) } else { aim_lamp(place) }
}

fn aim_shears(place: Vector) {
  joints = current.plant.stem.joints()
  nearest = joints.min_by(joint => (joint.vector() - place).length()) else return
  shears.aim(joints.find(nearest) else return)
}

fn aim_lamp(place: Vector) {
  if place.length() < dead_zone { return }
  planning.adjust(lamp: (place.bearing() / F64(notch)).round().to_int_clamped(0, 360) * notch)
}

fn press(event: PointerEvent) {
  if event.button != 0 { return }
  @dragging = event.id
  aim(place_of(event))
}

fn move(event: PointerEvent) {
  if @dragging == event.id { aim(place_of(event)) }
}

fn release(event: PointerEvent) {
  if @dragging == event.id { @dragging = none }
}

fn current_scene() -> Scene {
  Scene {
    plant: game.shown,
    upcoming: reel.upcoming,
    blend: reel.blend,
    settings: game.tray_settings,
    shears: shears.keep,
    preview: if growing.can_grow { planning.preview } else { none },
    picked_index: planning.picked_index,
  }
}

fn animate(canvas: HTMLCanvasElement) {
  pen = canvas.get_context("2d") else return
  var ambience = Ambience {}
  var last_frame = await Window.next_frame()
  loop {
    now = await Window.next_frame()
    picture = current_scene()
    is_still = Window.matches_media("(prefers-reduced-motion: reduce)")
    ambience.advance(min(now - last_frame, 250.0) / 1000.0, picture, is_still)
    last_frame = now
    scene.paint(pen, fit(canvas, pen), picture, ambience)
  }
}

// Matches the canvas to the screen's own pixels, and sets the pen to draw in millimeters.
fn fit(canvas: HTMLCanvasElement, pen: CanvasRenderingContext2D) -> Camera {
  lens = Camera { width: F64(canvas.client_width), height: F64(canvas.client_height) }
  density = min(window.device_pixel_ratio, 2.0)
  width = (lens.width * density).round().to_int_clamped(1, 8192)
  height = (lens.height * density).round().to_int_clamped(1, 8192)
  if canvas.width != width { canvas.width = width }
  if canvas.height != height { canvas.height = height }

  scale = lens.pixels_per_mm() * density
  pen.set_transform(scale, 0, 0, scale, F64(width) / 2.0, F64(height) / 2.0)
  lens
}

pub view Stage() {
  <div class="stage">
    <canvas
      role="img"
      aria-label={words.description(game.shown)}
      class.dragging={@dragging is not none}
      class.pruning={shears.are_out}
      on.mount={await animate(element)}
      on.pointerdown={press(event)}
      on.pointermove={move(event)}
      on.pointerup={release(event)}
      on.pointercancel={release(event)}
    ></canvas>
    <DayCounter/>
  </div>
}

view DayCounter() {
  live water_left = game.shown.mission.water_days - game.shown.days_used()

  <p class="day">
    <strong>"Day {game.shown.days_used()}"</strong>
    <span class="par">"Par: {game.shown.mission.par_days} days"</span>
    <span class="water" class.warning={@water_left <= 3}>
      "Water: {@water_left.with_noun("day", "days")}"
    </span>
  </p>
}
