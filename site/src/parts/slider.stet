// A slider with a label and a reading, which a finger can scroll past without setting it.
import ../game
import ../rules/tray

// A browser sets a slider as soon as a finger lands on it, though the finger may go on to scroll.
// So the level is held back until the finger lifts or moves sideways.
type Finger = free | undecided(x: F64, y: F64, held: Int?) | scrolling

// This is further than a finger can go before the browser has chosen whether to scroll.
const sideways_pixels = 16.0

pub view Slider(
  label: Str,
  reading: Str,
  level: Int,
  most: Int,
  on.slide: Int,
  least: Int = 0,
  step: Int = tray.notch,
  ...div,
) {
  var finger = Finger.free

  fn land(event: PointerEvent) {
    can_scroll = event.touch or event.pen
    @finger = if can_scroll { :undecided(event.client_x, event.client_y, none) } else { :free }
  }

  fn move(event: PointerEvent) {
    :undecided(x, y, _) = @finger else return
    if (event.client_x - x).abs() - (event.client_y - y).abs() >= sideways_pixels { accept() }
  }

  fn accept() {
    :undecided(_, _, held) = @finger else return
    @finger = :free
    if held is some(wanted) { on.slide(wanted) }
  }

  fn slide(wanted: Int) {
    match @finger {
      :free => on.slide(wanted)
      :undecided(x, y, _) => @finger = :undecided(x, y, wanted)
      :scrolling => {}
    }
  }

  <div class="slider" ...>
    <span aria-hidden="true">{label}</span>
    <input
      type="range"
      aria-label={label}
      aria-valuetext={reading}
      min={least}
      max={most}
      step={step}
      disabled={most <= least or not game.activity.can_edit_plan}
      value={level}
      on.input={slide(value)}
      on.pointerdown={land(event)}
      on.pointermove={move(event)}
      on.pointerup={accept()}
      on.pointercancel={if @finger is :undecided(_, _, _) { @finger = :scrolling }}
      on.touchend={@finger = :free}
      on.touchcancel={@finger = :free}
    />
    <span class="reading" aria-hidden="true">{reading}</span>
  </div>
}
