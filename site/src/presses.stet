// Guards against presses that the player didn't mean. There are three, since each misses what the
// others catch.
//
// - `drop_strays` is for a double press whose first half put something else under the pointer, as
//   closing a dialog does. Stet drops the second click, but the tray and the sliders act on the
//   press itself.
// - `is_second_click` is for a button that stays where it is and changes its meaning, as Grow the
//   plan becomes Stop. `drop_strays` lets that through, so that Add a day can be pressed quickly.
// - `Finger`, in parts/slider.stet, is for a single touch that lands on a slider and then scrolls.
import browser

// The two presses of a double one are at most this long, and this many pixels, apart.
const longest_gap = 500ms
const mouse_reach = 10.0
const finger_reach = 48.0

// Where a press ended, and what was there before it took effect.
data Press { x: F64, y: F64, control: Element? }

var latest: Press? = none

// Whether the press that's under way, or has just ended, is being dropped.
var is_stray = false

// These listen on the way down, so that no handler or widget hears a stray press.
pub fn drop_strays() {
  window.on_pointerdown(event => begin(event), capture: true)
  window.on_pointerup(event => end(event), capture: true)
  window.on_touchstart(event => drop_if_stray(event), capture: true, passive: false)
  window.on_mousedown(event => drop_if_stray(event), capture: true)

  // A click that's made by a key has no count.
  window.on_click(event => if event.detail > 0 { drop_if_stray(event) }, capture: true)
}

fn begin(event: browser.PointerEvent) {
  reach = if event.pointer_type == "mouse" { mouse_reach } else { finger_reach }
  @is_stray = @latest is some(first)
    and (event.client_x - first.x).hypot(event.client_y - first.y) <= reach
    and control_at(first.x, first.y) != first.control
  drop_if_stray(event)
}

fn end(event: browser.PointerEvent) {
  (x, y) = (event.client_x, event.client_y)
  if not @is_stray { remember(Press { x, y, control: control_at(x, y) }) }
}

action remember(press: Press) {
  restart if running

  @latest = press
  await sleep(longest_gap)
  @latest = none
}

fn drop_if_stray(event: browser.Event) {
  if not @is_stray { return }
  event.prevent_default()
  event.stop_propagation()
}

// A button is the same one even if its icon or its words have changed.
fn control_at(x: F64, y: F64) -> Element? {
  element = try document.element_from_point(x, y)
  element.closest("button") else element
}

pub fn is_second_click(event: PointerEvent) -> Bool { event.click_count == 2 }
