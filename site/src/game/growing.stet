// Growing the plan's days, and playing them on the screen.
import ../game
import ../reel
import ../rules/tray { Settings }
import ../sound
import ./current
import ./planning
import ./shears

const day_length = 900ms

// The settings of the day that's playing, which has already left the plan.
pub var playing_settings: Settings? = none

// Once it's asked to stop, a plan still counts as running until the day that's playing ends.
pub live is_plan_running = grow_each_day.running
pub var is_stopping = false

pub live can_grow = game.awaits_move and not shears.are_out

pub action grow_day() {
  skip if running

  if @can_grow { _ = await grow_first_day() }
}

pub fn grow_plan() {
  if @can_grow { grow_each_day() }
}

action grow_each_day() {
  skip if running

  @is_stopping = false
  for _ in 0..planning.days.size {
    is_grown = await grow_first_day()
    if not is_grown or @is_stopping or current.plant.status() != :growing { return }
  }
}

pub fn stop_plan() { @is_stopping = true }

// Stops at once, without showing the rest of the day. That day has already been saved.
pub fn abandon() {
  grow_day.stop()
  grow_each_day.stop()
  reel.clear()
  @playing_settings = none
}

// Returns false if the day was dropped.
fn grow_first_day() -> Bool {
  var grown = copy current.planting
  today = planning.days[0]
  steps = grown.grow(today)
  if not current.record(:grow(today), grown, planning.days) { return false }
  sound.day(current.plant.days_used())
  @playing_settings = today
  await reel.play(steps, day_length)
  @playing_settings = none
  if current.plant.retrieved() > steps[0].retrieved() { sound.chime() }
  true
}
