// What the page is doing, and what it shows meanwhile. The player's plant and the things that they
// can do to it are in game/.
import ./demo
import ./game/current
import ./game/growing
import ./game/planning
import ./game/shears
import ./reel
import ./saved

// Controls go by this, and not by the reel, which plays a demonstration's days as well as the
// player's, and is empty between two of them. A day, a cut and Show me all need `waiting`.
pub table Activity | can_edit_plan: Bool | can_pick_day: Bool {
  waiting          | true                | true
  playing_day      | true                | true
  growing_plan     | false               | true
  demonstrating    | false               | false
}

pub live activity: Activity = if demo.is_on {
  :demonstrating
} else if growing.is_plan_running {
  :growing_plan
} else if reel.is_playing {
  :playing_day
} else {
  :waiting
}

pub live awaits_move = @activity == :waiting and current.plant.status() == :growing
pub live is_over = @activity == :waiting and current.plant.status() != :growing
pub live can_watch = @activity == :waiting and current.job != :open_tray

// A day takes effect at once, but the screen catches up with it a step at a time.
pub live shown = reel.current else demo.plant else current.plant

// The sliders show an edit at once, but the tray keeps a day's settings until that day has played.
pub live slider_settings = if demo.is_on { demo.settings } else { planning.picked_settings }
pub live tray_settings = growing.playing_settings else @slider_settings

// While the player's day plays, the tray is set as it was for the latest day in the diary.
tested claim if reel.is_playing and not demo.is_on { @tray_settings == saved.book.diary.settings() }

// The plant that feels the tray's settings.
pub live lit_plant = if growing.can_grow {
  planning.preview.start_of(planning.picked_index)
} else {
  @shown
}

pub fn watch() {
  if not @can_watch { return }
  shears.put_down()
  demo.watch(current.job)
}

// Takes up what another tab has saved. A new plan for the same plant needn't interrupt a day, a
// demonstration or the shears.
pub fn catch_up() {
  growing.stop_plan()
  if current.is_cache_behind() { resume() }
  planning.settle_pick()
}

// Drops whatever was going on, and takes up the plant in the saved diary.
pub fn resume() {
  growing.abandon()
  demo.stop()
  shears.put_down()
  current.refresh_cache()
  planning.settle_pick()
}
