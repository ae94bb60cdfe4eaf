// The plant that's being grown, and what the player can do to it.
import ./reel
import ./rules/attempt { Attempt }
import ./rules/roster { Job }
import ./rules/seed
import ./rules/tray { Settings }

const day_length = 900ms

pub var job = Job.first_light
pub var plant = Attempt(Job.first_light.mission(0), seed.station_stock)
pub var settings = Settings { brightness: 100 }

// While the shears are out, this is how many segments their cut would keep.
pub var shears: Int? = none

// A day takes effect at once, but the screen catches up with it a step at a time.
pub live shown = reel.current else @plant
pub live is_idle = @plant.status() == :growing and not reel.is_playing
pub live can_grow = @is_idle and @shears is none
pub live can_prune = @is_idle and @plant.can_prune(1)
pub live forecast = attempt.after_day(@plant, @settings)

// Takes any numbers, and gets as near to them as the gear allows.
pub fn adjust(lamp: Int? = none, brightness: Int? = none, spin: Int? = none) {
  @settings = @plant.mission.gear.limit(Settings {
    lamp: (lamp else @settings.lamp).floor_mod(360),
    brightness: (brightness else @settings.brightness).clamp(0, 100),
    spin: (spin else @settings.spin).clamp(0, tray.top_rpm),
  })
}

pub action grow() {
  skip if running

  if not @can_grow { return }
  steps = attempt.day_ahead(@plant, @settings)
  @plant = steps[steps.size - 1]
  await reel.play(steps, day_length)
}

// The shears start a day's growth back from the tip.
pub fn pick_up_shears() {
  if @can_prune { aim_shears(@plant.stem.segments.size - attempt.steps_a_day) }
}

pub fn aim_shears(keep: Int) { @shears = max(min(keep, @plant.stem.segments.size - 1), 1) }
pub fn put_down_shears() { @shears = none }

pub fn prune() {
  keep = @shears else return
  @shears = none
  @plant.prune(keep)
}
