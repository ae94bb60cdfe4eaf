// The plant that's being grown, and what the player can do to it.
import ./reel
import ./rules/attempt { Attempt }
import ./rules/roster { Job }
import ./rules/seed
import ./rules/tray { Settings }

const day_length = 900ms

pub var job = Job.first_light
pub var plant = Attempt(Job.first_light.mission(0), seed.station_stock)
pub var settings = Settings { brightness: 100 }

// A day takes effect at once, but the screen catches up with it a step at a time.
pub live shown = reel.current else @plant
pub live can_grow = @plant.status() == :growing and not reel.is_playing
pub live forecast = attempt.after_day(@plant, @settings)

// Takes any numbers, and gets as near to them as the gear allows.
pub fn adjust(lamp: Int? = none, brightness: Int? = none, spin: Int? = none) {
  @settings = @plant.mission.gear.limit(Settings {
    lamp: (lamp else @settings.lamp).floor_mod(360),
    brightness: (brightness else @settings.brightness).clamp(0, 100),
    spin: (spin else @settings.spin).clamp(0, tray.top_rpm),
  })
}

pub action grow() {
  skip if running

  if not @can_grow { return }
  steps = attempt.day_ahead(@plant, @settings)
  @plant = steps[steps.size - 1]
  await reel.play(steps, day_length)
}
