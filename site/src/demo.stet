// Shows the ground crew's run. It has a plant of its own, so the player's is left as it was.
import ./reel
import ./rules/attempt { Attempt }
import ./rules/demonstration
import ./rules/roster { Job }
import ./rules/tray { Settings }

const day_length = 600ms

pub var plant: Attempt? = none
pub var settings = Settings {}

pub live is_on = @plant is not none

pub action watch(job: Job) {
  skip if running

  days = demonstration.days(job)
  @settings = days.first() else return
  var grown = Attempt(job.mission(0), demonstration.seed_for(job))
  @plant = grown
  for today in days {
    await glide_to(today)
    steps = attempt.day_ahead(grown, today)
    grown = steps[steps.size - 1]
    @plant = grown
    await reel.play(steps, day_length)
  }

  await sleep(3s)
  @plant = none
}

// Moves the lamp the short way round, so that the eye can follow it.
fn glide_to(target: Settings) {
  from = @settings.lamp
  turn = (target.lamp - from + 180).floor_mod(360) - 180
  for tenth in 1..=10 {
    await sleep(30ms)
    @settings = Settings { ..target, lamp: (from + turn * tenth / 10).floor_mod(360) }
  }
}

pub fn stop() {
  if not @is_on { return }
  watch.stop()
  reel.clear()
  @plant = none
}
