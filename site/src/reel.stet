// Plays the steps of a day's growth on the screen.
import ./rules/attempt { Attempt }

var steps = List<Attempt>()
var position = 0.0

live index = @position.floor().to_int_clamped()

pub live is_playing = not @steps.is_empty()
pub live current: Attempt? = @steps.get(@index)
pub live upcoming: Attempt? = @steps.get(@index + 1)

// How far the picture is from the current step to the upcoming one.
pub live blend = @position - @position.floor()

pub fn play(day: [Attempt], day_length: Duration) {
  (@steps, @position) = (day, 0.0)
  step_ms = F64(day_length.ms()) / F64(attempt.steps_a_day)
  started = await Window.next_frame()
  while @upcoming is not none { @position = (await Window.next_frame() - started) / step_ms }

  clear()
}

pub fn clear() { (@steps, @position) = ([], 0.0) }
