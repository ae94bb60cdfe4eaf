import test_tabs { wait }
import ./helpers { grow_toward, load, open_game }
import ./rules/samples { lamp_days, logbook_after, round_the_mug }

type Ear {}

Ear is Speaker {
  fn play(self, _frequency: F64, _delay: F64, _loudness: F64) {}
}

with test_tabs, Speaker = Ear {}

fn heard() -> List<F64> { Speaker.play.calls.map(call => call.args.frequency) }

test "a win has a note for each day and then a chime, unless it's muted" {
  set_time_limit(120s)

  is_muted = each(false, true)
  tab = open_game()
  if is_muted { tab.click("Mute") }
  grow_toward(tab, round_the_mug)
  expect tab.is_visible("All retrieved in 8 days")

  notes = [293.66, 329.63, 392.0, 440.0, 261.63, 293.66, 329.63, 392.0]
  expect heard() == if is_muted { [] } else { notes[..] + [523.25, 659.25, 783.99, 1046.5] }
}

test "muting in the middle of a day silences its chime, and unmuting brings the notes back" {
  set_time_limit(120s)

  tab = open_game()
  load(tab, logbook_after(:first_light, lamp_days(round_the_mug[..7])))
  tab.type("Lamp position", "300")
  tab.click("Grow a day")
  tab.click("Mute")
  wait(2s)
  expect tab.is_visible("All retrieved in 8 days") and heard() == [392.0]

  tab.click("Unmute")
  tab.click("Start over")
  tab.click("Leave them")
  grow_toward(tab, [0])
  expect heard() == [392.0, 293.66]
}

test "muting is remembered" {
  tab = open_game()
  tab.click("Mute")
  tab.reload()
  expect tab.is_visible("Unmute")
}
