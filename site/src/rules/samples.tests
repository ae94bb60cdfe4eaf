// Plants and logbooks for a test to start from, whether it's of the rules or of the page.
import ./diary { Diary, Move }
import ./logbook { Logbook }
import ./planting { Planting }
import ./roster { Job }
import ./seed
import ./tray { Settings }

// The lamp's bearing on each day, for a loop round the first mission's mug.
pub const round_the_mug = [0, 0, 0, 60, 120, 180, 240, 300]

pub fn lamp_days(lamps: [Int]) -> List<Settings> {
  lamps.map(lamp => Settings { lamp, brightness: 100 })
}

// A new player's logbook, once station stock has grown for these days.
pub fn logbook_after(job: Job, days: [Settings]) -> Logbook {
  var book = Logbook()
  expect book.sow(Planting(book.diary), job, 0, seed.station_stock)
  grow_in(edit book, days)
  book
}

// Each day is planned by itself, and then grown.
pub fn grow_in(edit book: Logbook, days: [Settings]) {
  var grown = Planting(book.diary)
  for settings in days {
    plan_in(edit book, [settings])
    _ = grown.grow(settings)
    expect book.record(:grow(settings), grown, [settings])
  }
}

pub fn plan_in(edit book: Logbook, days: [Settings]) {
  expect book.replan(days, book.diary, book.plan())
}

pub fn winning_logbook() -> Logbook { logbook_after(:first_light, lamp_days(round_the_mug)) }

// First light on day 2, with the rest of the loop round the mug planned.
pub fn loop_logbook() -> Logbook {
  var book = logbook_after(:first_light, lamp_days(round_the_mug[..2]))
  plan_in(edit book, lamp_days(round_the_mug[2..]))
  book
}

// The plant of a player who tries these moves. The shears only make possible cuts, so each is
// wrapped round to one of those, or left out if there are none.
pub fn tended(sown: Diary, moves: [Move]) -> Planting {
  var now = Planting(sown)
  for move in moves {
    size = now.plant.stem.segments.size
    match move {
      :grow(settings) => _ = now.grow(settings)
      :prune(keep) => if now.plant.can_prune(1) { now.prune(1 + keep.floor_mod(size - 1)) }
    }
  }

  now
}
