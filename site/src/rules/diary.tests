import ./demonstration

test "a diary replays its days and cuts, and skips a cut that's impossible" {
  dark = Move.grow(Settings { lamp: 40 })
  diary = Diary { moves: [dark, dark, :prune(7), :prune(900), :prune(-1), dark, :prune(16)] }
  plant = diary.replay()
  expect plant.stem.segments.size == 16 and plant.stem.hardened == 7 and plant.days_used() == 3
  expect diary.settings() == Settings { lamp: 40 }
}

test "a cut that's refused changes nothing" {
  growing = Diary { moves: [:grow(Settings { lamp: 90, brightness: 100 })] }.replay()
  for keep in [Int.min_value(), 0, 25, Int.max_value()] {
    expect after_move(growing, :prune(keep)) == growing
  }

  expect [1, 24].all(keep => after_move(growing, :prune(keep)).stem.segments.size == keep)
}

test "a new plant's settings are within its gear" {
  expect Diary {}.settings() == Settings { brightness: 100 }
  expect Diary { job: :brownout }.settings() == Settings { brightness: 35 }
}

test "any diary can be replayed, and its stem stays near the tray" (diary: Diary) {
  set_time_limit(120s)

  plant = diary.replay()
  expect plant.days_used() <= plant.mission.water_days
  expect plant.stem.joints().all(joint => joint.vector().length() < tray.radius + 90.0)
}

test "a plant that retrieved nothing sets no seed, and nor does one that's still growing" {
  dry = Diary { moves: List.filled(20, Move.grow(Settings {})) }
  expect dry.replay().status() == :out_of_water and dry.pod(dry.replay()).is_empty()

  var half_done = Diary { job: :two_at_once }
  half_done.moves = demonstration.days(:two_at_once)[..9].map(settings => Move.grow(settings))
  expect half_done.replay().retrieved() == 1 and half_done.pod(half_done.replay()).is_empty()

  half_done.moves += List.filled(21, Move.grow(Settings {}))
  expect half_done.pod(half_done.replay()).size == 4
}
