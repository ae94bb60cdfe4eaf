import ./mission { Gear }
import ./plane { Vector }
import ./tool { Tool }

fn still(kind: tool.Kind, x: F64, y: F64) -> Tool {
  Tool { kind, center: Vector { x, y }, start: Vector {}, swing: Vector {}, lap_days: 1.0 }
}

fn attempt_at(tools: List<Tool>, gear: Gear = Gear {}) -> Attempt {
  root = Vector { y: 200.0 }
  brief = Mission { root, sprout_bearing: 0, tools, gear, par_days: 8, water_days: 12 }
  Attempt(brief, seed.station_stock)
}

fn after_lamps(start: Attempt, lamps: [Int]) -> Attempt {
  var now = copy start
  for lamp in lamps { now = after_day(now, Settings { lamp, brightness: 100 }) }

  now
}

const once_round = [0, 0, 60, 120, 180, 240, 300, 0, 60]

test "a day adds ten segments and hardens ten" {
  now = after_lamps(attempt_at([still(:key, 200.0, 0.0)]), [0, 0])
  expect now.stem.segments.size == 35 and now.stem.hardened == 21 and now.days_used() == 2
}

test "walking the lamp round grows a loop, which takes only the tool inside it" {
  now = after_lamps(attempt_at([still(:key, -80.0, 20.0), still(:key, 60.0, 20.0)]), once_round)
  expect now.catches[0] is none and now.catches[1] is not none
  expect now.retrieved() == 1 and now.status() == :growing
}

test "growing straight through a handle doesn't retrieve it" {
  expect after_lamps(attempt_at([still(:mug, 0.0, 0.0)]), [0, 0, 0, 0, 0]).retrieved() == 0
}

test "the plant stops at the moment that the last tool is retrieved" {
  done = after_lamps(attempt_at([still(:key, 60.0, 20.0)]), once_round)
  expect done.status() == :complete and done.catches[0]?.step == done.step
  expect after_lamps(done, [90]) == done and not done.can_prune(5)
}

test "a retrieved tool isn't lost when its loop is pruned" {
  var now = after_lamps(attempt_at([still(:key, -80.0, 20.0), still(:key, 60.0, 20.0)]), once_round)
  now.prune(5)
  expect after_lamps(now, [0]).retrieved() == 1
}

test "a shoot stops at the rim, and the water runs out" {
  now = after_lamps(attempt_at([still(:key, 200.0, 0.0)]), List.filled(13, 0))
  expect now.is_at_rim() and now.stem.tip().end == Vector { y: -304.0 }.spot()
  expect now.status() == :out_of_water and now.days_used() == 12
}

test "gear that's broken does nothing" {
  start = attempt_at([still(:key, 200.0, 0.0)], gear: Gear { brightest: 0 })
  expect after_lamps(start, [90, 90]).stem.segments.all(part => part.curl == 0)
}
