const hub = Vector {}

test "light points at the lamp, and fades with distance and with the dimmer" {
  full = Conditions { settings: Settings { lamp: 90, brightness: 100 } }
  light = full.light_at(Vector { x: 326.0 - 450.0 })
  expect light.x.is_near(0.5, 1e-9) and light.y.abs() < 1e-9
  expect full.light_at(Vector { x: 290.0 }).length() > 0.99
  expect full.light_at(Vector { x: 200.0, y: 100.0 }).y < 0.0

  dim = Conditions { settings: Settings { lamp: 90, brightness: 40 } }
  expect dim.light_at(Vector { x: 326.0 - 450.0 }).x.is_near(0.2, 1e-9)
}

test "a bag shades what's behind it or under it, and nothing else" {
  shaded = Conditions {
    settings: Settings { lamp: 0, brightness: 100 },
    bags: [Bag { center: Vector { y: -100.0 }, radius: 30.0 }],
  }

  expect shaded.light_at(hub) == Vector {}
  expect shaded.light_at(Vector { y: -110.0 }) == Vector {}
  expect shaded.light_at(Vector { y: -140.0 }).length() > 0.5
  expect shaded.light_at(Vector { x: 60.0 }).length() > 0.5
}

test "the pull points outward, and grows with the radius and the square of the spin" {
  fast = Conditions { settings: Settings { spin: 60 } }
  slow = Conditions { settings: Settings { spin: 30 } }

  // One turn a second, 0.3 m out, is 4π² × 0.3 = 11.84 m/s², or 1.208 g.
  expect fast.pull_at(Vector { x: 300.0 }).x.is_near(1.208, 0.001)
  expect fast.pull_at(Vector { y: -150.0 }).y.is_near(-0.604, 0.001)
  expect slow.pull_at(Vector { x: 300.0 }).x.is_near(0.302, 0.001)
  expect fast.pull_at(hub) == Vector {}
}

test "a still tray has no pull, and a dark lamp no light" (lamp: Bearing, x: i8, y: i8) {
  idle = Conditions { settings: Settings { lamp } }
  place = Vector { x: F64(x), y: F64(y) } * 2.5
  expect idle.pull_at(place).length() == 0.0 and idle.light_at(place).length() == 0.0
}
