import ./tray { Bag, Settings }

const stock = seed.station_stock

// A segment whose middle is at (x, y), in millimeters, and which points at the top of the screen.
fn upright(x: F64, y: F64, curl: Curl = 0) -> Segment {
  Segment(Vector { x, y: y + 3.0 }.spot(), 0, curl)
}

fn lit_from(lamp: tray.Bearing) -> Conditions {
  Conditions { settings: Settings { lamp, brightness: 100 } }
}

const spinning = Conditions { settings: Settings { spin: 60 } }
const idle = Conditions { settings: Settings {} }

test "a segment turns toward the lamp, and more when it's nearer" {
  // Half light, square on, at level 4: 0.5 × 0.42° × 4 = 0.84°.
  expect 839 <= upright(-124.0, 0.0).response(lit_from(90), stock) <= 840
  expect -840 <= upright(124.0, 0.0).response(lit_from(270), stock) <= -839
  expect upright(250.0, 0.0).response(lit_from(90), stock) > 1600
  expect upright(0.0, 0.0).response(lit_from(0), stock) == 0
}

test "a segment turns toward the hub, and more at the rim" {
  // 1.208 g, square on, at level 4: 1.208 × 0.42° × 4 = 2.028°.
  expect upright(300.0, 0.0).response(spinning, stock) == -2028
  expect upright(-150.0, 0.0).response(spinning, stock) == 1014
  expect upright(0.0, 0.0).response(spinning, stock) == 0
}

test "a segment in a bag's shade doesn't feel the lamp, though its neighbor does" {
  shaded = Conditions { ..lit_from(90), bags: [Bag { center: Vector { x: 100.0 }, radius: 20.0 }] }
  expect upright(0.0, 0.0).response(shaded, stock) == 0
  expect upright(0.0, 40.0).response(shaded, stock) > 0
}

test "each of a seed's sensitivities scales its own term" {
  keen = Seed { light: 8, pull: 2, straightening: 1 }
  expect 1679 <= upright(-124.0, 0.0).response(lit_from(90), keen) <= 1680
  expect upright(300.0, 0.0).response(spinning, keen) == -1014
  expect upright(0.0, 0.0, curl: 10_000).response(idle, keen) == 9780
  expect upright(0.0, 0.0, curl: 10_000).response(idle, stock) == 8900
}

test "with no cues a segment straightens, and never overshoots" (curl: Curl, parent: Seed) {
  after = upright(50.0, 50.0, curl: curl).response(idle, parent)
  expect after * curl >= 0 and (curl == 0 or after.abs() < curl.abs())
}
