import random
import ./tray { Bag, Settings }

const stock = seed.station_stock

// A segment whose middle is at (x, y), in millimeters, and which points at the top of the screen.
fn upright(x: F64, y: F64, curl: Curl = 0) -> Segment {
  Segment(Vector { x, y: y + 3.0 }.spot(), 0, curl)
}

fn lit_from(lamp: tray.Bearing) -> Conditions {
  Conditions { settings: Settings { lamp, brightness: 100 } }
}

const spinning = Conditions { settings: Settings { spin: 60 } }
const idle = Conditions { settings: Settings {} }

test "a segment turns toward the lamp, and more when it's nearer" {
  // Half light, square on, at level 4: 0.5 × 0.42° × 4 = 0.84°.
  expect 839 <= upright(-124.0, 0.0).response(lit_from(90), stock) <= 840
  expect -840 <= upright(124.0, 0.0).response(lit_from(270), stock) <= -839
  expect upright(250.0, 0.0).response(lit_from(90), stock) > 1600
  expect upright(0.0, 0.0).response(lit_from(0), stock) == 0
}

test "a segment turns toward the hub, and more at the rim" {
  // 1.208 g, square on, at level 4: 1.208 × 0.42° × 4 = 2.028°.
  expect upright(300.0, 0.0).response(spinning, stock) == -2028
  expect upright(-150.0, 0.0).response(spinning, stock) == 1014
  expect upright(0.0, 0.0).response(spinning, stock) == 0
}

test "a segment in a bag's shade doesn't feel the lamp, though its neighbor does" {
  shaded = Conditions { ..lit_from(90), bags: [Bag { center: Vector { x: 100.0 }, radius: 20.0 }] }
  expect upright(0.0, 0.0).response(shaded, stock) == 0
  expect upright(0.0, 40.0).response(shaded, stock) > 0
}

test "each of a seed's sensitivities scales its own term" {
  keen = Seed { light: 8, pull: 2, straightening: 1 }
  expect 1679 <= upright(-124.0, 0.0).response(lit_from(90), keen) <= 1680
  expect upright(300.0, 0.0).response(spinning, keen) == -1014
  expect upright(0.0, 0.0, curl: 10_000).response(idle, keen) == 9780
  expect upright(0.0, 0.0, curl: 10_000).response(idle, stock) == 8900
}

test "with no cues a segment straightens, and never overshoots" (curl: Curl, parent: Seed) {
  after = upright(50.0, 50.0, curl: curl).response(idle, parent)
  expect after * curl >= 0 and (curl == 0 or after.abs() < curl.abs())
}

// A segment whose middle is at (x, y), and which points along a bearing.
fn pointing(bearing: Int, x: F64, y: F64, curl: Curl) -> Segment {
  start = Vector { x, y } - plane.toward(F64(bearing)) * 3.0
  Segment(start.spot(), bearing * degree, curl)
}

test "light, pull and straightening add up, however a segment points or has turned" {
  // At (-124, 0) the lamp gives half light and the pull is 0.4992 g. The lamp and the hub are both
  // at 90°, so square on they'd turn it by 0.42° × (0.5 × 7 + 0.4992 × 2) = 1.8893°. Of a curl of
  // 5°, 1 - 0.022 × 3 is kept, which is 4.67°.
  both = Conditions { settings: Settings { lamp: 90, brightness: 100, spin: 60 } }
  parent = Seed { light: 7, pull: 2, straightening: 3 }
  laps = each(-2, 0, 3)
  curls = [0, 60, 135, 180, 240, 330].map(
    bearing => pointing(bearing + 360 * laps, -124.0, 0.0, 5000).response(both, parent)
  )
  expect curls == [6559, 5614, 3334, 2780, 3725, 6306]
}

test "a segment curls no tighter than 16°, either way, and can come back from there" {
  keen = Seed { light: 9, pull: 9, straightening: 1 }
  (side, lamp) = each((1, 90), (-1, 270))
  x = F64(side) * -124.0

  // Half light turns it by 0.5 × 0.42° × 9 = 1.89°, and it keeps 0.978 of its curl.
  expect upright(x, 0.0, curl: side * 14_400).response(lit_from(lamp), keen) == side * 15_973
  expect upright(x, 0.0, curl: side * 14_500).response(lit_from(lamp), keen) == side * 16_000
  expect upright(x, 0.0, curl: side * 16_000).response(lit_from(lamp), keen) == side * 16_000
  expect upright(x, 0.0, curl: side * 16_000).response(idle, keen) == side * 15_648
}

// The botanists' sine law, in degrees. It goes by angles where the code uses vectors, and shares no
// function or constant with it.
fn curl_by_sine_law(piece: Segment, settings: Settings, bags: [Bag], parent: Seed) -> F64 {
  x = F64(piece.start.x + piece.end.x) / 200.0
  y = F64(piece.start.y + piece.end.y) / 200.0
  heading = (F64(piece.heading) / 1000.0).to_radians()
  rail = F64(settings.lamp).to_radians()
  (to_lamp, distance) = polar(326.0 * rail.sin() - x, -326.0 * rail.cos() - y)
  (to_hub, radius) = polar(-x, -y)

  is_shaded = bags.any(bag => {
    (to_bag, gap) = polar(bag.center.x - x, bag.center.y - y)
    (ahead, aside) = (gap * (to_bag - to_lamp).cos(), gap * (to_bag - to_lamp).sin())
    gap < bag.radius or (0.0 < ahead < distance and aside.abs() < bag.radius)
  })

  strength = F64(settings.brightness) / 100.0 * 202_500.0 / (202_500.0 + distance * distance)
  light = if is_shaded { 0.0 } else { strength }
  speed = (F64(settings.spin) * 6.0).to_radians()
  pull = speed * speed * radius / 9807.0
  turn = F64(parent.light) * light * (to_lamp - heading).sin()
    + F64(parent.pull) * pull * (to_hub - heading).sin()
  kept = F64(piece.curl) / 1000.0 * (1.0 - 0.022 * F64(parent.straightening))
  (kept + 0.42 * turn).clamp(-16.0, 16.0)
}

fn polar(x: F64, y: F64) -> (F64, F64) { (x.atan2(-y), x.hypot(y)) }

test "a segment's response follows the sine law, all over the tray" (luck: u32) {
  var rng = random.new(luck)
  for _ in 0..50 {
    (x, y) = (rng.float() * 620.0 - 310.0, rng.float() * 620.0 - 310.0)
    piece = Segment(
      Vector { x, y }.spot(),
      rng.between(-2_000_000, 2_000_000),
      rng.between(-16_000, 16_000),
    )
    settings = Settings { lamp: rng.below(360), brightness: rng.below(101), spin: rng.below(61) }
    parent = Seed {
      light: rng.between(1, 9),
      pull: rng.between(1, 9),
      straightening: rng.between(1, 9),
    }

    bags = List.filled_by(rng.below(4), _ => Bag {
      center: plane.toward(rng.float() * 360.0) * (rng.float() * 240.0),
      radius: 20.0 + rng.float() * 40.0,
    })

    // The code drops any fraction of a thousandth.
    curl = F64(piece.response(Conditions { settings, bags }, parent)) / 1000.0
    expect (curl - curl_by_sine_law(piece, settings, bags, parent)).abs() < 0.001001
  }
}
