// A standard trial of a seed, which is shown on its packet.
import ./plane { Spot, Vector }
import ./seed { Seed }
import ./stem { Stem }
import ./tray { Conditions, Settings }

// Both sprouts start here, pointing up. The lamp is to their left, and the hub is to their right.
pub const root = Vector { x: -150.0, y: 30.0 }

pub fn in_light(parent: Seed) -> List<Spot> {
  grown(parent, Settings { lamp: 270, brightness: 25 })
}

pub fn in_spin(parent: Seed) -> List<Spot> { grown(parent, Settings { spin: 36 }) }

fn grown(parent: Seed, settings: Settings) -> List<Spot> {
  var sprout = Stem(root.spot(), 0)
  for _ in 0..20 { sprout.bend(Conditions { settings }, parent) }

  sprout.joints()
}

test "a keener seed leans further, and a stiffer one less" {
  stock = seed.station_stock
  expect in_light(Seed { ..stock, light: 6 })[15].x < in_light(stock)[15].x < root.spot().x
  expect in_spin(Seed { ..stock, pull: 6 })[15].x > in_spin(stock)[15].x > root.spot().x
  expect in_light(Seed { ..stock, straightening: 7 })[15].x > in_light(stock)[15].x
}
