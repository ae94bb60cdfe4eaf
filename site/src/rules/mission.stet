// What a mission gives the player, and asks of them.
import ./plane { Vector }
import ./tool { Tool }
import ./tray { Bag, Bearing, Percent, Rpm, Settings }

// How much of the tray is working. The lamp can travel `rail_span` degrees clockwise from
// `rail_start`.
pub data Gear {
  rail_start: Bearing = 0,
  rail_span: Bearing = 359,
  brightest: Percent = 100,
  fastest: Rpm = tray.top_rpm,
}

pub data Mission {
  root: Vector,
  sprout_bearing: Bearing,
  tools: List<Tool>,
  bags: List<Bag> = [],
  gear: Gear = Gear {},
  par_days: Int,
  water_days: Int,
}

pub fn Gear.reaches(self, lamp: Bearing) -> Bool {
  (lamp - @rail_start).floor_mod(360) <= @rail_span
}

pub fn Gear.allows(self, settings: Settings) -> Bool {
  @reaches(settings.lamp) and settings.brightness <= @brightest and settings.spin <= @fastest
}

// The nearest settings that the gear can manage.
pub fn Gear.limit(self, wanted: Settings) -> Settings {
  claim @allows(result)
  claim if @allows(wanted) { result == wanted }

  Settings {
    lamp: @nearest_on_rail(wanted.lamp),
    brightness: min(wanted.brightness, @brightest),
    spin: min(wanted.spin, @fastest),
  }
}

fn Gear.nearest_on_rail(self, lamp: Bearing) -> Bearing {
  if @reaches(lamp) { return lamp }

  rail_end = (@rail_start + @rail_span).floor_mod(360)
  is_nearer_end = (lamp - rail_end).floor_mod(360) < (@rail_start - lamp).floor_mod(360)
  if is_nearer_end { rail_end } else { @rail_start }
}

// The stars for retrieving every tool in this many days.
pub fn Mission.stars(self, days: Int) -> Int {
  if days <= @par_days { 3 } else if days <= @par_days + @par_days / 2 { 2 } else { 1 }
}

test "a lamp that's pushed off its rail stops at the nearer end" {
  top_half = Gear { rail_start: 270, rail_span: 180, brightest: 40, fastest: 0 }
  expect [0, 90, 100, 179, 181, 270].map(lamp => top_half.limit(Settings { lamp }).lamp)
    == [0, 90, 90, 90, 270, 270]
  expect top_half.limit(Settings { brightness: 90, spin: 30 }) == Settings { brightness: 40 }
}

test "par earns three stars, and half as long again earns two" {
  easy = Mission { root: Vector {}, sprout_bearing: 0, tools: [], par_days: 8, water_days: 20 }
  expect [7, 8, 9, 12, 13, 20].map(days => easy.stars(days)) == [3, 3, 2, 2, 1, 1]
}
