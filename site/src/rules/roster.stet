// The missions, in the order that they teach the game.
import json { Json }
import random
import ./mission { Gear, Mission }
import ./plane { Vector }
import ./tool { Kind, Tool }
import ./tray { Bag }

pub table Job     | title: Str {
  first_light     | "First light"
  loose_spanner   | "A loose spanner"
  lights_out      | "Lights out"
  jammed_rail     | "The jammed rail"
  cargo_day       | "Cargo day"
  two_at_once     | "Two at once"
  runaway         | "The runaway"
  brownout        | "Brownout"
  spring_cleaning | "Spring cleaning"
  open_tray       | "Open tray"
}

pub Job is Json

pub fn Job.following(self) -> Job { Job.all.get(Int(self) + 1) else :open_tray }

// Read this before you change a tray. A save holds a diary and not a stem, so moving a root, a bag
// or a tool would grow saved plants differently: hardened stem could bend, and a catch come loose.
// So each diary names the edition of the trays that it's grown on, and a change takes a new one.
//
// - The two editions differ only in Cargo day, where the first has a bag at the top.
// - Every sowing, demonstration and map is on the second.
// - A save that names no edition was grown on the first. It's carried over to the second as it's
//   read, unless that would change its plant.
// - A release that knows nothing of editions drops the name, so going back to one puts any plant on
//   the first.
//
// editions.stet moves plants between the two, and cuts.stet allows for their having moved. Both
// take it that there are just two.
pub type Edition = first | second
pub Edition is Json

// Only the open tray depends on `luck`.
pub fn Job.mission(self, luck: u32, edition: Edition = :second) -> Mission {
  match self {
    :first_light => Mission {
      root: at(-40, 215),
      sprout_bearing: 0,
      tools: [bobbing(:mug, 30, 5, reach: 5)],
      gear: Gear { fastest: 0 },
      par_days: 9,
      water_days: 20,
    }
    :loose_spanner => Mission {
      root: at(150, 180),
      sprout_bearing: 340,
      tools: [bobbing(:spanner, -50, -70, reach: 30)],
      gear: Gear { fastest: 0 },
      par_days: 11,
      water_days: 22,
    }
    :lights_out => Mission {
      root: at(0, 220),
      sprout_bearing: 55,
      tools: [bobbing(:torch, -105, -75, reach: 10)],
      gear: Gear { rail_span: 0, brightest: 0 },
      par_days: 12,
      water_days: 24,
    }
    :jammed_rail => Mission {
      root: at(-190, 130),
      sprout_bearing: 30,
      tools: [bobbing(:whistle, 60, -135, reach: 12)],
      gear: Gear { rail_start: 270, rail_span: 180 },
      par_days: 11,
      water_days: 24,
    }
    :cargo_day => Mission {
      root: at(120, 200),
      sprout_bearing: 330,
      tools: [bobbing(:key, -70, -50, reach: 12)],
      bags: [
        Bag {
          center: if edition == :first { at(-40, -205) } else { at(-180, -125) },
          radius: 50.0,
        },
        Bag { center: at(-190, 75), radius: 46.0 },
        Bag { center: at(135, -45), radius: 52.0 },
      ],
      par_days: 10,
      water_days: 24,
    }
    :two_at_once => Mission {
      root: at(0, 235),
      sprout_bearing: 0,
      tools: [bobbing(:scissors, 95, 20, reach: 12), bobbing(:mug, -105, -20, reach: 14)],
      par_days: 15,
      water_days: 30,
    }
    :runaway => Mission {
      root: at(-150, 180),
      sprout_bearing: 40,
      tools: [
        Tool {
          kind: :spanner,
          center: at(10, -20),
          start: at(170, -60),
          swing: at(35, 110),
          lap_days: 7.0,
        },
      ],
      par_days: 9,
      water_days: 24,
    }
    :brownout => Mission {
      root: at(-90, 210),
      sprout_bearing: 10,
      tools: [bobbing(:torch, 40, 0, reach: 14)],
      gear: Gear { brightest: 35, fastest: 15 },
      par_days: 10,
      water_days: 24,
    }
    :spring_cleaning => Mission {
      root: at(0, 240),
      sprout_bearing: 0,
      tools: [
        bobbing(:key, 120, 90, reach: 12),
        bobbing(:scissors, 105, -115, reach: 16),
        bobbing(:whistle, -105, -120, reach: 12),
        bobbing(:mug, -130, 80, reach: 18),
      ],
      bags: [Bag { center: at(0, -10), radius: 38.0 }],
      par_days: 26,
      water_days: 40,
    }
    :open_tray => scattered(luck)
  }
}

fn at(x: Int, y: Int) -> Vector { Vector { x: F64(x), y: F64(y) } }

// A tool that stays within `reach` millimeters of one place. Heavier ones are slower.
fn bobbing(kind: Kind, x: Int, y: Int, reach: Int) -> Tool {
  Tool {
    kind,
    center: at(x, y),
    start: at(reach, 0),
    swing: at(0, reach) * 0.6,
    lap_days: F64(kind.handle_radius),
  }
}

// Three tools, each in its own third of the tray, with room for a loop round it.
fn scattered(luck: u32) -> Mission {
  var rng = random.new(luck)
  turn = rng.between(0, 359)
  var tools = List<Tool>()
  for i, kind in rng.sample(Kind.all, 3) {
    bearing = F64(turn + 60 + i * 120 + rng.between(-20, 20))
    place = plane.toward(bearing) * F64(rng.between(80, 170))
    tools.push(Tool { ..bobbing(kind, 0, 0, reach: rng.between(8, 30)), center: place })
  }

  root = plane.toward(F64(turn)) * 235.0
  Mission { root, sprout_bearing: (turn + 180) % 360, tools, par_days: 24, water_days: 40 }
}
