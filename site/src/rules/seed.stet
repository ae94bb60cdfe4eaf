// What a plant inherits.
import json { Json }
import random

pub const top_level = 9

pub type Level = Int where 1 <= it <= top_level

// How strongly a shoot turns to the light, rises against the pull, and straightens itself.
pub data Seed { light: Level, pull: Level, straightening: Level }
pub Seed is Json

pub const station_stock = Seed { light: 4, pull: 4, straightening: 5 }

pub fn Seed.is_close_to(self, parent: Seed) -> Bool {
  (@light - parent.light).abs() <= 2
    and (@pull - parent.pull).abs() <= 2
    and (@straightening - parent.straightening).abs() <= 2
}

pub spec fn are_all_different(seeds: [Seed]) -> Bool {
  every later in 0..seeds.size {
    every earlier in 0..later { seeds[earlier] != seeds[later] }
  }
}

// A pod has four seeds. One leans to the light, one to the pull, one to curling and one to
// stiffness, so that a breeder can always make progress. Their other traits wander by luck.
pub fn Seed.pod(self, luck: Int) -> List<Seed> {
  claim never panics
  claim result.size == 4 and are_all_different(result)
  claim every child in result { child.is_close_to(self) }
  claim result[0].light == min(@light + 2, top_level)
    and result[1].pull == min(@pull + 2, top_level)
  claim result[2].straightening == max(@straightening - 2, 1)
  claim result[3].straightening == min(@straightening + 2, top_level)

  var rng = random.new(luck)
  var seeds: List<Seed> = [
    Seed { ..@varied(edit rng), light: shifted(@light, 2) },
    Seed { ..@varied(edit rng), pull: shifted(@pull, 2) },
    Seed { ..@varied(edit rng), straightening: shifted(@straightening, -2) },
    Seed { ..@varied(edit rng), straightening: shifted(@straightening, 2) },
  ]

  seeds[1] = @unrepeated(seeds, 1)
  seeds[2] = @unrepeated(seeds, 2)
  seeds[3] = @unrepeated(seeds, 3)
  seeds
}

// The seed for a place in the pod. A repeat of an earlier one gets another level of light, as near
// to its parent's as it can, since only the first seed leans that way.
fn Seed.unrepeated(self, seeds: [Seed], place: Int) -> Seed {
  claim if seeds[..place].has(seeds[place]) {
    not seeds.has(result)
  } else {
    result == seeds[place]
  }

  if not seeds[..place].has(seeds[place]) { return seeds[place] }
  for change in [0, 1, -1, 2, -2] {
    other = Seed { ..seeds[place], light: shifted(@light, change) }
    if not seeds.has(other) { return other }
  }

  // There are at least three levels to try, and the last two seeds never straighten alike.
  panic("at most two seeds in a pod differ in light alone")
}

fn Seed.varied(self, edit rng: random.Rng) -> Seed {
  Seed {
    light: shifted(@light, rng.below(3) - 1),
    pull: shifted(@pull, rng.below(3) - 1),
    straightening: shifted(@straightening, rng.below(3) - 1),
  }
}

fn shifted(level: Level, change: Int) -> Level { (level + change).clamp(1, top_level) }

pub fn Seed.name(self) -> Text {
  if self == station_stock { return "Station stock" }
  "{habit(@straightening)} {strain(@light - @pull)}"
}

table habit(straightening: Level) -> Str {
  1..=3 => "Curly"
  4..=6 => "Supple"
  else  => "Stiff"
}

fn strain(light_over_pull: Int) -> Str {
  if light_over_pull > 0 {
    "sunchaser"
  } else if light_over_pull < 0 {
    "plumbline"
  } else {
    "rambler"
  }
}

test "a seed is named for its leanings" {
  expect Seed { light: 7, pull: 4, straightening: 3 }.name() == "Curly sunchaser"
  expect Seed { light: 2, pull: 4, straightening: 7 }.name() == "Stiff plumbline"
  expect Seed { light: 5, pull: 5, straightening: 4 }.name() == "Supple rambler"
}
