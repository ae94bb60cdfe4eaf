// How the ground crew did each mission. Players can watch these, and they show that par is fair.
import ./roster { Job }
import ./seed { Seed }
import ./tray { Settings }

pub fn seed_for(job: Job) -> Seed {
  if job == :brownout { Seed { light: 8, pull: 4, straightening: 4 } } else { seed.station_stock }
}

// The settings for each day. The open tray has none, since it's different every time.
pub fn days(job: Job) -> List<Settings> {
  settings: List<(Int, Int, Int)> = match job {
    :first_light => [
      (0, 100, 0), (0, 100, 0), (0, 100, 0), (60, 100, 0), (120, 100, 0), (180, 100, 0),
      (240, 100, 0), (300, 100, 0),
    ]
    :loose_spanner => [
      (300, 100, 0), (285, 100, 0), (285, 100, 0), (270, 100, 0), (315, 100, 0), (30, 100, 0),
      (105, 100, 0), (180, 100, 0), (240, 100, 0),
    ]
    :lights_out => [
      (0, 0, 50), (0, 0, 55), (0, 0, 60), (0, 0, 60), (0, 0, 60), (0, 0, 60), (0, 0, 60),
      (0, 0, 60), (0, 0, 60), (0, 0, 60), (0, 0, 60),
    ]
    :jammed_rail => [
      (345, 100, 30), (45, 100, 30), (45, 100, 30), (45, 100, 30), (60, 100, 45), (15, 100, 30),
      (345, 100, 60), (90, 100, 60),
    ]
    :cargo_day => [
      (285, 100, 0), (330, 100, 0), (330, 100, 0), (15, 100, 0), (270, 100, 0), (180, 100, 60),
      (105, 100, 45),
    ]
    :two_at_once => [
      (330, 100, 45), (345, 100, 60), (45, 100, 30), (90, 100, 30), (165, 100, 60), (225, 100, 60),
      (300, 100, 30), (330, 100, 30), (345, 100, 0), (270, 100, 0), (195, 100, 30), (120, 100, 60),
    ]
    :runaway => [
      (120, 100, 0), (60, 100, 0), (45, 100, 0), (30, 100, 0), (75, 100, 0), (135, 100, 0),
      (210, 100, 45), (270, 100, 45),
    ]
    :brownout => [
      (135, 35, 15), (120, 35, 15), (45, 35, 15), (345, 35, 15), (270, 35, 0), (195, 35, 0),
      (135, 35, 0), (105, 35, 0),
    ]
    :spring_cleaning => [
      (45, 100, 45), (60, 100, 45), (105, 100, 45), (165, 100, 45), (225, 100, 45), (285, 100, 60),
      (0, 100, 60), (45, 100, 60), (120, 100, 60), (120, 100, 60), (30, 100, 60), (345, 100, 60),
      (285, 100, 60), (225, 100, 0), (210, 100, 0), (285, 100, 0), (0, 100, 60), (15, 100, 60),
      (285, 100, 60), (270, 100, 45), (255, 100, 45), (255, 100, 0), (195, 100, 0), (120, 100, 0),
      (105, 100, 0),
    ]
    :open_tray => []
  }

  settings.map(((lamp, brightness, spin)) => Settings { lamp, brightness, spin })
}
