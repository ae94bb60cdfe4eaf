// The tray's two cues: the light from its lamp, and the pull from its spin.
import json { Json }
import math { tau }
import ./plane { Vector }

pub const radius = 300.0
pub const rail_radius = 326.0
pub const top_rpm = 60

// The lamp gives half of its light at this distance.
const half_light_distance = 450.0
const earth_gravity = 9807.0  // This is in millimeters a second, each second.

pub type Bearing = Int where 0 <= it < 360
pub type Percent = Int where 0 <= it <= 100
pub type Rpm = Int where 0 <= it <= top_rpm

// The sliders, the keys and the pointer all move a setting in steps of this many degrees, percent
// or rpm.
pub const notch = 5

// What the player chooses for a day.
pub data Settings { lamp: Bearing = 0, brightness: Percent = 0, spin: Rpm = 0 }
pub Settings is Json

// A stowage bag is strapped to the tray. It stops the light, but not the stem.
pub data Bag { center: Vector, radius: F64 }

pub data Conditions { settings: Settings, bags: List<Bag> = [] }

pub fn Settings.lamp_position(self) -> Vector { plane.toward(F64(@lamp)) * rail_radius }

// Points at the lamp. Its length is 1 right beside a lamp at full brightness.
pub fn Conditions.light_at(self, place: Vector) -> Vector {
  lamp = @settings.lamp_position()
  if @bags.any(bag => bag.is_between(place, lamp)) { return Vector {} }

  falloff = (lamp - place).length() / half_light_distance
  (lamp - place).with_length(F64(@settings.brightness) / 100.0 / (1.0 + falloff * falloff))
}

// Points away from the hub, and is measured in Earth gravities.
pub fn Conditions.pull_at(self, place: Vector) -> Vector {
  radians_a_second = F64(@settings.spin) * tau / 60.0
  place * (radians_a_second * radians_a_second / earth_gravity)
}

fn Bag.is_between(self, from: Vector, to: Vector) -> Bool {
  path = to - from
  share = (@center - from).dot(path) / max(path.dot(path), 1.0)
  (from.blend(to, share.clamp(0.0, 1.0)) - @center).length() < @radius
}
