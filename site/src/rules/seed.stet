// What a plant inherits.
import json { Json }

pub const top_level = 9

pub type Level = Int where 1 <= it <= top_level

// How strongly a shoot turns to the light, rises against the pull, and straightens itself.
pub data Seed { light: Level, pull: Level, straightening: Level }
pub Seed is Json

pub const station_stock = Seed { light: 4, pull: 4, straightening: 5 }
