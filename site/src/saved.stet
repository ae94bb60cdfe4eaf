// The logbook, in the browser's storage.
import storage
import ./game
import ./rules/attempt { Attempt }
import ./rules/diary { Diary }
import ./rules/logbook { Logbook }
import ./rules/seed { Seed }

// If another tab makes a move, this one takes up that tab's plant.
live slot = storage.slot("seedling-in-orbit", Logbook {}, on.outside_change: game.resume())

pub live book = @slot.value

pub fn record(entry: Diary, plant: Attempt) { @slot.change(it => it.record(entry, plant)) }
pub fn save_seed(child: Seed, plant: Attempt) { @slot.change(it => it.save_seed(child, plant)) }
pub fn sow(fresh: Diary) { @slot.change(it => it.sow(fresh)) }
