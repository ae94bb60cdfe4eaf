// The logbook, in the browser's storage.
import storage
import ./game
import ./rules/attempt { Attempt }
import ./rules/diary { Diary }
import ./rules/logbook { Logbook }

// If another tab makes a move, this one takes up that tab's plant.
live slot = storage.slot("seedling-in-orbit", Logbook {}, on.outside_change: game.resume())

pub live book = @slot.value

pub fn record(entry: Diary, plant: Attempt) { @slot.change(it => it.record(entry, plant)) }
