// The logbook, in the browser's storage.
import storage
import ./game
import ./rules/diary { Move }
import ./rules/logbook { Logbook }
import ./rules/planting { Planting }
import ./rules/roster { Job }
import ./rules/seed { Seed }

// If another tab makes a move, this one takes up that tab's plant.
live slot = storage.slot("seedling-in-orbit", Logbook(), on.outside_change: game.resume())

pub live book = @slot.value

pub fn record(move: Move, outcome: Planting) -> Bool {
  @slot.change(it => it.record(move, outcome))
}

pub fn save_seed(child: Seed, seen: Planting) { @slot.change(it => it.save_seed(child, seen)) }

pub fn sow(given_up: Planting, job: Job, luck: u32, kind: Seed) {
  @slot.change(it => it.sow(given_up, job, luck, kind))
}
