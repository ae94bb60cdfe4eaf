// The logbook, in the browser's storage.
import storage
import ./game
import ./notice
import ./rules/diary { Move }
import ./rules/logbook { Logbook }
import ./rules/planting { Planting }
import ./rules/roster { Job }
import ./rules/seed { Seed }

// If another tab makes a move, this one takes up that tab's plant.
live slot = storage.slot("seedling-in-orbit", Logbook(), on.outside_change: game.resume())

pub live book = @slot.value

pub fn record(move: Move, outcome: Planting) -> Bool { change(it => it.record(move, outcome)) }

pub fn save_seed(child: Seed, seen: Planting) { _ = change(it => it.save_seed(child, seen)) }

pub fn sow(given_up: Planting, job: Job, luck: u32, kind: Seed) {
  _ = change(it => it.sow(given_up, job, luck, kind))
}

// `make_change` returns false if it was meant for a plant that's out of date.
fn change(make_change: pure fn(edit Logbook) -> Bool) -> Bool {
  claim result or notice.tell_of_drop called

  is_accepted = @slot.change(make_change)
  if is_accepted { notice.clear() } else { notice.tell_of_drop() }
  is_accepted
}
