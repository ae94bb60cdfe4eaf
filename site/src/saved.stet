// The logbook, in the browser's storage.
import json
import storage
import ./damage
import ./game
import ./notice
import ./rules/diary { Diary, Move }
import ./rules/logbook { Logbook }
import ./rules/plan { Plan }
import ./rules/planting { Planting }
import ./rules/roster { Job }
import ./rules/salvage
import ./rules/seed { Seed }

pub const slot_key = "seedling-in-orbit"

// If another tab makes a move or a plan, this one takes up that tab's.
live slot = storage.slot(slot_key, Logbook(), from_text: book_in, on.outside_change: {
  game.catch_up()
  damage.check()
})

pub live book = @slot.value

// This leaves the notices up, or the rest of a drag would take down the one for its dropped start.
pub fn replan(days: Plan, seen: Diary, seen_plan: Plan) -> Bool {
  change(it => it.replan(days, seen, seen_plan), clears_notices: false)
}

pub fn record(move: Move, outcome: Planting, seen_plan: Plan) -> Bool {
  change(it => it.record(move, outcome, seen_plan))
}

pub fn save_seed(child: Seed, seen: Planting) { _ = change(it => it.save_seed(child, seen)) }

pub fn sow(given_up: Planting, job: Job, luck: u32, kind: Seed, is_from_tin: Bool) {
  _ = change(it => it.sow(given_up, job, luck, kind, is_from_tin: is_from_tin))
}

// `make_change` returns false if it was meant for a plant or a plan that's out of date.
fn change(make_change: pure fn(edit Logbook) -> Bool, clears_notices: Bool = true) -> Bool {
  claim result or notice.tell_of_drop called

  // This comes first, since saving overwrites any damaged text.
  rescue = damage.rescue()
  is_accepted = @slot.change(make_change)
  if is_accepted and rescue.damage is not none { overwrite_damage() }
  if not is_accepted { notice.tell_of_drop() } else if clears_notices { notice.clear() }

  // This comes last, so that the change which met the damage doesn't clear the notices of it.
  damage.tell_of(rescue)
  is_accepted
}

// The slot doesn't save a change that changes nothing, such as starting a sprout over, and the
// damage would then be found again on the next visit.
fn overwrite_damage() { _ = Storage.set(:local, slot_key, json.encode(@book)) }

fn book_in(text: Str) -> Logbook? { salvage.read(text).book }
