// The logbook, in the browser's storage.
import json
import storage
import ./game
import ./notice
import ./rules/diary { Diary, Move }
import ./rules/logbook { Logbook }
import ./rules/plan { Plan }
import ./rules/planting { Planting }
import ./rules/roster { Job }
import ./rules/salvage { Loss }
import ./rules/seed { Seed }

const slot_key = "seedling-in-orbit"

// If another tab makes a move or a plan, this one takes up that tab's.
live slot = storage.slot(slot_key, Logbook(), from_text: book_in, on.outside_change: {
  game.catch_up()
  look_for_damage()
})

pub live book = @slot.value

// Damaged text stays in the storage until the next save, but the player is only told of it once.
data Damage { text: Text, lost: List<Loss> }

var known_damage: Damage? = none

// The last text that was read with nothing lost.
var sound_text: Text? = none

task check_on_opening {
  // A screen reader only announces a notice that's added to a page that's already there.
  await next_draw()
  look_for_damage()
}

// This leaves the notices up, or the rest of a drag would take down the one for its dropped start.
pub fn replan(days: Plan, seen: Diary, seen_plan: Plan) -> Bool {
  change(it => it.replan(days, seen, seen_plan), clears_notices: false)
}

pub fn record(move: Move, outcome: Planting, seen_plan: Plan) -> Bool {
  change(it => it.record(move, outcome, seen_plan))
}

pub fn save_seed(child: Seed, seen: Planting) { _ = change(it => it.save_seed(child, seen)) }

pub fn sow(given_up: Planting, job: Job, luck: u32, kind: Seed, is_from_tin: Bool) {
  _ = change(it => it.sow(given_up, job, luck, kind, is_from_tin: is_from_tin))
}

// `make_change` returns false if it was meant for a plant or a plan that's out of date.
fn change(make_change: pure fn(edit Logbook) -> Bool, clears_notices: Bool = true) -> Bool {
  claim result or notice.tell_of_drop called

  // A tab that was asleep may first meet the damage here, and its move mustn't hide that.
  damage = stored_damage()
  is_news = damage != @known_damage
  is_only_copy = damage is some(found) and not set_aside(found.text)
  is_accepted = @slot.change(make_change)

  // The slot doesn't save a change that changes nothing, such as starting a sprout over.
  if is_accepted and damage is not none { _ = Storage.set(:local, slot_key, json.encode(@book)) }
  if not is_accepted { notice.tell_of_drop() } else if clears_notices { notice.clear() }
  if is_news { report(damage) }

  // A storage that has no room for a copy may still take the save in its place.
  if is_only_copy and Storage.get(:local, slot_key) != damage?.text { notice.tell_of_no_copy() }
  is_accepted
}

fn book_in(text: Str) -> Logbook? { salvage.read(text).book }

fn stored_damage() -> Damage? {
  text = try Storage.get(:local, slot_key)

  // Reading a save can mean growing its plant again, which is too slow for each move of a drag.
  if text == @sound_text or text == json.encode(@book) { return none }
  if @known_damage is some(known) and known.text == text { return known }

  lost = salvage.read(text).lost
  if not lost.is_empty() { return Damage { text, lost } }
  @sound_text = text
  none
}

fn look_for_damage() {
  damage = stored_damage()
  if damage != @known_damage { report(damage) }
}

fn report(damage: Damage?) {
  @known_damage = damage
  if damage is some(found) { notice.tell_of_loss(found.lost) }
}

// A slot only does this for text that it gets nothing from. These are the keys that it would use.
// Returns false if there's no room.
fn set_aside(text: Str) -> Bool {
  var aside = "{slot_key}.unread", number = 1
  while Storage.get(:local, aside) is some(earlier) {
    if earlier == text { return true }
    number += 1
    aside = "{slot_key}.unread.{number}"
  }

  Storage.set(:local, aside, text)
}
