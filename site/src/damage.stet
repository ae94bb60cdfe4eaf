// Finds damage in the stored logbook, tells the player of it, and keeps a copy of its text.
import json
import ./notice
import ./rules/salvage { Loss }
import ./saved { slot_key }

// A stored text, and what can't be read from it.
pub data Reading { text: Text, lost: List<Loss> }

// Damaged text stays in the storage until the next save, but the player is only told of it once.
var told_of: Reading? = none

var latest_reading: Reading? = none

task check_on_opening {
  // A screen reader only announces a notice that's added to a page that's already there.
  await next_draw()
  check()
}

pub fn check() {
  damage = stored_damage()
  if damage != @told_of { report(damage) }
}

// How things stood just before a save. A tab that was asleep may first meet the damage then.
pub data Rescue { damage: Reading?, is_news: Bool, is_only_copy: Bool }

// Sets any damaged text aside, before a save overwrites it.
pub fn rescue() -> Rescue {
  damage = stored_damage()
  is_only_copy = damage is some(found) and not set_aside(found.text)
  Rescue { damage, is_news: damage != @told_of, is_only_copy }
}

// Gives the notices that a rescue calls for, once its save has been tried.
pub fn tell_of(rescue: Rescue) {
  if rescue.is_news { report(rescue.damage) }

  // A storage that had no room for a copy may still have taken the save in its place.
  if rescue.is_only_copy and stored_text() != rescue.damage?.text { notice.tell_of_no_copy() }
}

fn report(damage: Reading?) {
  @told_of = damage
  if damage is some(found) { notice.tell_of_loss(found.lost) }
}

fn stored_text() -> Text? { Storage.get(:local, slot_key) }

fn stored_damage() -> Reading? {
  text = try stored_text()
  lost = lost_from(text)
  if lost.is_empty() { none } else { Reading { text, lost } }
}

// Reading a save can mean growing its plant again, which is too slow for each move of a drag. So a
// text is only read once, and what this tab would write isn't read at all.
fn lost_from(text: Str) -> List<Loss> {
  if @latest_reading is some(reading) and reading.text == text { return reading.lost }
  if text == json.encode(saved.book) { return [] }

  lost = salvage.read(text).lost
  @latest_reading = Reading { text, lost }
  lost
}

// A slot only does this for text that it gets nothing from. These are the keys that it would use.
// Returns false if there's no room.
fn set_aside(text: Str) -> Bool {
  var aside = "{slot_key}.unread", number = 1
  while Storage.get(:local, aside) is some(earlier) {
    if earlier == text { return true }
    number += 1
    aside = "{slot_key}.unread.{number}"
  }

  Storage.set(:local, aside, text)
}
