// How a saved plant gets from one edition of its tray to the other. roster.stet explains editions.
import ./attempt { Attempt }
import ./diary { Diary }
import ./roster { Edition }

pub fn other_than(edition: Edition) -> Edition {
  if edition == :first { :second } else { :first }
}

// Puts a diary that was saved on the first edition on the second, unless that changes its plant.
pub fn carried_over(entry: Diary) -> Diary {
  spec as_saved = Diary { ..entry, edition: :first }
  spec moved = Diary { ..entry, edition: :second }
  claim result == as_saved or result == moved

  // The player finds the plant that they left.
  claim every left: Attempt {
    every found: Attempt {
      if as_saved.leads_to(left) and result.leads_to(found) { has_same_growth(left, found) }
    }
  }

  // The bag is moved whenever it can be.
  claim every left: Attempt {
    every found: Attempt {
      if as_saved.leads_to(left) and moved.leads_to(found) and has_same_growth(left, found) {
        result == moved
      }
    }
  }

  (first, second) = (Diary { ..entry, edition: :first }, Diary { ..entry, edition: :second })
  if entry.job != :cargo_day { return second }

  (was, now) = (first.replay(), second.replay())
  if was.stem == now.stem and was.step == now.step and was.catches == now.catches {
    second
  } else {
    first
  }
}

spec fn has_same_growth(was: Attempt, now: Attempt) -> Bool {
  now.stem.segments == was.stem.segments
    and now.stem.hardened == was.stem.hardened
    and now.catches == was.catches
    and now.step == was.step
}

// Whether the plant could have come to its edition from the other one, after the move at `index`.
pub fn could_have_switched_after(entry: Diary, index: Int) -> Bool {
  // Going back to an old release puts any plant on the first.
  if entry.edition == :first { return true }

  // Only being carried over puts one on the second. The diary doesn't say when that was, so this
  // tries it as it stood after that move, and after each later one.
  for last in reverse index..entry.moves.size {
    as_it_stood = Diary { ..entry, moves: copy entry.moves[..=last] }
    if carried_over(as_it_stood).edition == :second { return true }
  }

  false
}
