// Whether a saved diary's cuts are ones that a player made. A replay skips a cut that the plant
// doesn't allow, so a damaged one would otherwise go unnoticed, and give another stem.
import ./attempt { Attempt }
import ./diary { Diary, after_move, after_moves, known_sprout }
import ./editions
import ./roster { Edition }

// Whether this move is a cut that the plant of its time wouldn't allow, on that edition's tray.
spec fn is_skipped(entry: Diary, at: Int, edition: Edition) -> Bool {
  entry.moves.get(at) is some(:prune(keep))
    and after_moves(known_sprout(entry.job, entry.luck, edition, entry.seed), entry.moves[..at])
      is some(plant)
    and not plant.can_prune(keep)
}

pub spec fn has_cut_that_no_tray_allows(entry: Diary) -> Bool {
  any at in 0..entry.moves.size {
    is_skipped(entry, at, :first) and is_skipped(entry, at, :second)
  }
}

// Each cut has to be possible on the plant's own tray, or else on the other edition's, if the plant
// could have switched since. The claims cover the two clear cases, and the one between is tested.
pub fn could_have_been_saved(entry: Diary) -> Bool {
  claim if result { not has_cut_that_no_tray_allows(entry) }
  claim if (every at in 0..entry.moves.size { not is_skipped(entry, at, entry.edition) }) { result }

  skipped = skipped_on(entry, entry.edition)
  latest = skipped.last() else return true
  skipped_on_other = skipped_on(entry, editions.other_than(entry.edition))
  if skipped.any(at => skipped_on_other.has(at)) { return false }
  editions.could_have_switched_after(entry, latest)
}

// Where the skipped cuts are among the moves. The days after the last cut needn't be grown.
fn skipped_on(entry: Diary, edition: Edition) -> List<Int> {
  claim every at: Int { result.has(at) == is_skipped(entry, at, edition) }

  last_cut = entry.moves.find_last_where(move => move is :prune(_)) else return []
  var plant = Attempt(entry.job.mission(entry.luck, edition: edition), entry.seed)
  var skipped = List<Int>()
  for made in 0..=last_cut {
    invariant identical(
      after_moves(known_sprout(entry.job, entry.luck, edition, entry.seed), entry.moves[..made]),
      some(plant),
    )
    invariant every at: Int {
      skipped.has(at) == (at < made and is_skipped(entry, at, edition))
    }

    if entry.moves[made] is :prune(keep) and not plant.can_prune(keep) { skipped.push(made) }
    plant = after_move(plant, entry.moves[made])
  }

  skipped
}
