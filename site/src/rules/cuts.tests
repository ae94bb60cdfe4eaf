import json
import ./demonstration
import ./diary { Move }
import ./logbook { Logbook }
import ./roster { Job }
import ./salvage { Salvage, read }
import ./sample_saves { save_with, without_part }
import ./samples { tended }
import ./tray { Settings }

const dark = Settings {}

type Moves = List<Move> where it.size <= 8

test "any cut that keeps some stem and cuts some off is intact, and any other loses the plant" (
  job: Job,
  luck: u32,
  moves: Moves,
) {
  set_time_limit(120s)

  played = tended(Diary { job, luck }, moves)
  if played.plant.status() != :growing { return }
  size = played.plant.stem.segments.size
  for keep in [-1, 0, 1, size - 1, size] {
    entry = Diary { ..played.diary, moves: played.diary.moves + [:prune(keep), :grow(dark)] }
    text = save_with(entry)
    intact = Salvage { book: json.decode<Logbook>(text), lost: [] }
    for written in [copy text, json.pretty(text)] {
      expect read(written) == if 1 <= keep < size { copy intact } else { without_part(0) }
    }
  }
}

test "a saved cut after the plant has finished loses it, whether it won or ran dry" {
  (job, days) =
    each((Job.cargo_day, demonstration.days(:cargo_day)), (Job.first_light, List.filled(20, dark)))
  moves = days.map(day => Move.grow(day))
  expect read(save_with(Diary { job, moves: moves + [:prune(5)] })) == without_part(0)
  expect read(save_with(Diary { job, moves: moves[..moves.size - 1] + [:prune(5)] })).lost == []
}

// Nine of these days give Cargo day 105 segments with the bag at the top, and 88 without. Ten win
// it with the bag at the top.
fn held_for(days: Int, cuts: [Int], edition: Edition) -> Diary {
  day = Move.grow(Settings { brightness: 100, spin: 60 })
  moves = List.filled(days, day) + cuts.map(keep => Move.prune(keep))
  Diary { job: :cargo_day, edition, moves }
}

// As a release from before the bag's move would write it.
fn unmarked(plant: Diary) -> Text {
  save_with(plant).replace(`"edition":` + json.encode(plant.edition) + ",", "")
}

test "a cut that the game saved is intact, even if the plant has changed trays since" {
  (plant, found_on) = each(
    (held_for(9, [100], :first), Edition.first),
    // A stump is the same on both trays, so the bag is moved.
    (held_for(9, [100, 1], :first), Edition.second),
    // Going back to an old release puts the bag at the top again.
    (held_for(10, [25], :second), Edition.first),
  )
  found = read(unmarked(plant))
  expect found.lost == [] and found.book.diary == Diary { ..plant, edition: found_on }
  expect read(json.encode(found.book)) == found
}

test "a cut that needs the top bag is damage to a plant that can't have grown under it" {
  expect read(save_with(held_for(9, [100], :second))) == without_part(0)
  expect read(unmarked(held_for(9, [105], :first))) == without_part(0)
}
