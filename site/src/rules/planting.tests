import ./roster { Job }
import ./seed { Seed }

type Turn = grow(Settings) | cut_off(u8)
type Turns = List<Turn> where it.size <= 8

test "a plant that's tended move by move is the one that its diary replays" (
  job: Job,
  luck: u32,
  kind: Seed,
  turns: Turns,
) {
  set_time_limit(120s)

  sown = Planting(Diary { job, luck, seed: kind })
  var tended = copy sown
  for turn in turns {
    match turn {
      :grow(settings) => _ = tended.grow(settings)
      :cut_off(count) => tended.prune(tended.plant.stem.segments.size - count)
    }
  }

  expect tended.diary.moves.size == turns.size and tended.plant == tended.diary.replay()
  expect sown.caught_up(tended.diary) == tended and tended.caught_up(sown.diary) == sown
}
