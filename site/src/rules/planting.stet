// A diary, and the plant that it leads to. They're kept together since replaying a long one is
// slow.
import ./attempt { Attempt }
import ./diary { Diary }
import ./tray { Settings }

pub type Planting { pub readonly diary: Diary, pub readonly plant: Attempt }
  claim @diary.leads_to(@plant)
  claim @diary.counts_days_of(@plant)

pub fn Planting.new(entry: Diary) -> Planting {
  claim result.diary == entry

  Planting { diary: entry, plant: entry.replay() }
}

// The planting for `latest`. This one only saves time, and can't change the answer.
pub fn Planting.caught_up(self, latest: Diary) -> Planting {
  claim result.diary == latest and latest.leads_to(result.plant)

  if latest != Diary { ..@diary, saved_seed: latest.saved_seed } { return Planting(latest) }
  Planting { diary: latest, plant: @plant }
}

pub fn Planting.is_under_way(self) -> Bool {
  claim result == (@plant.step > 0 and @plant.status() == :growing)

  @plant.status() == :growing and @plant.days_used() > 0
}

// Sowing would throw such a pod away.
pub fn Planting.has_unpicked_pod(self) -> Bool {
  claim result
    == (@plant.status() != :growing and @plant.retrieved() > 0 and @diary.saved_seed is none)

  @diary.saved_seed is none and not @diary.pod(@plant).is_empty()
}

// Returns the day's steps, to show.
pub fn Planting.grow(edit self, settings: Settings) -> List<Attempt> {
  claim @diary.follows(old @diary, :grow(settings))
  claim attempt.is_day(old @plant, result, settings) and identical(@plant, result[result.size - 1])

  steps = attempt.day_ahead(@plant, settings)
  @plant = steps[steps.size - 1]
  @diary.moves.push(:grow(settings))
  proof diary.one_move_more(old @diary, old @plant, :grow(settings), @diary, @plant)
  steps
}

pub fn Planting.prune(edit self, keep: Int) {
  claim @diary.follows(old @diary, :prune(keep))
  claim diary.is_move(old @plant, @plant, :prune(keep))

  @plant = diary.after_move(@plant, :prune(keep))
  @diary.moves.push(:prune(keep))
}
