// Everything that has been done to one plant. This is what's saved, and the stem is grown again
// from it, so no saved text can give a stem or a catch that the rules wouldn't have.
import json { Json }
import ./attempt { Attempt }
import ./mission { Mission }
import ./roster { Edition, Job }
import ./seed { Seed }
import ./stem
import ./tray { Settings }

pub type Move = grow(Settings) | prune(keep: Int)
pub Move is Json

pub data Diary {
  job: Job = :first_light,
  luck: u32 = 0,
  edition: Edition = :second,
  seed: Seed = seed.station_stock,
  moves: List<Move> = [],
  // The one seed that the player has picked from this plant's pod.
  saved_seed: Seed? = none,
}

pub Diary is Json

pub fn Diary.mission(self) -> Mission { @job.mission(@luck, edition: @edition) }

// All that a move does. One that isn't possible changes nothing.
pub spec fn is_move(was: Attempt, now: Attempt, move: Move) -> Bool {
  match move {
    :grow(settings) => attempt.is_day_later(was, now, settings)
    :prune(keep) if was.can_prune(keep) => attempt.is_cut(was, now, keep)
    :prune(_) => identical(now, was)
  }
}

pub fn after_move(plant: Attempt, move: Move) -> Attempt {
  claim is_move(plant, result, move)
  claim if plant.status() != :growing { identical(result, plant) }
  claim attempt.keeps_catches(plant, result) and identical(result.mission, plant.mission)
  claim if result.status() == :growing {
    result.step == plant.step + (if move is :grow(_) { attempt.steps_a_day } else { 0 })
  }

  claim move is :prune(_) or stem.keeps_hardened(plant.stem, result.stem)

  match move {
    :grow(settings) => attempt.after_day(plant, settings)
    :prune(keep) => {
      var pruned = copy plant
      if pruned.can_prune(keep) { pruned.prune(keep) }
      pruned
    }
  }
}

// A new sprout becomes this plant when each move is made once, and in order.
pub spec fn Diary.leads_to(self, plant: Attempt) -> Bool {
  identical(after_moves(known_sprout(@job, @luck, @edition, @seed), @moves), some(plant))
}

pub spec fn after_moves(sprout: Attempt?, moves: [Move]) -> Attempt? {
  latest = moves.last() else return sprout
  known_outcome(try after_moves(sprout, moves[..moves.size - 1]), latest)
}

// These two are for proofs, to which an optional result is none if the call doesn't return.
pub fn known_sprout(job: Job, luck: u32, edition: Edition, kind: Seed) -> Attempt? {
  Attempt(job.mission(luck, edition: edition), kind)
}

pub fn known_outcome(plant: Attempt, move: Move) -> Attempt? { after_move(plant, move) }

pub spec fn Diary.continues(self, earlier: Diary) -> Bool {
  (@job, @luck, @edition, @seed) == (earlier.job, earlier.luck, earlier.edition, earlier.seed)
    and earlier.moves.is_prefix_of(@moves)
}

// Whether this is `earlier` with one more move, and no other change.
pub fn Diary.follows(self, earlier: Diary, move: Move) -> Bool {
  @moves.last() == move and Diary { ..self, moves: @moves[..@moves.size - 1] } == earlier
}

pub proof fn one_move_more(earlier: Diary, was: Attempt, move: Move, later: Diary, now: Attempt) {
  require earlier.leads_to(was),
    later.follows(earlier, move),
    identical(known_outcome(was, move), some(now))
  claim later.leads_to(now)
}

// Whether this is `earlier` with these days grown, and no other move.
pub spec fn Diary.adds_days(self, earlier: Diary, days: [Settings]) -> Bool {
  @continues(earlier)
    and @moves.size == earlier.moves.size + days.size
    and every i, day in days { @moves[earlier.moves.size + i] == :grow(day) }
}

pub proof fn days_more(earlier: Diary, later: Diary, days: [Settings], stages: [Attempt]) {
  require later.adds_days(earlier, days), stages.size == days.size + 1, earlier.leads_to(stages[0])
  require every i, day in days {
    identical(known_outcome(stages[i], :grow(day)), some(stages[i + 1]))
  }

  claim later.leads_to(stages[days.size])

  if days.size > 0 {
    spec before_last = Diary { ..later, moves: later.moves[..later.moves.size - 1] }
    days_more(earlier, before_last, days[..days.size - 1], stages[..days.size])
  }
}

// Until a plant finishes, each day in its diary is a whole day of its own mission.
pub spec fn Diary.counts_days_of(self, plant: Attempt) -> Bool {
  identical(plant.mission, @mission())
    and if plant.status() == :growing { plant.step == @days_grown() * attempt.steps_a_day }
}

pub fn Diary.replay(self) -> Attempt {
  claim @leads_to(result) and @counts_days_of(result)

  var plant = Attempt(@mission(), @seed)
  for made, move in @moves {
    invariant identical(
      after_moves(known_sprout(@job, @luck, @edition, @seed), @moves[..made]),
      some(plant),
    )
    invariant identical(plant.mission, @mission())
    invariant if plant.status() == :growing {
      plant.step == days_among(@moves[..made]) * attempt.steps_a_day
    }

    plant = after_move(plant, move)
  }

  plant
}

pub fn Diary.days_grown(self) -> Int { days_among(@moves) }

fn days_among(moves: [Move]) -> Int { moves.count(move => move is :grow(_)) }

// The settings of the latest day. Before the first, the lamp is at the top and the tray is still.
pub fn Diary.settings(self) -> Settings {
  gear = @mission().gear
  for move in reverse @moves {
    if move is :grow(settings) { return gear.limit(settings) }
  }

  gear.limit(Settings { brightness: 100 })
}

// A plant sets seed when it has finished, if it retrieved anything.
pub fn Diary.pod(self, plant: Attempt) -> List<Seed> {
  claim result.size == if plant.status() != :growing and plant.retrieved() > 0 { 4 } else { 0 }
  claim every child in result { child.is_close_to(@seed) }
  claim seed.are_all_different(result)

  if plant.status() == :growing or plant.retrieved() == 0 { return [] }
  @seed.pod(Int(@luck) + plant.step)
}

pub fn Diary.next_seed(self) -> Seed { @saved_seed else @seed }
