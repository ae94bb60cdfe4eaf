// All that's kept between visits.
import json { Json }
import ./attempt { Attempt }
import ./diary { Diary, Move }
import ./plan { Plan }
import ./plane { Spot }
import ./planting { Planting }
import ./roster { Job }
import ./seed { Seed }
import ./stem

// The quickest finish of a mission, and the shape of the plant that made it.
pub data Best { days: Int, outline: List<Spot> }
pub Best is Json

pub type Logbook {
  pub readonly diary: Diary = Diary {},
  pub readonly bests: Map<Job, Best> = Map(),
  pub readonly tin: List<Seed> = [],
  // Until the player plans something else, this is none, and the latest day's settings stay.
  pub readonly planned: Plan? = none,
}
  // The plan is within the gear's limits, and never outlasts the water.
  claim if @planned is some(days) { plan.fits(days, @diary) }
  // Until a new plant is sown, no move is ever changed or taken back.
  claim every method except [sow] { @diary.continues(old @diary) }
  claim every method except [sow, record] { @diary.moves == (old @diary).moves }
  // A slower finish never takes the place of a quicker one.
  claim every method {
    every job, best in old @bests {
      @bests.get(job) is some(now) and (now == best or now.days < best.days)
    }
  }
  // No seed that's in the tin is ever lost.
  claim every method {
    every kept in old @tin { @tin.has(kept) }
  }

pub Logbook is Json { planned as "plan" }

pub fn Logbook.new() -> Logbook { Logbook {} }

// The logbook has each of these parts that could be read, which are those that aren't none. It has
// nothing else but a new sprout. Of two bests for one mission, the quicker may not have been
// earned.
pub spec fn has_just(book: Logbook, plant: Diary?, bests: [(Job, Best)?], tin: [Seed?]) -> Bool {
  book.diary == (plant else Diary {})
    and (every kind: Seed { book.tin.has(kind) == tin.has(some(kind)) })
    and (every job, best in book.bests { bests.has(some((job, best))) })
    and every entry in bests {
      if entry is some((job, best)) { book.bests.get(job) is some(kept) and kept.days >= best.days }
    }
}

// A plan is kept whole or not at all, and only with a plant that it fits.
pub spec fn has_just_plan(book: Logbook, plant: Diary?, days: Plan?) -> Bool {
  is_kept = plant is some(entry) and days is some(whole) and plan.fits(whole, entry)
  book.planned == if is_kept { days } else { none }
}

pub fn Logbook.restored(
  plant: Diary?,
  days: Plan?,
  bests: [(Job, Best)?],
  tin: [Seed?],
) -> Logbook {
  claim has_just(result, plant, bests, tin) and has_just_plan(result, plant, days)

  var kept = Map<Job, Best>()
  for entry in bests {
    (job, best) = entry else continue
    if kept.get(job) is some(other) and other.days >= best.days { continue }
    kept[job] = best
  }

  fits = plant is some(entry) and days is some(whole) and plan.fits(whole, entry)
  Logbook {
    diary: plant else Diary {},
    bests: kept,
    tin: tin.filter_map(kind => kind),
    planned: if fits { days } else { none },
  }
}

pub fn Logbook.plan(self) -> Plan {
  claim plan.fits(result, @diary)

  @planned else [@diary.settings()]
}

// A tab that was asleep may not have seen the latest plant or plan, so this and the other changes
// are refused unless it had.
pub fn Logbook.replan(edit self, days: Plan, seen: Diary, seen_plan: Plan) -> Bool {
  require plan.fits(days, seen)
  claim result == (seen == old @diary and seen_plan == old @plan())
  claim if result { @plan() == days } else { identical(self, old self) }

  // Planning alone never changes the plant, its water, the stars or the seeds.
  claim @diary == old @diary and identical(@bests, old @bests) and @tin == old @tin

  if seen != @diary or seen_plan != @plan() { return false }
  @planned = days
  true
}

// `outcome` is the plant that the player saw, after their move. Only the plan's first day can be
// grown, and it leaves the plan in the same change, so no stop can come between the two.
pub fn Logbook.record(edit self, move: Move, outcome: Planting, seen_plan: Plan) -> Bool {
  spec is_planned = if move is :grow(day) { seen_plan == old @plan() and day == seen_plan[0] }
  claim result == (outcome.diary.follows(old @diary, move) and is_planned)
  claim if result { @diary == outcome.diary } else { identical(self, old self) }
  claim if result { @diary.moves == (old @diary).moves + [move] }
  claim if outcome.plant.status() != :complete { identical(@bests, old @bests) }

  // No planned day is skipped or grown twice. After the last, its settings stay.
  claim if result and move is :grow(day) {
    has_more = (old @plan()).size > 1 and outcome.plant.status() == :growing
    if has_more { @plan() == (old @plan())[1..] } else { @plan() == [day] }
  }

  claim if move is :prune(_) { @planned == old @planned }

  // A finish is kept unless there's been one as quick, and only counts for its own mission.
  claim if result and outcome.plant.status() == :complete {
    @bests.get(@diary.job) is some(best) and best.days <= outcome.plant.days_used()
  }

  claim every job, best in @bests {
    (old @bests).get(job) == best or (job == @diary.job and best.days == outcome.plant.days_used())
  }

  // Whichever tab a day comes from, all that was hard in the saved plant stays so.
  claim if result and move is :grow(_) {
    every was: Attempt {
      if (old @diary).leads_to(was) { stem.keeps_hardened(was.stem, outcome.plant.stem) }
    }
  }

  if not outcome.diary.follows(@diary, move) { return false }
  if move is :grow(day) {
    if seen_plan != @plan() or day != seen_plan[0] { return false }
    @planned = if outcome.plant.status() == :growing { Plan.of(seen_plan[1..]) } else { none }
  }

  @diary = outcome.diary
  if outcome.plant.status() == :complete { @note_finish(outcome.plant) }
  true
}

fn Logbook.note_finish(edit self, plant: Attempt) {
  if @bests.get(@diary.job) is some(best) and best.days <= plant.days_used() { return }
  @bests[@diary.job] = Best { days: plant.days_used(), outline: plant.stem.joints() }
}

pub fn Logbook.stars(self, job: Job) -> Int {
  best = @bests.get(job) else return 0
  job.mission(0).stars(best.days)
}

// The player can change their mind until the next sowing, so the seed isn't in the tin yet.
pub fn Logbook.save_seed(edit self, child: Seed, seen: Planting) -> Bool {
  claim result == (seen.diary == old @diary and seen.diary.pod(seen.plant).has(child))
  claim if result {
    @diary == Diary { ..seen.diary, saved_seed: child }
  } else {
    identical(self, old self)
  }

  if seen.diary != @diary or not @diary.pod(seen.plant).has(child) { return false }
  @diary.saved_seed = child
  true
}

// A seed from the tin keeps the plan of a sprout that hasn't grown, so that seeds can be compared.
pub fn Logbook.sow(
  edit self,
  given_up: Planting,
  job: Job,
  luck: u32,
  kind: Seed,
  is_from_tin: Bool = false,
) -> Bool {
  claim result == (given_up.diary == old @diary)
  claim if result { @diary == Diary { job, luck, seed: kind } } else { identical(self, old self) }

  spec is_same_tray = job == given_up.diary.job and luck == given_up.diary.luck
  spec is_comparing = is_from_tin and is_same_tray and given_up.diary.days_grown() == 0
  claim if result {
    @planned == if is_comparing { old @planned } else { none }
  }

  // The seed that was saved from the old plant isn't lost with it.
  claim if result and given_up.diary.saved_seed is some(child) { @tin.has(child) }

  if given_up.diary != @diary { return false }
  if @diary.saved_seed is some(child) and not @tin.has(child) { @tin.push(child) }
  keeps_plan =
    is_from_tin and job == @diary.job and luck == @diary.luck and @diary.days_grown() == 0
  if not keeps_plan { @planned = none }
  @diary = Diary { job, luck, seed: kind }
  true
}

// Every seed that can be sown, newest first. There's always station stock.
pub fn Logbook.seeds(self) -> List<Seed> {
  claim every kind: Seed {
    result.has(kind) == (@tin.has(kind) or kind == @diary.next_seed() or kind == seed.station_stock)
  }

  owned = @tin + [@diary.next_seed()]
  var kinds: List<Seed> = [seed.station_stock]
  for at, kind in owned {
    invariant every other: Seed {
      kinds.has(other) == (owned[..at].has(other) or other == seed.station_stock)
    }

    if not kinds.has(kind) { kinds.push(kind) }
  }

  kinds.reversed()
}
