// One plant's try at one mission.
import ./mission { Mission }
import ./plane { Spot }
import ./seed { Seed }
import ./snare { Handle, Stretch }
import ./stem { Stem }
import ./tool { Tool }
import ./tray { Conditions, Settings }

// In each step the young segments bend, and one more is added.
pub const steps_a_day = 10

// When a tool was retrieved, and the stem as it was then.
pub data Catch { step: Int, joints: List<Spot>, stretch: Stretch }

pub type Status = growing | complete | out_of_water

pub type Attempt {
  pub readonly mission: Mission,
  pub readonly seed: Seed,
  pub readonly stem: Stem,
  pub readonly step: Size,
  // There's one for each of the mission's tools, which is none while that's still adrift.
  pub readonly catches: List<Catch?>,
}
  claim @catches.size == @mission.tools.size
  // However a plant was come by, each tool that it has is one that its stem had enclosed.
  claim every i, outcome in @catches {
    if outcome is some(caught) {
      caught.step <= @step and is_earned(caught, @mission.tools[i])
    }
  }
  claim every method { identical(@mission, old @mission) and @seed == old @seed }
  claim every method except [prune] { stem.keeps_hardened(old @stem, @stem) }
  claim every method except [advance] { @catches == old @catches }

spec fn is_earned(caught: Catch, tool: Tool) -> Bool {
  opaque

  handle = tool.handle(days_in(caught.step))
  snare.encloses(caught.joints, caught.stretch.first, caught.stretch.last, handle)
}

pub spec fn keeps_catches(was: Attempt, now: Attempt) -> Bool {
  now.catches.size == was.catches.size
    and every i, caught in was.catches { caught is none or now.catches[i] == caught }
}

pub fn Attempt.new(mission: Mission, seed: Seed) -> Attempt {
  claim identical(result.mission, mission) and result.seed == seed and result.step == 0
  claim result.stem.hardened == 1
  claim every caught in result.catches { caught is none }

  sprout = Stem(mission.root.spot(), mission.sprout_bearing)
  Attempt { mission, seed, stem: sprout, step: 0, catches: List.filled(mission.tools.size, none) }
}

pub fn Catch.day(self) -> Int { @step.ceil_div(steps_a_day) }
pub fn Catch.ring(self) -> [Spot] { @joints[@stretch.first..=@stretch.last] }

pub fn days_in(steps: Int) -> F64 { F64(steps) / F64(steps_a_day) }

// A day that has been started counts as a whole one.
pub fn Attempt.days_used(self) -> Int { @step.ceil_div(steps_a_day) }

pub fn Attempt.retrieved(self) -> Int { @catches.count(caught => caught is not none) }

pub fn Attempt.status(self) -> Status {
  claim (result == :complete) == every caught in @catches { caught is not none }
  claim if result != :complete {
    (result == :growing) == (@step < @mission.water_days * steps_a_day)
  }

  if @retrieved() == @catches.size { return :complete }
  if @step >= @mission.water_days * steps_a_day { :out_of_water } else { :growing }
}

pub fn Attempt.conditions(self, settings: Settings) -> Conditions {
  claim identical(result.bags, @mission.bags) and @mission.gear.allows(result.settings)
  claim if @mission.gear.allows(settings) { result.settings == settings }

  Conditions { settings: @mission.gear.limit(settings), bags: @mission.bags }
}

// Where each tool's handle has drifted to by now.
pub fn Attempt.handles(self) -> List<Handle> {
  claim result.size == @catches.size
  claim every i, tool in @mission.tools { result[i] == tool.handle(days_in(@step)) }

  @mission.tools.map(tool => tool.handle(days_in(@step)))
}

// A shoot that's pressed against the rim gets no longer, though it can still bend away.
pub fn Attempt.is_at_rim(self) -> Bool { reaches_rim(@stem.tip().end) }

fn reaches_rim(tip: Spot) -> Bool { tip.vector().length() >= tray.radius }

pub fn Attempt.advance(edit self, settings: Settings) {
  claim is_step(old self, self, settings)
  claim keeps_catches(old self, self)

  @stem.bend(@conditions(settings), @seed)
  if not @is_at_rim() { @stem.lengthen() }
  @step += 1
  @catches = updated_catches(@catches, @stem.joints(), @handles(), @step)
}

// All that one step does to a plant.
pub spec fn is_step(was: Attempt, now: Attempt, settings: Settings) -> Bool {
  opaque

  identical(now.mission, was.mission)
    and now.seed == was.seed
    and now.step == was.step + 1
    and has_lengthened(was, now)
    and stem.keeps_hardened(was.stem, now.stem)
    and has_bent(was, now, settings)
    and has_fair_catches(was, now)
}

// A shoot gains a straight segment unless the bend left its tip at the rim, and none hardens before
// its time.
spec fn has_lengthened(was: Attempt, now: Attempt) -> Bool {
  bent_tip = now.stem.segments.get(was.stem.segments.size - 1) else return false
  now.stem.segments.size == was.stem.segments.size + (if reaches_rim(bent_tip.end) { 0 } else { 1 })
    and (now.stem.segments.size == was.stem.segments.size or now.stem.tip().curl == 0)
    and now.stem.hardened == max(was.stem.hardened, now.stem.segments.size - stem.most_young)
}

// Each young segment bends by the light, the pull and the curl at its own position.
spec fn has_bent(was: Attempt, now: Attempt, settings: Settings) -> Bool {
  every i in was.stem.hardened..was.stem.segments.size {
    i < now.stem.segments.size
      and now.stem.segments[i].curl
        == was.stem.segments[i].response(was.conditions(settings), was.seed)
  }
}

spec fn has_fair_catches(was: Attempt, now: Attempt) -> Bool {
  was.catches.size == now.catches.size and every i, handle in now.handles() {
    is_fair(was.catches[i], now.catches[i], now.stem.joints(), handle, now.step)
  }
}

// A tool that has been retrieved stays so, and any other is retrieved just if it's now enclosed.
spec fn is_fair(was: Catch?, now: Catch?, joints: [Spot], handle: Handle, step: Int) -> Bool {
  opaque

  if was is not none { return now == was }
  caught = now else return snare.is_loose(joints, handle)
  caught.joints == joints
    and caught.step == step
    and snare.encloses(joints, caught.stretch.first, caught.stretch.last, handle)
}

fn updated_catches(
  catches: [Catch?],
  joints: [Spot],
  handles: [Handle],
  step: Int,
) -> List<Catch?> {
  require catches.size == handles.size
  claim result.size == handles.size
  claim every i, handle in handles { is_fair(catches[i], result[i], joints, handle, step) }

  var updated = List<Catch?>()
  for at, handle in handles {
    updated.push(updated_catch(catches[at], joints, handle, step))
  }

  updated
}

fn updated_catch(was: Catch?, joints: [Spot], handle: Handle, step: Int) -> Catch? {
  claim is_fair(was, result, joints, handle, step)

  if was is not none { return was }
  stretch = try snare.find(joints, handle)
  Catch { step, joints, stretch }
}

pub fn Attempt.can_prune(self, keep: Int) -> Bool {
  claim result == (@status() == :growing and 1 <= keep < @stem.segments.size)

  @status() == :growing and @stem.can_prune(keep)
}

pub fn Attempt.prune(edit self, keep: Int) {
  require @can_prune(keep)
  claim is_cut(old self, self, keep)

  @stem.prune(keep)
}

// All that a cut does. It takes no time, but the days that went into the cutting are gone. What's
// below it stays where it was, and as hard or as young as it was.
pub spec fn is_cut(was: Attempt, now: Attempt, keep: Int) -> Bool {
  1 <= keep < was.stem.segments.size
    and now.stem.segments == was.stem.segments[..keep]
    and now.stem.hardened == min(was.stem.hardened, keep)
    and identical(now.mission, was.mission)
    and now.seed == was.seed
    and now.step == was.step
    and now.catches == was.catches
}

// A day is ten steps at the same settings. It's cut short just if the plant finishes.
pub spec fn is_day(start: Attempt, steps: [Attempt], settings: Settings) -> Bool {
  1 <= steps.size <= steps_a_day + 1
    and identical(steps[0], start)
    and (every i in 1..steps.size { is_step(steps[i - 1], steps[i], settings) })
    and (every i in 1..steps.size { steps[i - 1].status() == :growing })
    and (steps.size == steps_a_day + 1 or steps[steps.size - 1].status() != :growing)
}

// The plant as it is now, and after each step of the coming day. Both the forecast and the real day
// come from here, so they can't disagree.
pub fn day_ahead(start: Attempt, settings: Settings) -> List<Attempt> {
  claim is_day(start, result, settings)
  claim every later in result { stem.keeps_hardened(start.stem, later.stem) }
  claim every later in result { keeps_catches(start, later) }

  var now = copy start
  var steps: List<Attempt> = [now]
  for taken in 0..steps_a_day {
    invariant steps.size == taken + 1
      and identical(steps[0], start)
      and identical(steps[taken], now)

    if now.status() != :growing { break }
    now.advance(settings)
    steps.push(now)
  }

  steps
}

pub spec fn is_day_later(was: Attempt, now: Attempt, settings: Settings) -> Bool {
  any day: List<Attempt> {
    is_day(was, day, settings) and identical(now, day[day.size - 1])
  }
}

pub fn after_day(start: Attempt, settings: Settings) -> Attempt {
  claim is_day_later(start, result, settings)
  claim stem.keeps_hardened(start.stem, result.stem) and keeps_catches(start, result)

  steps = day_ahead(start, settings)
  steps[steps.size - 1]
}
