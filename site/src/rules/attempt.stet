// One plant's try at one mission.
import ./mission { Mission }
import ./plane { Spot }
import ./seed { Seed }
import ./snare { Handle, Stretch }
import ./stem { Stem }
import ./tray { Conditions, Settings }

// In each step the young segments bend, and one more is added.
pub const steps_a_day = 10

// When a tool was retrieved, and the stem as it was then.
pub data Catch { step: Int, joints: List<Spot>, stretch: Stretch }

pub type Status = growing | complete | out_of_water

pub type Attempt {
  pub readonly mission: Mission,
  pub readonly seed: Seed,
  pub readonly stem: Stem,
  pub readonly step: Size,
  // There's one for each of the mission's tools, which is none while that's still adrift.
  pub readonly catches: List<Catch?>,
}
  claim @catches.size == @mission.tools.size
  claim every method except [prune] { stem.keeps_hardened(old @stem, @stem) }
  claim every method except [advance] { @catches == old @catches }

pub fn Attempt.new(mission: Mission, seed: Seed) -> Attempt {
  claim every caught in result.catches { caught is none }

  sprout = Stem(mission.root.spot(), mission.sprout_bearing)
  Attempt { mission, seed, stem: sprout, step: 0, catches: List.filled(mission.tools.size, none) }
}

pub fn Catch.ring(self) -> [Spot] { @joints[@stretch.first..=@stretch.last] }

pub fn days_in(steps: Int) -> F64 { F64(steps) / F64(steps_a_day) }

// A day that has been started counts as a whole one.
pub fn Attempt.days_used(self) -> Int { @step.ceil_div(steps_a_day) }

pub fn Attempt.retrieved(self) -> Int { @catches.count(caught => caught is not none) }

pub fn Attempt.status(self) -> Status {
  if @retrieved() == @catches.size { return :complete }
  if @step >= @mission.water_days * steps_a_day { :out_of_water } else { :growing }
}

pub fn Attempt.conditions(self, settings: Settings) -> Conditions {
  Conditions { settings: @mission.gear.limit(settings), bags: @mission.bags }
}

// Where each tool's handle has drifted to by now.
pub fn Attempt.handles(self) -> List<Handle> {
  @mission.tools.map(tool => tool.handle(days_in(@step)))
}

// A shoot that's pressed against the rim gets no longer, though it can still bend away.
pub fn Attempt.is_at_rim(self) -> Bool { @stem.tip().end.vector().length() >= tray.radius }

pub fn Attempt.advance(edit self, settings: Settings) {
  claim @step == old @step + 1

  // Each young segment bends by the light, the pull and the curl at its own position.
  claim every i in (old @stem).hardened..(old @stem).segments.size {
    @stem.segments[i].curl == (old @stem).segments[i].response(old @conditions(settings), @seed)
  }

  claim every i, handle in @handles() {
    is_fair((old @catches)[i], @catches[i], @stem.joints(), handle)
  }

  @stem.bend(@conditions(settings), @seed)
  if not @is_at_rim() { @stem.lengthen() }
  @step += 1
  @catches = updated_catches(@catches, @stem.joints(), @handles(), @step)
}

// A tool that has been retrieved stays so, and any other is retrieved just if it's now enclosed.
spec fn is_fair(was: Catch?, now: Catch?, joints: [Spot], handle: Handle) -> Bool {
  opaque

  if was is not none { return now == was }
  caught = now else return snare.is_loose(joints, handle)
  caught.joints == joints
    and snare.encloses(joints, caught.stretch.first, caught.stretch.last, handle)
}

fn updated_catches(
  catches: [Catch?],
  joints: [Spot],
  handles: [Handle],
  step: Int,
) -> List<Catch?> {
  require catches.size == handles.size
  claim result.size == handles.size
  claim every i, handle in handles { is_fair(catches[i], result[i], joints, handle) }

  var updated = List<Catch?>()
  for at, handle in handles {
    updated.push(updated_catch(catches[at], joints, handle, step))
  }

  updated
}

fn updated_catch(was: Catch?, joints: [Spot], handle: Handle, step: Int) -> Catch? {
  claim is_fair(was, result, joints, handle)

  if was is not none { return was }
  stretch = try snare.find(joints, handle)
  Catch { step, joints, stretch }
}

pub fn Attempt.can_prune(self, keep: Int) -> Bool {
  @status() == :growing and @stem.can_prune(keep)
}

// A cut takes no time, but the days that went into the cutting are gone.
pub fn Attempt.prune(edit self, keep: Int) {
  require @can_prune(keep)
  claim @stem.segments == (old @stem).segments[..keep] and @step == old @step

  @stem.prune(keep)
}

// The plant as it is now, and after each step of the coming day. That's cut short if the last tool
// is retrieved. Both the forecast and the real day come from here, so they can't disagree.
pub fn day_ahead(start: Attempt, settings: Settings) -> List<Attempt> {
  claim result.size >= 1
  claim every later in result { stem.keeps_hardened(start.stem, later.stem) }

  var now = copy start
  var steps: List<Attempt> = [now]
  for _ in 0..steps_a_day {
    if now.status() != :growing { break }
    now.advance(settings)
    steps.push(now)
  }

  steps
}

pub fn after_day(start: Attempt, settings: Settings) -> Attempt {
  claim stem.keeps_hardened(start.stem, result.stem)

  steps = day_ahead(start, settings)
  steps[steps.size - 1]
}
