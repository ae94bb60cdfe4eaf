// The plant that's being grown, and what the player can do to it.
import widgets/dialog
import ./demo
import ./reel
import ./rules/attempt
import ./rules/diary { Move }
import ./rules/plan { Plan }
import ./rules/planting { Planting }
import ./rules/roster { Job }
import ./rules/seed { Seed }
import ./rules/tray { Settings }
import ./saved
import ./sound

const day_length = 900ms

// The plant is worked out from the saved diary, so no handler can put another in its place.
// `remembered` only spares it a replay, which is slow for a long diary.
var remembered = Planting(saved.book.diary)
live planting = @remembered.caught_up(saved.book.diary)
pub live plant = @planting.plant

tested claim @remembered.diary == saved.book.diary and @plant == @remembered.plant

pub live job = saved.book.diary.job
pub live days = saved.book.plan()
pub live stages = plan.preview(@plant, @days)

// A finished plant has no coming day, so its plan stands for the one that it finished on.
pub live first_day = @plant.days_used() + (if @plant.status() == :growing { 1 } else { 0 })

// Each tab has its own pick. It's kept as a day's number, which growing the days before can't
// change.
var wanted_day = 0
pub live picked_index = (@wanted_day - @first_day).clamp(0, @days.size - 1)
pub live picked_day = @first_day + @picked_index

// The settings of the day that's playing, which has already left the plan.
var playing_settings: Settings? = none

// While the shears are out, this is how many segments their cut would keep.
pub var shears: Int? = none

// A save that had any other cut in it would count as damaged.
tested claim if @shears is some(keep) { @plant.can_prune(keep) }

// A day takes effect at once, but the screen catches up with it a step at a time.
pub live shown = reel.current else demo.plant else @plant
pub live settings = if demo.is_on { demo.settings } else { @days[@picked_index] }
pub live tray_settings = @playing_settings else @settings

// While the player's day plays, the tray is set as it was for the latest day in the diary.
tested claim if reel.is_playing and not demo.is_on { @tray_settings == saved.book.diary.settings() }

// The plant that feels the tray's settings.
pub live lit_plant = if @can_grow { @stages[@picked_index] } else { @shown }

// Once it's asked to stop, a plan still counts as growing until the day that's playing ends.
pub var is_stopping = false

// What the page is doing. Controls go by this, and not by the reel, which plays a demonstration's
// days as well as the player's, and is empty between two of them.
pub table Activity | can_edit_plan: Bool | can_pick_day: Bool {
  waiting          | true                | true
  playing_day      | true                | true
  growing_plan     | false               | true
  demonstrating    | false               | false
}

pub live activity: Activity = if demo.is_on {
  :demonstrating
} else if grow_each_day.running {
  :growing_plan
} else if reel.is_playing {
  :playing_day
} else {
  :waiting
}

pub live awaits_move = @activity == :waiting and @plant.status() == :growing
pub live is_over = @activity == :waiting and @plant.status() != :growing
pub live can_grow = @awaits_move and @shears is none
pub live can_prune = @awaits_move and @plant.can_prune(1)
live can_pick = @plant.status() == :growing and @activity.can_pick_day and @shears is none

pub live can_add_day =
  @can_pick and @activity.can_edit_plan and @days.size < plan.room(@planting.diary)

pub live can_remove_day = @can_pick and @activity.can_edit_plan and @days.size > 1
pub live can_watch = @job != :open_tray and @activity == :waiting
pub live pod = saved.book.diary.pod(@plant)
pub live forecast = @stages[1]
pub live planned_plant = @stages[@days.size]

// Takes any numbers, and gets as near to them as the gear allows.
pub fn adjust(lamp: Int? = none, brightness: Int? = none, spin: Int? = none) {
  if not @activity.can_edit_plan { return }
  wanted = @plant.mission.gear.limit(Settings {
    lamp: (lamp else @settings.lamp).floor_mod(360),
    brightness: (brightness else @settings.brightness).clamp(0, 100),
    spin: (spin else @settings.spin).clamp(0, tray.top_rpm),
  })

  if wanted != @settings { _ = replan(plan.with_settings(@days, @picked_index, wanted)) }
}

pub fn pick(day: Int) {
  if @can_pick {
    @wanted_day = day.clamp(@first_day, @first_day + @days.size - 1)
  }
}

pub fn add_day() {
  if @can_add_day and replan(plan.with_day_added(@days)) { pick(@first_day + @days.size - 1) }
}

pub fn remove_day() {
  if @can_remove_day and replan(plan.without_day(@days, @picked_index)) { pick(@picked_day) }
}

// Returns false if the plant or its plan had moved on in another tab.
fn replan(next: Plan) -> Bool { saved.replan(next, @planting.diary, @days) }

pub action grow() {
  skip if running

  if @can_grow { _ = await grow_first_day() }
}

pub fn grow_plan() {
  if @can_grow { grow_each_day() }
}

action grow_each_day() {
  skip if running

  @is_stopping = false
  for _ in 0..@days.size {
    is_grown = await grow_first_day()
    if not is_grown or @is_stopping or @plant.status() != :growing { return }
  }
}

pub fn stop_plan() { @is_stopping = true }

// Returns false if the day was dropped.
fn grow_first_day() -> Bool {
  var grown = copy @planting
  today = @days[0]
  steps = grown.grow(today)
  if not log(:grow(today), grown) { return false }
  sound.day(@plant.days_used())
  @playing_settings = today
  await reel.play(steps, day_length)
  @playing_settings = none
  if @plant.retrieved() > steps[0].retrieved() { sound.chime() }
  true
}

// This is a function so that the claims in app.stet can ask what it returned, which they can't of a
// live value.
fn is_showing_day() -> Bool { @activity is :playing_day | :growing_plan }

// The shears start a day's growth back from the tip.
pub fn pick_up_shears() {
  if @can_prune { aim_shears(@plant.stem.segments.size - attempt.steps_a_day) }
}

pub fn aim_shears(keep: Int) { @shears = max(min(keep, @plant.stem.segments.size - 1), 1) }
pub fn put_down_shears() { @shears = none }

pub fn prune() {
  keep = @shears else return
  @shears = none
  var pruned = copy @planting
  pruned.prune(keep)
  _ = log(:prune(keep), pruned)
}

pub fn watch() {
  if not @can_watch { return }
  @shears = none
  demo.watch(@job)
}

// Returns false if the plant or its plan had moved on in another tab.
fn log(move: Move, outcome: Planting) -> Bool {
  is_recorded = saved.record(move, outcome, @days)
  if is_recorded { @remembered = outcome }
  is_recorded
}

pub fn save_seed(child: Seed) {
  saved.save_seed(child, @planting)
  @remembered = @planting
}

pub fn sow(next: Job) {
  replant(next, u32(Random.below(1 << 32)), saved.book.diary.next_seed())
}

// The tools start where they did before, even on the open tray. `kind` is a seed from the tin.
pub fn start_over(kind: Seed? = none) {
  replant(
    @job,
    saved.book.diary.luck,
    kind else saved.book.diary.next_seed(),
    is_from_tin: kind is not none,
  )
}

action replant(next: Job, luck: u32, kind: Seed, is_from_tin: Bool = false) {
  skip if running

  stop_plan()

  // The player's answer is about this plant, and another tab may grow it while they think.
  seen = @planting
  if seen.is_under_way() or is_showing_day() {
    detail = "It has been growing for {@plant.days_used().with_noun("day", "days")}, and the tray only holds one."
    is_sure = await dialog.confirm(
      "Pull up this plant?",
      detail: detail,
      accept: "Pull it up",
      decline: "Keep it",
      is_destructive: true,
    )
    if not is_sure { return }
  } else if seen.has_unpicked_pod() {
    is_sure = await dialog.confirm(
      "Leave these seeds?",
      detail: "You haven't picked one from this plant's pod, and sowing will throw it away.",
      accept: "Leave them",
      decline: "Go back",
      is_destructive: true,
    )
    if not is_sure { return }
  }

  saved.sow(seen, next, luck, kind, is_from_tin)
  resume()
}

// A new plan for the same plant needn't interrupt a day, a demonstration or the shears.
pub fn catch_up() {
  stop_plan()
  if @remembered.diary != saved.book.diary { resume() }
  @wanted_day = @picked_day
}

// Drops whatever was going on, and takes up the plant in the saved diary.
fn resume() {
  grow.stop()
  grow_each_day.stop()
  demo.stop()
  reel.clear()
  @playing_settings = none
  @shears = none
  @remembered = @planting
  @wanted_day = @picked_day
}
