// Editing the plan, and picking one of its days.
import ../game
import ../rules/plan { Plan }
import ../rules/tray { Settings }
import ../saved
import ./current
import ./shears

pub live days = saved.book.plan()
pub live preview = plan.preview(current.plant, @days)

// A finished plant has no coming day, so its plan stands for the one that it finished on.
pub live first_day =
  current.plant.days_used() + (if current.plant.status() == :growing { 1 } else { 0 })

// Each tab has its own pick. It's kept as a day's number, which growing the days before can't
// change.
var wanted_day = 0

// An index counts the plan's days from 0. A day is numbered as the player sees it.
pub live picked_index = (@wanted_day - @first_day).clamp(0, @days.size - 1)
pub live picked_day = @first_day + @picked_index
pub live picked_settings = @days[@picked_index]

live can_pick =
  game.activity.can_pick_day and current.plant.status() == :growing and not shears.are_out

live can_resize = @can_pick and game.activity.can_edit_plan
pub live can_add_day = @can_resize and @days.size < plan.room(current.planting.diary)
pub live can_remove_day = @can_resize and @days.size > 1

// Takes any numbers, and gets as near to them as the gear allows.
pub fn adjust(lamp: Int? = none, brightness: Int? = none, spin: Int? = none) {
  if not game.activity.can_edit_plan { return }
  wanted = current.plant.mission.gear.limit(Settings {
    lamp: (lamp else @picked_settings.lamp).floor_mod(360),
    brightness: (brightness else @picked_settings.brightness).clamp(0, 100),
    spin: (spin else @picked_settings.spin).clamp(0, tray.top_rpm),
  })

  if wanted != @picked_settings { _ = replan(plan.with_settings(@days, @picked_index, wanted)) }
}

pub fn pick(day: Int) {
  if @can_pick {
    @wanted_day = day.clamp(@first_day, @first_day + @days.size - 1)
  }
}

// Forgets a pick that's no longer in the plan, so that it doesn't come back when its day does.
pub fn settle_pick() { @wanted_day = @picked_day }

pub fn add_day() {
  if @can_add_day and replan(plan.with_day_added(@days)) { pick(@first_day + @days.size - 1) }
}

pub fn remove_day() {
  if @can_remove_day and replan(plan.without_day(@days, @picked_index)) { pick(@picked_day) }
}

// Returns false if the plant or its plan had moved on in another tab.
fn replan(next: Plan) -> Bool { saved.replan(next, current.planting.diary, @days) }
