// The row of planned days, and the line that gives their result.
import widgets/tabs
import ./demo
import ./game/current
import ./game/planning
import ./words

// Its tabs go with the sliders, which are in the panel of the same id.
pub view PlanRow() {
  live numbers = List.filled_by(planning.days.size, at => planning.first_day + at)

  <div class="plan" class.put-away={demo.is_on}>
    <tabs.Tabs
      id="plan"
      aria-label="Planned days"
      items={@numbers}
      selected={planning.picked_day}
      on.select={planning.pick(value)}
    >
      view label(number) { <DayLabel number={number}/> }
    </tabs.Tabs>
    <button aria-disabled={not planning.can_remove_day} on.click={planning.remove_day()}>
      "Remove this day"
    </button>
    <button aria-disabled={not planning.can_add_day} on.click={planning.add_day()}>
      "Add a day"
    </button>
  </div>
}

view DayLabel(number: Int) {
  at = number - planning.first_day
  day = planning.days.get(at) else return

  <b>"Day {number}"</b>
  " "
  if at > 0 and not planning.preview.needs(at) {
    <small class="needless">"not needed"</small>
  } else if current.plant.mission.gear.brightest == 0 {
    <small class="pull">"{day.spin} rpm"</small>
  } else {
    <small class="lit">"{day.lamp}°"</small>
  }
}

// It's there even when it's empty, since a screen reader only announces a change to one that is.
pub view PlanResult() {
  live is_shown = planning.preview.has_several_days() and not demo.is_on
  live is_promising = planning.preview.outcome().retrieved() > current.plant.retrieved()

  <p class="result" class.promising={@is_promising} class.sr-only={not @is_shown} role="status">
    if @is_shown { {words.plan_result(planning.preview)} }
  </p>
}
