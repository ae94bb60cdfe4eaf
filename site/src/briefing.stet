// The mission, its checklist, and the astronaut's advice.
import ./demo
import ./game
import ./game/current
import ./game/growing
import ./game/planning
import ./game/shears
import ./parts/tool_picture { ToolPicture }
import ./rules/roster { Job }
import ./rules/tool { Kind }
import ./words

pub view Briefing() {
  <section class="briefing" class.unbegun={current.plant.days_used() == 0} aria-label="Mission">
    <p class="eyebrow">
      if current.job == :open_tray {
        "Free play"
      } else {
        "Mission {Int(current.job) + 1} of {Job.all.size - 1}"
      }
      " · {game.shown.seed.name()}"
    </p>
    <h2>{current.job.title}</h2>
    if not game.is_over { <p>{words.briefing(current.job)}</p> }
    <ul class="checklist">
      for i, tool in game.shown.mission.tools key i {
        day = game.shown.catches.get(i)?.map(caught => caught.day())
        <li class.retrieved={day is not none}>
          <ToolIcon kind={tool.kind}/>
          if day is some(number) {
            "{tool.kind.name}: day {number}"
          } else {
            "{tool.kind.name}: adrift"
          }
        </li>
      }
    </ul>
  </section>
}

view ToolIcon(kind: Kind) {
  <svg viewBox={if kind == :mug { "-24 -42 84 84" } else { "-34 -14 82 82" }} aria-hidden="true">
    <ToolPicture kind={kind}/>
  </svg>
}

fn advice() -> Text {
  if shears.are_out {
    return "Touch the stem where you want to cut. It will grow on from there, but the days that you've spent are gone."
  }

  if demo.is_on {
    return "This is how the ground crew did it, on their own tray. Your plant is as you left it."
  }

  if not growing.can_grow { return "Growing…" }
  words.advice(current.job, planning.preview, planning.picked_index, game.slider_settings)
}

pub view Advice() {
  live is_promising =
    growing.can_grow and planning.preview.tomorrow().retrieved() > current.plant.retrieved()

  <p class="advice" role="status" class.promising={@is_promising}>{advice()}</p>
}
