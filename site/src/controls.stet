// The lamp's and the tray's sliders, and the buttons that grow the plant.
import icons { Icon }
import widgets/tabs
import ./demo
import ./game
import ./game/growing
import ./game/planning
import ./parts/slider { Slider }
import ./planner { PlanResult, PlanRow }
import ./presses

pub view Controls() {
  live gear = game.shown.mission.gear
  live felt = game.shown.conditions(game.tray_settings)
  live tip = game.lit_plant.stem.tip().middle()
  live light = (@felt.light_at(@tip).length() * 100.0).to_fixed(0)

  <section class="controls" aria-label="The coming days">
    <PlanRow/>
    <tabs.Panel id="plan">
      <Slider
        label="Lamp position"
        reading={if @gear.brightest == 0 { "Blown" } else { "{game.slider_settings.lamp}°" }}
        level={(game.slider_settings.lamp - @gear.rail_start).floor_mod(360)}
        most={@gear.rail_span}
        on.slide={planning.adjust(lamp: @gear.rail_start + value)}
      />
      <Slider
        label="Brightness"
        reading="{game.slider_settings.brightness}%"
        level={game.slider_settings.brightness}
        most={@gear.brightest}
        on.slide={planning.adjust(brightness: value)}
      />
      <Slider
        class="spin"
        label="Spin"
        reading={if @gear.fastest == 0 { "Locked" } else { "{game.slider_settings.spin} rpm" }}
        level={game.slider_settings.spin}
        most={@gear.fastest}
        on.slide={planning.adjust(spin: value)}
      />
      <p class="felt">
        "The tip feels " <b class="lit">"{@light}% light"</b> " and "
        <b class="pull">"{@felt.pull_at(@tip).length().to_fixed(2)} g"</b>
      </p>
    </tabs.Panel>
    if demo.is_on {
      <button class="grow" autofocus on.click={demo.stop()}>"Back to my plant"</button>
    } else {
      <GrowButtons/>
    }
    <PlanResult/>
  </section>
}

fn grow_or_stop(event: PointerEvent) {
  if presses.is_second_click(event) { return }
  if game.activity == :growing_plan { growing.stop_plan() } else { growing.grow_plan() }
}

view GrowButtons() {
  live is_growing_plan = game.activity == :growing_plan

  <div class="choices growing">
    <button
      class="primary grow"
      aria-label="Grow a day"
      aria-disabled={not growing.can_grow}
      on.click={growing.grow_day()}
    >
      <Icon name={icons.sprout}/>
      "Grow a day"
      <kbd class="wide-only" aria-hidden="true">"G"</kbd>
    </button>
    // It's one button, so that it keeps the focus as the plan starts and ends.
    <button
      class="grow"
      autofocus={@is_growing_plan}
      aria-disabled={if @is_growing_plan { growing.is_stopping } else { not growing.can_grow }}
      on.click={grow_or_stop(event)}
    >
      <Icon name={if @is_growing_plan { icons.square } else { icons.fast_forward }}/>
      if @is_growing_plan { "Stop" } else { "Grow the plan" }
    </button>
  </div>
}
