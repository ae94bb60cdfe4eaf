// The controls that take the sliders' place while the player chooses where to cut.
import icons { Icon }
import ./game/current
import ./game/shears
import ./parts/slider { Slider }
import ./rules/segment

fn millimeters(segments: Int) -> Text { "{(F64(segments) * segment.length).to_fixed(0)} mm" }

pub view Pruning(keep: Int) {
  live size = current.plant.stem.segments.size

  <section class="controls" aria-label="Pruning">
    <Slider
      class="shears"
      label="Stem to keep"
      reading={millimeters(keep)}
      level={keep}
      least={1}
      most={@size - 1}
      step={1}
      on.slide={shears.aim(value)}
    />
    <div class="choices">
      <CutButton segments={@size - keep}/>
      <button on.click={shears.put_down()}>"Cancel"</button>
    </div>
  </section>
}

view CutButton(segments: Int) {
  <button class="danger" autofocus on.click={shears.cut()}>
    <Icon name={icons.scissors}/>
    "Cut off {millimeters(segments)}"
  </button>
}
