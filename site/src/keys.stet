// The keyboard. Each command checks for itself whether it's possible just now.
import widgets/shortcuts { Command }
import ./demo
import ./game/growing
import ./game/planning
import ./game/shears
import ./rules/tray { notch }

pub type Order =
  | grow
  | grow_plan
  | lamp(Int)
  | brightness(Int)
  | spin(Int)
  | pick(Int)
  | add_day
  | remove_day
  | prune
  | cancel

// These are letters, so that the arrows, Space and Enter are left to the sliders and the buttons.
// It isn't a const, since the claims in app.stet would then have to prove that each key is valid.
pub live commands: List<Command<Order>> = [
  Command { id: :grow, label: "Grow a day", keys: "g" },
  Command { id: :grow_plan, label: "Grow the plan", keys: "shift+g" },
  Command { id: :lamp(-notch), label: "Lamp counterclockwise", keys: "a" },
  Command { id: :lamp(notch), label: "Lamp clockwise", keys: "d" },
  Command { id: :brightness(notch), label: "Brighter", keys: "e" },
  Command { id: :brightness(-notch), label: "Dimmer", keys: "q" },
  Command { id: :spin(notch), label: "Spin faster", keys: "w" },
  Command { id: :spin(-notch), label: "Spin slower", keys: "s" },
  Command { id: :pick(-1), label: "Pick the day before", keys: "j" },
  Command { id: :pick(1), label: "Pick the day after", keys: "k" },
  Command { id: :add_day, label: "Add a day", keys: "n" },
  Command { id: :remove_day, label: "Remove this day", keys: "x" },
  Command { id: :prune, label: "Prune", keys: "p" },
  Command { id: :cancel, label: "Stop the plan, pruning or watching", keys: "escape" },
]

var listener = shortcuts.Listener()

pub fn press(event: KeyEvent) {
  order = @listener.press(event, @commands) else return
  match order {
    // A key that's held down would use up all the water, or remove the whole plan.
    :grow => if not event.repeat { growing.grow_day() }
    :grow_plan => if not event.repeat { growing.grow_plan() }
    :lamp(change) => planning.adjust(lamp: planning.picked_settings.lamp + change)
    :brightness(change) => planning.adjust(brightness: planning.picked_settings.brightness + change)
    :spin(change) => planning.adjust(spin: planning.picked_settings.spin + change)
    :pick(change) => planning.pick(planning.picked_day + change)
    :add_day => planning.add_day()
    :remove_day => if not event.repeat { planning.remove_day() }
    :prune => shears.pick_up()
    :cancel => {
      growing.stop_plan()
      shears.put_down()
      demo.stop()
    }
  }
}
