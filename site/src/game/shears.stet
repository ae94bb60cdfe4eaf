// Choosing where to cut the stem, and cutting it.
import ../game
import ../rules/attempt
import ./current
import ./planning

// While the shears are out, this is how many segments their cut would keep.
pub var keep: Int? = none

// A save that had any other cut in it would count as damaged.
tested claim if @keep is some(keep) { current.plant.can_prune(keep) }

pub live are_out = @keep is not none
pub live can_pick_up = game.awaits_move and current.plant.can_prune(1)

// The shears start a day's growth back from the tip.
pub fn pick_up() {
  if @can_pick_up { aim(current.plant.stem.segments.size - attempt.steps_a_day) }
}

pub fn aim(keep: Int) {
  @keep = max(min(keep, current.plant.stem.segments.size - 1), 1)
}

pub fn put_down() { @keep = none }

pub fn cut() {
  kept = @keep else return
  put_down()
  var pruned = copy current.planting
  pruned.prune(kept)
  _ = current.record(:prune(kept), pruned, planning.days)
}
