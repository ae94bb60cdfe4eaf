// Saving a seed, and sowing a new plant once the player has agreed to give up the old one.
import widgets/dialog
import ../game
import ../rules/roster { Job }
import ../rules/seed { Seed }
import ../saved
import ./current
import ./growing

pub live pod = saved.book.diary.pod(current.plant)

pub fn save_seed(child: Seed) {
  saved.save_seed(child, current.planting)
  current.refresh_cache()
}

pub fn sow(next: Job) {
  replant(next, u32(Random.below(1 << 32)), saved.book.diary.next_seed())
}

// The tools start where they did before, even on the open tray. `kind` is a seed from the tin.
pub fn start_over(kind: Seed? = none) {
  replant(
    current.job,
    saved.book.diary.luck,
    kind else saved.book.diary.next_seed(),
    is_from_tin: kind is not none,
  )
}

action replant(next: Job, luck: u32, kind: Seed, is_from_tin: Bool = false) {
  skip if running

  growing.stop_plan()

  // The player's answer is about this plant, and another tab may grow it while they think.
  seen = current.planting
  if seen.is_under_way() or is_showing_day() {
    detail = "It has been growing for {current.plant.days_used().with_noun("day", "days")}, and the tray only holds one."
    is_sure = await dialog.confirm(
      "Pull up this plant?",
      detail: detail,
      accept: "Pull it up",
      decline: "Keep it",
      is_destructive: true,
    )
    if not is_sure { return }
  } else if seen.has_unpicked_pod() {
    is_sure = await dialog.confirm(
      "Leave these seeds?",
      detail: "You haven't picked one from this plant's pod, and sowing will throw it away.",
      accept: "Leave them",
      decline: "Go back",
      is_destructive: true,
    )
    if not is_sure { return }
  }

  saved.sow(seen, next, luck, kind, is_from_tin)
  game.resume()
}

// This is a function so that the claims in app.stet can ask what it returned, which they can't of a
// live value.
fn is_showing_day() -> Bool { game.activity is :playing_day | :growing_plan }
