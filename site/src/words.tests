import ./rules/demonstration
import ./rules/plane { Vector }
import ./rules/seed
import ./rules/tool { Kind }

fn after(start: Attempt, days: [Settings]) -> Attempt {
  var plant = copy start
  for settings in days { plant = attempt.after_day(plant, settings) }

  plant
}

fn sown(job: Job) -> Attempt { Attempt(job.mission(0), seed.station_stock) }

fn said(plant: Attempt, settings: Settings) -> Text {
  advice(:cargo_day, plan.preview(plant, [settings]), 0, settings)
}

const lit = Settings { brightness: 100 }

test "the advice foretells each catch, and gives thanks for it just once" {
  days = demonstration.days(:two_at_once)
  lines = List.filled_by(days.size, day => said(after(sown(:two_at_once), days[..day]), days[day]))
  expect lines.filter(line => not line.starts_with("The dotted line")) == [
    "That's it! Grow now, and the stem encloses the scissors.",
    "I've got the scissors, thank you! On to the next.",
    "That's it! Grow now, and the stem encloses the mug.",
  ]
}

test "the advice says why a shoot isn't turning or growing" {
  expect said(sown(:cargo_day), Settings { lamp: 45, brightness: 100 }).contains("in shade")
  expect said(sown(:cargo_day), Settings { lamp: 180, brightness: 100 }).contains("dotted line")
  expect said(sown(:cargo_day), Settings {}).contains("just straightens")
  expect said(after(sown(:first_light), List.filled(9, lit)), lit).contains("against the rim")
}

test "the shade that the advice speaks of is the picked day's, at its start" {
  side = Settings { lamp: 45, brightness: 100 }
  preview = plan.preview(sown(:cargo_day), [lit, lit, lit, side])
  expect said(preview.now(), side).contains("in shade")
  expect advice(:cargo_day, preview, 3, side).contains("the stem that the plan would grow")
}

test "the first mission's advice teaches planning, and says when a plan will do" {
  days = demonstration.days(:first_light)
  lines = [(0, 1), (2, 3), (4, 5), (2, 7), (2, 8), (7, 8)].map(((grown, planned)) => {
    preview = plan.preview(after(sown(:first_light), days[..grown]), days[grown..planned])
    advice(:first_light, preview, 0, days[grown])
  })

  phrases = [
    "add a day to plan",
    "add days to plan",
    "add days to the plan",
    "Pick a day",
    "Grow the plan",
    "That's it!",
  ]
  for i, line in lines { expect line.contains(phrases[i]) }
}

test "the advice explains a loop that closes across a handle" {
  var layout = Job.first_light.mission(0)
  layout.tools[0].center = Vector { x: -10.0 }
  days = demonstration.days(:first_light) + [Settings { lamp: 270, brightness: 100 }]
  plant = after(Attempt(layout, seed.station_stock), days)
  expect plant.retrieved() == 0 and said(plant, lit).starts_with("So close. The handle of the mug")
}

test "a plan's catches are in the order that they'd happen, without those already made" {
  days = demonstration.days(:two_at_once)
  var layout = Job.two_at_once.mission(0)
  if each(false, true) { layout.tools.reverse() }
  on_day = List.filled_by(8, day => after(Attempt(layout, seed.station_stock), days[..day]))
  expect plan_result(plan.preview(on_day[6], days[6..12]))
    == "Plan: scissors on day 7, mug on day 12"
  expect plan_result(plan.preview(on_day[7], days[7..12])) == "Plan: mug on day 12"
  expect plan_result(plan.preview(on_day[7], days[7..11])) == "Plan: nothing retrieved by day 11"
}

test "the tray is described" {
  expect description(sown(:first_light))
    == "The tray. The tip is 131 mm from the hub at 198°, and heads toward 0°. The mug is 35 mm from the hub at 98°."
}

test "the scissors are described in the plural" {
  text = description(sown(:two_at_once))
  expect text.contains("The scissors are ") and text.contains("The mug is ")
}

test "every tool's verb agrees with its name" (kind: Kind) {
  var layout = Job.first_light.mission(0)
  layout.tools[0].kind = kind
  verb = if kind.name.ends_with("s") { "are" } else { "is" }
  expect description(Attempt(layout, seed.station_stock))
    .ends_with(" The {kind.name} {verb} 35 mm from the hub at 98°.")
}

test "a loss of several parts names each" {
  expect loss([:plant, :seeds]) == "Your save was damaged, and the plant and some seeds were lost."
  expect loss([:plan, :stars]) == "Your save was damaged, and the plan and some stars were lost."
  expect loss([:plant, :stars, :seeds])
    == "Your save was damaged, and the plant, some stars and some seeds were lost."
}
