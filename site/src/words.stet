// What the astronaut has to say.
import ./rules/attempt { Attempt }
import ./rules/plan { Preview }
import ./rules/plane
import ./rules/roster { Job }
import ./rules/salvage { Loss }
import ./rules/segment
import ./rules/snare { Handle }
import ./rules/tray { Settings }

pub table briefing(job: Job) -> Str {
  :first_light     => "My mug has floated out over the plant tray, and I can't reach it. Grow the stem in a loop round its handle."
  :loose_spanner   => "This one wanders, and its handle is small, so the loop has to close tight. The dots show where it's going."
  :lights_out      => "The lamp has blown. Spin the tray, and the shoot will take the hub for up. The pull is strongest at the rim."
  :jammed_rail     => "The lamp is stuck on the top half of its rail. Spin will have to bring the shoot back down."
  :cargo_day       => "We've nowhere else to put these bags. Stem that's in their shade can't feel the lamp, but it still feels the spin."
  :two_at_once     => "Two things, one plant. Think about which way the shoot will be facing when it leaves the first loop."
  :runaway         => "The fans have got hold of my spanner. Don't chase it. Grow a loop on its track, and let it drift in."
  :brownout        => "We're on a third of our power. Station stock will barely turn, so sow a seed that you've bred to love the light."
  :spring_cleaning => "There's an inspection coming, and everything's loose. One long stem should do it."
  :open_tray       => "Three things have got loose, in new places each time that you pick this mission. Grow whatever you like."
}

// `settings` are the picked day's.
pub fn advice(job: Job, preview: Preview, picked_index: Int, settings: Settings) -> Text {
  plant = preview.now()
  tomorrow = preview.tomorrow()
  coming = names_where(plant, i => plant.catches[i] is none and tomorrow.catches[i] is not none)
  if not coming.is_empty() {
    return "That's it! Grow now, and the stem encloses {coming}."
  }

  if plant.is_at_rim() {
    return "The tip is against the rim. Turn it inward, or prune it back."
  }

  taken = names_where(
    plant,
    i => plant.catches[i] is some(caught) and caught.step > plant.step - attempt.steps_a_day,
  )
  if not taken.is_empty() { return "I've got {taken}, thank you! On to the next." }

  snagged =
    names_where(plant, i => plant.catches[i] is none and is_snagged(plant, plant.handles()[i]))
  if not snagged.is_empty() {
    return "So close. The handle of {snagged} is lying across the stem, and has to be wholly inside."
  }

  light = plant.conditions(settings).light_at(preview.start_of(picked_index).stem.tip().middle())
  if settings.brightness > 0 and light.length() == 0.0 {
    return "The tip is in shade, and can't feel the lamp."
  }

  if settings.brightness == 0 and settings.spin == 0 {
    return "With no light and no spin, the young stem just straightens."
  }

  if job == :first_light {
    lesson(plant.days_used(), preview.has_several_days(), preview.outcome().retrieved() > 0)
  } else if preview.has_several_days() {
    "The dotted line is the stem that the plan would grow. Pick a day to change it."
  } else {
    "The dotted line is tomorrow's stem. Only the green part can still bend."
  }
}

table lesson(day: Int, has_several_days: Bool, gets_mug: Bool) -> Str {
  _     | _    | true => "That loop gets the mug. Grow the plan, and it will turn out just as you see it."
  0..=9 | true | _    => "Pick a day and move its lamp. Head just past the mug, then go about 60° further round each day."
  0     | _    | _    => "Drag the lamp round the rim, and watch the dotted stem. Grow a day, or add a day to plan ahead."
  1..=2 | _    | _    => "Brown stem has hardened for good. Steer just past the mug, and add days to plan a loop round it."
  3..=9 | _    | _    => "Now add days to the plan, each with the lamp about 60° further round, and the tip will loop."
  _     | _    | _    => "Gone astray? Prune the stem back to where it was right, or watch how the ground crew did it."
}

// A much smaller handle in the same place would be enclosed.
fn is_snagged(plant: Attempt, handle: Handle) -> Bool {
  snare.find(plant.stem.joints(), Handle { ..handle, radius: 3 * plane.grains_per_mm }) is not none
}

// Such as "the mug and the key", or "" if there are none.
fn names_where(plant: Attempt, is_meant: fn(Int) -> Bool) -> Text {
  var names = List<Text>()
  for i, tool in plant.mission.tools {
    if is_meant(i) { names.push("the {tool.kind.name}") }
  }

  names.join(" and ")
}

// What a plan would retrieve.
pub fn plan_result(preview: Preview) -> Text {
  plant = preview.now()
  outcome = preview.outcome()
  var coming = List<(Int, Text)>()
  for i, tool in plant.mission.tools {
    if plant.catches[i] is none and outcome.catches[i] is some(caught) {
      coming.push((caught.step, "{tool.kind.name} on day {caught.day()}"))
    }
  }

  if coming.is_empty() {
    return "Plan: nothing retrieved by day {outcome.days_used()}"
  }

  "Plan: {coming.sorted_by(entry => entry.0).map(entry => entry.1).join(", ")}"
}

// The picture in words, for someone who can't see it.
pub fn description(plant: Attempt) -> Text {
  tip = plant.stem.tip()
  heading = (tip.heading / segment.degree).floor_mod(360)
  var text = "The tray. The tip is {whereabouts(tip.end)}, and heads toward {heading}°."
  for i, handle in plant.handles() {
    if plant.catches[i] is none {
      kind = plant.mission.tools[i].kind
      text.add(" The {kind.name} {kind.verb} {whereabouts(handle.center)}.")
    }
  }

  text
}

fn whereabouts(spot: plane.Spot) -> Text {
  "{spot.vector().length().to_fixed(0)} mm from the hub at {spot.vector().bearing().to_fixed(0)}°"
}

// What a damaged save has cost.
pub fn loss(lost: [Loss]) -> Text {
  require not lost.is_empty()

  names = lost.map(part => Text(name_of(part)))
  (others, last) = (names[..names.size - 1], names[names.size - 1])
  list = if others.is_empty() { copy last } else { "{others.join(", ")} and {last}" }
  verb = if lost is [:plant] | [:plan] | [:everything] { "was" } else { "were" }
  "Your save was damaged, and {list} {verb} lost."
}

table name_of(part: Loss) -> Str {
  :plant      => "the plant"
  :plan       => "the plan"
  :stars      => "some stars"
  :seeds      => "some seeds"
  :everything => "everything"
}
