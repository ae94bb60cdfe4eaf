import ./demonstration
import ./diary { Move }
import ./planting { Planting }
import ./tray

const diary_text = `{"job":"cargo_day","luck":7,"seed":{"light":6,"pull":5,"straightening":5},`
  + `"moves":[{"grow":{"lamp":90,"brightness":100,"spin":20}},{"prune":12}],`
  + `"saved_seed":{"light":8,"pull":5,"straightening":4}}`

const best_texts: List<Text> = [
  `["first_light",{"days":8,"outline":[{"x":-4000,"y":21500}]}]`,
  `["runaway",{"days":14,"outline":[{"x":100,"y":-200}]}]`,
]

const seed_texts: List<Text> = [
  `{"light":6,"pull":5,"straightening":5}`,
  `{"light":3,"pull":4,"straightening":7}`,
]

// The plant, two bests and two seeds.
const parts: List<Text> = [diary_text] + best_texts + seed_texts

// A part that's "" is left out.
fn save_of(texts: [Text]) -> Text {
  plant = if texts[0] == "" { json.encode(Diary {}) } else { copy texts[0] }
  bests = texts[1..3].filter(text => text != "").join(",")
  tin = texts[3..].filter(text => text != "").join(",")
  `{"diary":` + plant + `,"bests":[` + bests + `],"tin":[` + tin + "]}"
}

fn with_part(at: Int, text: Str) -> Text {
  var texts = copy parts
  texts[at] = text
  save_of(texts)
}

// The library's own reader says what's left when one part has gone.
fn without_part(at: Int) -> Salvage {
  loss = [Loss.plant, :stars, :stars, :seeds, :seeds][at]
  Salvage { book: json.decode<Logbook>(with_part(at, "")), lost: [loss] }
}

// Each way to spoil one value in this JSON, or one name, or to drop a member that's always written.
fn spoilings(node: Node) -> List<Text> {
  whole = node.json()
  var spoiled: List<Text> = [`"x"`, "true", "1.5", "1e999", `{"x":1,"x":1}`]
  for item in node.as_list() else json.no_items {
    spoiled += (spoilings(item) + ["null"]).map(bad => whole.replace(item.json(), bad))
  }

  for member in members(node) {
    (name, value) = (json.quote(member.name), member.value.json())
    var bad_members = spoilings(member.value).map(bad => "{name}:{bad}") + [`"?":` + value]
    if member.name != "saved_seed" { bad_members += ["{name}:null", ""] }
    others = members(node)
      .filter(other => other.name != member.name)
      .map(other => "{json.quote(other.name)}:{other.value.json()}")
    spoiled += bad_members.map(bad => "\{{(others + [bad]).filter(it => it != "").join(",")}}")
  }

  spoiled
}

test "any damage to one part loses that part alone, and says so" {
  for at, part in parts {
    for bad in spoilings(json.parse(part).root()) + ["null"] {
      expect read(with_part(at, bad)) == without_part(at)
    }
  }
}

test "any number of parts can be lost at once" (is_damaged: [Bool; 5]) {
  damaged = List.filled_by(5, at => if is_damaged[at] { "0" } else { copy parts[at] })
  left = List.filled_by(5, at => if is_damaged[at] { "" } else { copy parts[at] })
  found = read(save_of(damaged))
  expect found.book == json.decode<Logbook>(save_of(left))
  expect [Loss.plant, :stars, :seeds, :everything].map(loss => found.lost.has(loss))
    == [is_damaged[0], is_damaged[1..3].has(true), is_damaged[3..].has(true), false]
}

// The shears never make a cut that's impossible.
fn as_played(plant: Diary) -> Diary {
  var now = Planting(Diary { ..plant, moves: [] })
  for move in plant.moves {
    match move {
      :grow(settings) => _ = now.grow(settings)
      :prune(keep) => if now.plant.can_prune(keep) { now.prune(keep) }
    }
  }

  now.diary
}

test "whatever the game saves is read whole" (
  plant: Diary,
  days: List<tray.Settings>,
  tin: List<Seed>,
  job: Job,
  best: Best,
) {
  set_time_limit(120s)

  book = Logbook.restored(
    as_played(plant),
    Plan.of(days.map(day => plant.job.mission(plant.luck).gear.limit(day))),
    [some((job, Best { ..best, days: max(best.days, 1) }))],
    tin.map(kind => some(kind)),
  )
  for text in [json.encode(book), json.pretty(json.encode(book))] {
    expect read(text) == Salvage { book, lost: [] } and book.tin == tin
  }
}

test "a save that has extra fields, or leaves out what's empty, is sound" {
  text = each(
    save_of(parts),
    save_of(parts).replace(`"luck"`, `"water":3,"luck"`).replace(`"tin"`, `"pets":[],"tin"`),
    `{"diary":{"seed":{"light":9,"pull":9,"straightening":1}}}`,
    `{"tin":[{"light":6,"pull":4,"straightening":5}]}`,
  )
  expect read(text) == Salvage { book: json.decode<Logbook>(text), lost: [] }
}

test "a list that isn't one, or a part whose name is damaged, is lost by itself" {
  (name, loss) = each(("diary", Loss.plant), ("bests", Loss.stars), ("tin", Loss.seeds))
  var rest = json.parse(save_of(parts)).tree()
  _ = rest.remove(name)
  expected = Salvage { book: json.decode<Logbook>(rest.json()), lost: [loss] }
  expect read(save_of(parts).replace(json.quote(name), `"x"`)) == expected
  _ = rest.put(name, json.parse(each("null", "3", `{"x":1}`)).tree())
  expect read(rest.json()) == expected
}

test "a best that can't have been earned gives no stars" {
  expect read(with_part(2, best_texts[1].replace("14", each("0", "-4")))) == without_part(2)

  // The first mission's eight days have been put down to the runaway.
  expect read(with_part(1, best_texts[0].replace("first_light", "runaway"))) == without_part(1)
}

test "text that's cut off anywhere, or isn't a logbook, starts everything new" {
  whole = save_of(parts)
  for text in List.filled_by(whole.size, size => whole.first_bytes(size)) + ["[]", "null", "7"] {
    expect read(text) == Salvage { book: Logbook(), lost: [:everything] }
  }
}

// The first edition saved this after a day at each of these bearings, at 60 rpm.
fn old_save(job: Str, lamps: [Int]) -> Text {
  moves = lamps.map(lamp => json.fill(`{"grow":{"lamp":?,"brightness":100,"spin":60}}`, lamp))
  plant = `{"job":"` + job + `","luck":7,"seed":{"light":4,"pull":4,"straightening":5},`
  with_part(0, plant + `"moves":[` + moves.join(",") + "]}")
}

test "an old plant that grew in the top bag's shade is just as it was, and so is its pod" {
  found = read(old_save("cargo_day", List.filled(10, 0)))
  expect found.lost == [] and found.book.diary.edition == :first
  expect read(json.encode(found.book)) == found

  // These figures are from the build before the bag was moved.
  plant = found.book.diary.replay()
  joints = plant.stem.joints()
  expect plant.status() == :complete and plant.days_used() == 10 and plant.stem.hardened == 98
  expect (joints.size, joints.sum(it => it.x), joints.sum(it => it.y)) == (113, -104135, 19894)
  expect found.book.diary.pod(plant)[0] == Seed { light: 6, pull: 4, straightening: 6 }
}

fn edition_of(job: Str, lamps: [Int]) -> Edition { read(old_save(job, lamps)).book.diary.edition }

test "an old plant keeps the top bag only if the move would change it" {
  expect edition_of("cargo_day", []) == :second and edition_of("cargo_day", [180, 180]) == :second
  expect edition_of("two_at_once", [0, 0, 0, 0]) == :second

  // One was shaded where the bag was, and the other would be where it is now.
  expect edition_of("cargo_day", [0, 0, 0, 0]) == :first
    and edition_of("cargo_day", [305]) == :first
}

test "a damaged edition loses the plant, which isn't grown again on another tray" {
  text = json.encode(Diary {
    ..read(old_save("cargo_day", [0, 0, 0, 0])).book.diary,
    edition: each(Edition.all),
  })

  expect read(with_part(0, text)).lost == []
  name = json.parse(text).at("edition").json()
  for bad in spoilings(json.parse(name).root()) + ["null"] {
    expect read(with_part(0, text.replace(name, bad))) == without_part(0)
  }

  expect read(with_part(0, text.replace(`"edition"`, `"?"`))) == without_part(0)
}

fn save_with(plant: Diary) -> Text { with_part(0, json.encode(plant)) }

type Turn = grow(tray.Settings) | cut_back(u8)
type Turns = List<Turn> where it.size <= 8

// The diary of a player who takes these turns, as far as the shears let them.
fn tended(sown: Diary, turns: [Turn]) -> Planting {
  var now = Planting(sown)
  for turn in turns {
    size = now.plant.stem.segments.size
    match turn {
      :grow(settings) => _ = now.grow(settings)
      :cut_back(count) => if size > 1 { now.prune(size - 1 - Int(count) % (size - 1)) }
    }
  }

  now
}

test "any cut that keeps some stem and cuts some off is sound, and any other loses the plant" (
  job: Job,
  luck: u32,
  turns: Turns,
) {
  set_time_limit(120s)

  played = tended(Diary { job, luck }, turns)
  if played.plant.status() != :growing { return }
  size = played.plant.stem.segments.size
  for keep in [-1, 0, 1, size - 1, size] {
    entry = Diary { ..played.diary, moves: played.diary.moves + [:prune(keep), :grow(dark)] }
    text = save_with(entry)
    sound = Salvage { book: json.decode<Logbook>(text), lost: [] }
    for written in [copy text, json.pretty(text)] {
      expect read(written) == if 1 <= keep < size { copy sound } else { without_part(0) }
    }
  }
}

const dark = tray.Settings {}

test "a cut after the plant has finished loses it, whether it won or ran dry" {
  (job, days) =
    each((Job.cargo_day, demonstration.plan(:cargo_day)), (Job.first_light, List.filled(20, dark)))
  moves = days.map(day => Move.grow(day))
  expect read(save_with(Diary { job, moves: moves + [:prune(5)] })) == without_part(0)
  expect read(save_with(Diary { job, moves: moves[..moves.size - 1] + [:prune(5)] })).lost == []
}

// Nine of these days give Cargo day 105 segments with the bag at the top, and 88 without. Ten win
// it with the bag at the top.
fn held_for(days: Int, cuts: [Int], edition: Edition) -> Diary {
  day = Move.grow(tray.Settings { brightness: 100, spin: 60 })
  moves = List.filled(days, day) + cuts.map(keep => Move.prune(keep))
  Diary { job: :cargo_day, edition, moves }
}

// As a release from before the bag's move would write it.
fn unmarked(plant: Diary) -> Text {
  save_with(plant).replace(`"edition":` + json.encode(plant.edition) + ",", "")
}

test "a cut that the game saved is sound, even if the plant has changed trays since" {
  (plant, found_on) = each(
    (held_for(9, [100], :first), Edition.first),
    // A stump is the same on both trays, so the bag is moved.
    (held_for(9, [100, 1], :first), Edition.second),
    // Going back to an old release puts the bag at the top again.
    (held_for(10, [25], :second), Edition.first),
  )
  found = read(unmarked(plant))
  expect found.lost == [] and found.book.diary == Diary { ..plant, edition: found_on }
  expect read(json.encode(found.book)) == found
}

test "a cut that needs the top bag is damage to a plant that can't have grown under it" {
  expect read(save_with(held_for(9, [100], :second))) == without_part(0)
  expect read(unmarked(held_for(9, [105], :first))) == without_part(0)
}

const day_text = `{"lamp":60,"brightness":80,"spin":5}`
const plan_text = `[{"lamp":0,"brightness":100,"spin":0},` + day_text + "]"

fn with_plan(save: Str, text: Str) -> Text { save.replace(`"tin"`, `"plan":` + text + `,"tin"`) }

fn without_plan(save: Str) -> Salvage {
  Salvage { book: json.decode<Logbook>(save), lost: [:plan] }
}

fn days_text(count: Int) -> Text { "[{List.filled(count, Text(day_text)).join(",")}]" }

test "any damage to the plan loses all of it and nothing else, and says so" {
  save = save_of(parts)
  for bad in spoilings(json.parse(plan_text).root()) + ["null", "[]", days_text(7)] {
    expect read(with_plan(save, bad)) == without_plan(save)
  }

  expect read(with_plan(save, plan_text).replace(`"plan"`, `"x"`)) == without_plan(save)
}

test "a plan that's beyond the gear, or outlasts the water, is damaged" {
  unspun = save_of(parts).replace("cargo_day", "loose_spanner")
  expect read(with_plan(unspun, plan_text)) == without_plan(unspun)

  // Cargo day has 24 days of water.
  dry = Diary { job: :cargo_day, moves: List.filled(21, diary.Move.grow(tray.Settings {})) }
  late = with_part(0, json.encode(dry))
  expect read(with_plan(late, days_text(4))) == without_plan(late)
  expect read(with_plan(late, days_text(3))).book.plan().size == 3
}

test "the plan outlasts damage to any part but its plant" {
  for at in 0..parts.size {
    found = read(with_plan(with_part(at, "0"), plan_text))
    expect found.lost == without_part(at).lost
    expect found.book.planned == if at == 0 { none } else { some(json.decode<Plan>(plan_text)) }
  }
}
