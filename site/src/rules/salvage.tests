import ./sample_saves { best_texts, parts, save_of, spoilings, with_part, without_part }
import ./samples { tended }
import ./tray

test "any damage to one part of a save loses that part alone, and says so" {
  for at, part in parts {
    for bad in spoilings(json.parse(part).root()) + ["null"] {
      expect read(with_part(at, bad)) == without_part(at)
    }
  }
}

test "any number of a save's parts can be lost at once" (is_damaged: [Bool; 5]) {
  damaged = List.filled_by(5, at => if is_damaged[at] { "0" } else { copy parts[at] })
  left = List.filled_by(5, at => if is_damaged[at] { "" } else { copy parts[at] })
  found = read(save_of(damaged))
  expect found.book == json.decode<Logbook>(save_of(left))
  expect [Loss.plant, :stars, :seeds, :everything].map(loss => found.lost.has(loss))
    == [is_damaged[0], is_damaged[1..3].has(true), is_damaged[3..].has(true), false]
}

test "whatever the game saves is read whole" (
  plant: Diary,
  days: List<tray.Settings>,
  tin: List<Seed>,
  job: Job,
  best: Best,
) {
  set_time_limit(120s)

  book = Logbook.restored(
    tended(Diary { ..plant, moves: [] }, plant.moves).diary,
    Plan.of(days.map(day => plant.job.mission(plant.luck).gear.limit(day))),
    [some((job, Best { ..best, days: max(best.days, 1) }))],
    tin.map(kind => some(kind)),
  )
  for text in [json.encode(book), json.pretty(json.encode(book))] {
    expect read(text) == Salvage { book, lost: [] } and book.tin == tin
  }
}

test "a save that has extra fields, or leaves out what's empty, is intact" {
  text = each(
    save_of(parts),
    save_of(parts).replace(`"luck"`, `"water":3,"luck"`).replace(`"tin"`, `"pets":[],"tin"`),
    `{"diary":{"seed":{"light":9,"pull":9,"straightening":1}}}`,
    `{"tin":[{"light":6,"pull":4,"straightening":5}]}`,
  )
  expect read(text) == Salvage { book: json.decode<Logbook>(text), lost: [] }
}

test "a list that isn't one, or a part whose name is damaged, is lost by itself" {
  (name, loss) = each(("diary", Loss.plant), ("bests", Loss.stars), ("tin", Loss.seeds))
  var rest = json.parse(save_of(parts)).tree()
  _ = rest.remove(name)
  expected = Salvage { book: json.decode<Logbook>(rest.json()), lost: [loss] }
  expect read(save_of(parts).replace(json.quote(name), `"x"`)) == expected
  _ = rest.put(name, json.parse(each("null", "3", `{"x":1}`)).tree())
  expect read(rest.json()) == expected
}

test "a best that can't have been earned gives no stars" {
  expect read(with_part(2, best_texts[1].replace("14", each("0", "-4")))) == without_part(2)

  // The first mission's eight days have been put down to the runaway.
  expect read(with_part(1, best_texts[0].replace("first_light", "runaway"))) == without_part(1)
}

test "text that's cut off anywhere, or isn't a logbook, starts everything new" {
  whole = save_of(parts)
  for text in List.filled_by(whole.size, size => whole.first_bytes(size)) + ["[]", "null", "7"] {
    expect read(text) == Salvage { book: Logbook(), lost: [:everything] }
  }
}

const day_text = `{"lamp":60,"brightness":80,"spin":5}`
const plan_text = `[{"lamp":0,"brightness":100,"spin":0},` + day_text + "]"

fn with_plan(save: Str, text: Str) -> Text { save.replace(`"tin"`, `"plan":` + text + `,"tin"`) }

fn without_plan(save: Str) -> Salvage {
  Salvage { book: json.decode<Logbook>(save), lost: [:plan] }
}

fn days_text(count: Int) -> Text { "[{List.filled(count, Text(day_text)).join(",")}]" }

test "any damage to the plan loses all of it and nothing else, and says so" {
  save = save_of(parts)
  for bad in spoilings(json.parse(plan_text).root()) + ["null", "[]", days_text(7)] {
    expect read(with_plan(save, bad)) == without_plan(save)
  }

  expect read(with_plan(save, plan_text).replace(`"plan"`, `"x"`)) == without_plan(save)
}

test "a plan that's beyond the gear, or outlasts the water, is damaged" {
  unspun = save_of(parts).replace("cargo_day", "loose_spanner")
  expect read(with_plan(unspun, plan_text)) == without_plan(unspun)

  // Cargo day has 24 days of water.
  dry = Diary { job: :cargo_day, moves: List.filled(21, diary.Move.grow(tray.Settings {})) }
  late = with_part(0, json.encode(dry))
  expect read(with_plan(late, days_text(4))) == without_plan(late)
  expect read(with_plan(late, days_text(3))).book.plan().size == 3
}

test "the plan outlasts damage to any part but its plant" {
  for at in 0..parts.size {
    found = read(with_plan(with_part(at, "0"), plan_text))
    expect found.lost == without_part(at).lost
    expect found.book.planned == if at == 0 { none } else { some(json.decode<Plan>(plan_text)) }
  }
}
