import json
import test_tabs { BrowserTab, becomes_true, css, wait }
import ./helpers {
  bags_on_map, bags_on_tray, color_on_tray, day_shown, described, grow_day, grow_toward, is_in_view,
  is_woody, load, load_text, logbook_key, notices, open_game, open_loop, open_on_phone, pick_day,
  pick_mission, picked_day, plan_result, planned, point_on_tray, readings, seed_levels,
  store_unheard, stored_save, the_bags, the_loop, the_mapped_bags,
}
import ./rules/samples { grow_in, lamp_days, logbook_after, loop_logbook, plan_in, winning_logbook }
import ./rules/salvage { Loss }
import ./rules/seed
import ./rules/tray { Settings }

with test_tabs

const dropped = "This plant has changed in another tab, so that wasn't done."

test "a reload keeps the plant, its cuts and the lamp, even in the middle of a day" {
  tab = open_game()
  tab.type("Brightness", "0")
  grow_toward(tab, [0, 0])
  tab.click("Prune")
  tab.click("Cut off 60 mm")
  tab.type("Lamp position", "45")
  tab.click("Grow a day")
  tab.reload()
  wait(1s)
  expect day_shown(tab) == "Day 3" and readings(tab) == ["45°", "0%", "Locked"]
  expect is_woody(color_on_tray(tab, -40.0, 110.0)) and color_on_tray(tab, -40.0, -25.0).g < 100
}

test "a day that's set and not yet grown outlasts a reload, and shows in another tab" {
  first = open_game()
  second = open_game()
  second.click("Prune")
  first.type("Lamp position", "45")
  second.click("Cancel")
  first.reload()
  expect [first, second].all(tab => readings(tab) == ["45°", "100%", "Locked"])
}

test "two tabs tend one plant" {
  set_time_limit(120s)

  first = open_game()
  second = open_game()
  first.click("Prune")
  grow_day(second)
  expect day_shown(first) == "Day 1" and not first.is_visible("Cancel")

  // The second tab grows a day while the first is still showing one.
  first.click("Grow a day")
  wait(250ms)
  grow_day(second)
  grow_day(first)
  expect day_shown(first) == "Day 4" and day_shown(second) == "Day 4"
  expect notices(first) == [] and notices(second) == []
}

test "a demonstration outlasts another tab's edit, and ends at its day" {
  set_time_limit(120s)

  first = open_game()
  second = open_game()
  first.click("Show me")
  second.type("Lamp position", "90")
  wait(1s)
  expect first.is_visible("Back to my plant")

  second.click("Grow a day")
  expect not first.is_visible("Back to my plant") and day_shown(first) == "Day 1"
  expect planned(first) == ["Day 2 90°"] and notices(first) == []
}

// The tab shows the plant on day `seen`, but it slept while another tab grew that on to day 4.
fn tab_that_missed_days(seen: Int) -> BrowserTab {
  tab = open_game()
  grow_toward(tab, [0, 0, 90, 90][..seen])
  earlier = stored_save(tab)
  grow_toward(tab, [0, 0, 90, 90][seen..])
  latest = stored_save(tab)
  tab.store(:local, logbook_key, earlier)
  store_unheard(tab, latest)
  expect day_shown(tab) == "Day {seen}"
  tab
}

test "a tab that missed some days catches up, and doesn't put its own plant back" {
  set_time_limit(120s)

  (seen, first, second) = each(
    (1, "Grow a day", ""),
    (1, "Prune", "Cut off 60 mm"),
    (1, "Start over", "Pull it up"),
    (0, "Start over", ""),
  )
  tab = tab_that_missed_days(seen)
  latest = stored_save(tab)
  tab.click(first)
  if second != "" { tab.click(second) }
  wait(2s)
  expect stored_save(tab) == latest and day_shown(tab) == "Day 4"
  expect notices(tab) == [dropped]

  grow_day(tab)
  expect notices(tab) == []
  grown = described(tab)
  tab.reload()
  expect day_shown(tab) == "Day 5" and described(tab) == grown
}

// The tab shows the loop, but it missed another tab moving day 4's lamp to 0.
fn tab_that_missed_an_edit() -> BrowserTab {
  tab = open_loop()
  var latest = loop_logbook()
  plan_in(edit latest, lamp_days([0, 0, 120, 180, 240, 300]))
  store_unheard(tab, json.encode(latest))
  tab
}

test "growing or editing a plan that's out of date is dropped, and shows the latest" {
  set_time_limit(120s)

  tab = tab_that_missed_an_edit()
  latest = stored_save(tab)
  step = each("Grow the plan", "Grow a day", "Remove this day", "Brightness")
  if step == "Brightness" { tab.type(step, "50") } else { tab.click(step) }
  wait(2s)
  expect stored_save(tab) == latest and day_shown(tab) == "Day 2"
  expect notices(tab) == [dropped] and plan_result(tab) == "Plan: nothing retrieved by day 8"
  expect tab.value("Brightness") == "100" and tab.is_enabled("Grow the plan")
}

test "the rest of a drag doesn't take down the notice that its start was dropped" {
  tab = tab_that_missed_an_edit()
  point_on_tray(tab, 200.0, 0.0)
  tab.pointer_down()
  point_on_tray(tab, 200.0, 200.0)
  tab.pointer_up()
  expect notices(tab) == [dropped] and planned(tab)[..2] == ["Day 3 135°", "Day 4 0°"]
}

test "tabs share a plan but not a pick, and one's change stops the other's growing" {
  set_time_limit(120s)

  first = open_loop()
  second = open_game()
  pick_day(first, 7)
  pick_day(second, 8)
  first.click("Grow the plan")
  second.type("Lamp position", "305")
  wait(4s)
  rest = the_loop[1..5] + ["Day 8 305°"]
  expect [first, second].all(tab => planned(tab) == rest and notices(tab) == [])
  expect [first, second].map(picked_day) == ["Day 7", "Day 8"]

  // Each grows in turn, and takes over from the other.
  first.click("Grow the plan")
  second.click("Grow the plan")
  first.click("Grow a day")
  wait(4s)
  expect [first, second].all(tab => planned(tab) == rest[3..] and notices(tab) == [])
}

test "a growing plan stops at a change that its tab didn't hear of" {
  tab = open_loop()
  tab.click("Grow the plan")
  var latest = json.decode<Logbook>(stored_save(tab) else "")
  plan_in(edit latest, lamp_days([15, 30]))
  store_unheard(tab, json.encode(latest))
  wait(4s)
  expect planned(tab) == ["Day 4 15°", "Day 5 30°"] and notices(tab) == [dropped]
}

test "a tab that only missed a change to the tin still grows its day" {
  tab = open_game()
  tin = `{"tin":[{"light":6,"pull":4,"straightening":5}]}`
  store_unheard(tab, tin)
  grow_day(tab)
  expect day_shown(tab) == "Day 1" and tab.is_enabled("Grow a day")
  expect notices(tab) == []
  tab.click("Seed tin")
  expect tab.count(css("dialog .packet")) == 2
}

test "agreeing to pull up a plant doesn't cover the one that another tab has grown since" {
  first = open_game()
  second = open_game()
  grow_day(first)
  first.click("Start over")
  grow_day(second)
  first.click("Pull it up")
  expect [first, second].all(tab => day_shown(tab) == "Day 2")
  expect notices(first) == [dropped] and notices(second) == []
}

// The tab shows a winning plant, but it missed another tab's pick of the last seed in its pod.
fn miss_a_pick(tab: BrowserTab) {
  var latest = winning_logbook()
  load(tab, latest)
  expect latest.save_seed(Seed { light: 3, pull: 4, straightening: 7 }, Planting(latest.diary))
  store_unheard(tab, json.encode(latest))
}

test "a pick that's dropped says so on a phone, until the next is accepted" {
  tab = open_on_phone()
  miss_a_pick(tab)
  tab.click(css(".pod > :first-child"))
  expect seed_levels(tab, ".pod > [aria-pressed=true]") == ["3 4 7"]
  expect notices(tab) == [dropped] and is_in_view(tab, css(".toast"))

  tab.click(css(".pod > :first-child"))
  expect seed_levels(tab, ".pod > [aria-pressed=true]") == ["6 5 5"] and notices(tab) == []
}

test "a notice outlasts time, questions and another tab's moves, and goes when it's dismissed" {
  set_time_limit(120s)

  tab = open_game()
  miss_a_pick(tab)
  tab.click("Start over")
  tab.click("Leave them")
  other = open_game()
  other.click("Start over")
  grow_day(other)
  other.close()
  tab.click("Start over")
  tab.click("Keep it")
  wait(20s)
  expect day_shown(tab) == "Day 1" and notices(tab) == [dropped]
  tab.click("Dismiss")
  expect notices(tab) == []
}

test "a notice covers no control, counter or dialog, and isn't doubled by a second drop" {
  set_time_limit(120s)

  tab = open_on_phone()
  for spin in [1, 2] {
    latest = logbook_after(:lights_out, [Settings { spin }])
    store_unheard(tab, json.encode(latest))
    grow_day(tab)
  }

  expect notices(tab) == [dropped]
  windows = [(390, 800), (320, 568), (667, 375), (1280, 720)]
  for (width, height) in windows {
    tab.resize(width, height)
    notice = tab.bounding_box(css(".toast"))
    expect 0.0 <= notice.x <= F64(width) - notice.width
      and 0.0 <= notice.y <= F64(height) - notice.height
    expect not tab.bounding_boxes(css(".console, .day > *")).any(box => box.overlaps(notice))
  }

  tab.click("Missions")
  for (width, height) in windows {
    tab.resize(width, height)
    expect not tab.bounding_box(css("dialog.roomy")).overlaps(tab.bounding_box(css(".toast")))
  }
}

test "a damaged logbook gives a new plant" {
  tab = open_game()
  grow_day(tab)
  load_text(tab, `{"diary":{"seed":{"light":99}}}`)
  expect day_shown(tab) == "Day 0"
}

// First light is won, and the seed that was picked from it has grown for a day of the next mission.
fn sound_save() -> Text {
  var latest = winning_logbook()
  picked = Seed { light: 6, pull: 5, straightening: 5 }
  expect latest.save_seed(picked, Planting(latest.diary))
  expect latest.sow(Planting(latest.diary), :loose_spanner, 7, picked)
  grow_in(edit latest, [Settings { brightness: 100 }])
  json.encode(latest)
}

fn damaged_save(loss: Loss) -> Text {
  text = sound_save()
  match loss {
    :plant => text.replace(`"brightness":100`, `"brightness":"x"`)
    :plan => text.replace(`"tin"`, `"plan":[{"lamp":"x","brightness":100,"spin":0}],"tin"`)
    :stars => text.replace(`"days":8`, `"days":"x"`)
    :seeds => text.replace(`"tin":[{"light":6`, `"tin":[{"light":"x"`)
    :everything => text.first_bytes(text.size / 2)
  }
}

fn told(what: Str) -> Text { "Your save was damaged, and {what} lost." }

// The day, the mission, the stars, and the levels of the seeds in the tin.
fn belongings(tab: BrowserTab) -> Text {
  plant = [day_shown(tab)] + tab.texts(css(".briefing h2"))
  tab.click("Missions")
  stars = tab.texts(css("dialog hgroup p"))
  tab.click("Close")
  tab.click("Seed tin")
  tin = seed_levels(tab, "dialog")
  tab.click("Close")
  (plant + stars + tin).join(", ")
}

test "a damaged save keeps what it can, says what was lost, and is set aside by the next save" {
  set_time_limit(120s)

  (loss, what, kept) = each(
    (Loss.plant, "the plant was", "Day 0, First light, 3 of 30 stars, 6 5 5, 4 4 5"),
    (Loss.plan, "the plan was", "Day 1, A loose spanner, 3 of 30 stars, 6 5 5, 4 4 5"),
    (Loss.stars, "some stars were", "Day 1, A loose spanner, 0 of 30 stars, 6 5 5, 4 4 5"),
    (Loss.seeds, "some seeds were", "Day 1, A loose spanner, 3 of 30 stars, 6 5 5, 4 4 5"),
    (Loss.everything, "everything was", "Day 0, First light, 0 of 30 stars, 4 4 5"),
  )
  tab = open_on_phone()
  load_text(tab, damaged_save(loss))
  expect notices(tab) == [told(what)] and is_in_view(tab, css(".toast"))
  expect belongings(tab) == kept and stored_save(tab) == damaged_save(loss)

  tab.click("Grow a day")
  expect tab.texts(css(".advice")) == ["Growing…"]
  expect notices(tab) == [] and tab.stored(:local, "{logbook_key}.unread") == damaged_save(loss)
  tab.reload()
  expect notices(tab) == []
  expect belongings(tab) == kept.replace("Day 1", "Day 2").replace("Day 0", "Day 1")
}

test "a seed that's lost from the tin is still offered while its plant grows, and no longer" {
  set_time_limit(120s)

  grown = Diary {
    seed: Seed { light: 6, pull: 5, straightening: 4 },
    moves: lamp_days([0, 0]).map(day => Move.grow(day)),
  }

  tin = `[{"light":"x","pull":5,"straightening":4},{"light":3,"pull":3,"straightening":3}]`
  tab = open_game()
  load_text(tab, `{"diary":` + json.encode(grown) + `,"bests":[],"tin":` + tin + "}")
  expect notices(tab) == ["Your save was damaged, and some seeds were lost."]
  expect belongings(tab) == "Day 2, First light, 0 of 30 stars, 6 5 4, 3 3 3, 4 4 5"

  tab.click("Seed tin")
  tab.click(css("dialog strong", text: "Station stock"))
  tab.click("Pull it up")
  expect belongings(tab) == "Day 0, First light, 0 of 30 stars, 3 3 3, 4 4 5"
}

test "a plan with one spoiled day is lost whole, and its plant is kept" {
  tab = open_loop()
  tray = described(tab)
  load_text(tab, json.encode(loop_logbook()).replace(`"lamp":120`, `"lamp":"x"`))
  expect day_shown(tab) == "Day 2" and described(tab) == tray
  expect planned(tab) == ["Day 3 0°"] and notices(tab) == [told("the plan was")]
}

// With First light's stars and a seed in the tin, a new sprout grows to 55 segments, is cut back to
// 25, and grows for two days more.
fn save_with_cut() -> Text {
  var latest = json.decode<Logbook>(sound_save())
  expect latest.sow(Planting(latest.diary), :first_light, 0, seed.station_stock)
  grow_in(edit latest, lamp_days([0, 0, 90, 90]))
  var pruned = Planting(latest.diary)
  expect pruned.plant.stem.segments.size == 55
  pruned.prune(25)
  expect latest.record(:prune(25), pruned, latest.plan())
  grow_in(edit latest, lamp_days([0, 60]))
  json.encode(latest)
}

fn open_with_cut(keep: Int) -> BrowserTab {
  tab = open_game()
  load_text(tab, save_with_cut().replace(`{"prune":25}`, json.fill(`{"prune":?}`, keep)))
  tab
}

test "a cut that the player couldn't have made loses the plant, and keeps the stars and the tin" {
  set_time_limit(120s)

  tab = open_with_cut(each(-25, 0, 55, 2500))
  expect notices(tab) == [told("the plant was")]
  expect belongings(tab) == "Day 0, First light, 3 of 30 stars, 6 5 5, 4 4 5"
}

test "one that they could have made gets no notice" {
  set_time_limit(120s)

  (keep, reach) = each((25, 49), (54, 219))
  tab = open_with_cut(keep)
  expect notices(tab) == [] and described(tab).contains("The tip is {reach} mm from")
}

test "a save from before there were plans opens with one day, and no notice" {
  tab = open_game()
  load_text(
    tab,
    `{"diary":{"job":"cargo_day","luck":7,"seed":{"light":4,"pull":4,"straightening":5},`
      + `"moves":[{"grow":{"lamp":90,"brightness":80,"spin":20}}]},"bests":[],"tin":[]}`,
  )
  expect planned(tab) == ["Day 2 90°"] and readings(tab) == ["90°", "80%", "20 rpm"]
  expect notices(tab) == []
}

// The first edition saved this after these days of Cargo day, at 0° and 60 rpm. It had been won in
// ten days before.
fn open_old_cargo_day(grown: Int, planned_days: Int) -> BrowserTab {
  day = `{"lamp":0,"brightness":100,"spin":60}`
  tab = open_game()
  load_text(
    tab,
    `{"diary":{"job":"cargo_day","luck":7,"seed":{"light":4,"pull":4,"straightening":5},"moves":[`
      + List.filled(grown, `{"grow":` + day + "}").join(",")
      + `]},"bests":[["cargo_day",{"days":10,"outline":[{"x":12000,"y":20000}]}]],"tin":[],"plan":[`
      + List.filled(planned_days, Text(day)).join(",")
      + "]}",
  )
  wait(1s)
  tab
}

const the_old_bags: List<Text> = ["top", "lower left", "right"]

test "a plant that grew under the top bag keeps its stem, its tray and its plan, in every tab" {
  set_time_limit(120s)

  tab = open_old_cargo_day(4, 6)
  expect described(tab).contains("101 mm from the hub at 351°, and heads toward 326°")
  expect bags_on_tray(tab) == the_old_bags and notices(tab) == []
  expect tab.texts(css(".felt .lit")) == ["0% light"] and plan_result(tab) == "Plan: key on day 10"

  other = open_game()
  grow_day(other)
  other.close()
  tab.click("Grow the plan")
  wait(6s)
  expect notices(tab) == []
  tab.reload()
  wait(1s)
  expect tab.is_visible("All retrieved in 10 days") and bags_on_tray(tab) == the_old_bags
  expect described(tab).contains("45 mm from the hub at 141°, and heads toward 102°")
}

test "beside such a plant, Show me and the map have the bag's new place" {
  set_time_limit(120s)

  tab = open_old_cargo_day(4, 1)
  expect bags_on_map(tab) == the_mapped_bags
  tab.click("Show me")
  expect becomes_true(20s, () => tab.texts(css(".checklist li")) == ["key: day 7"])
  expect bags_on_tray(tab) == the_bags
  tab.click("Back to my plant")
  wait(1s)
  expect bags_on_tray(tab) == the_old_bags
}

test "each way of sowing moves the bag, and the stars that it earned stay" {
  set_time_limit(120s)

  tab = open_old_cargo_day(10, 1)
  expect tab.is_visible("All retrieved in 10 days") and tab.count(css(".pod .packet")) == 4
  match each("Start over", "Missions", "Seed tin") {
    "Missions" => pick_mission(tab, "Cargo day")
    "Seed tin" => {
      tab.click("Seed tin")
      tab.click(css("dialog .packet"))
    }
    else => tab.click("Start over")
  }

  tab.click("Leave them")
  wait(1s)
  expect bags_on_tray(tab) == the_bags
  expect belongings(tab) == "Day 0, Cargo day, 3 of 30 stars, 4 4 5"
}

test "an old sprout has the bag in its new place, and keeps its plan" {
  tab = open_old_cargo_day(0, 6)
  expect bags_on_tray(tab) == the_bags and planned(tab).size == 6 and notices(tab) == []
}

test "a first visit and a sound save get no notice" {
  tab = open_game()
  expect notices(tab) == []
  load_text(tab, sound_save())
  expect notices(tab) == []
    and belongings(tab) == "Day 1, A loose spanner, 3 of 30 stars, 6 5 5, 4 4 5"
  grow_day(tab)
  expect tab.stored_keys(:local) == [logbook_key]
}

test "a loss is told beside a finished plant, and a dropped move doesn't take its place" {
  tab = open_game()
  load_text(tab, json.encode(winning_logbook()).replace(`"tin":[]`, `"tin":[0]`))
  expect tab.is_visible("All retrieved in 8 days") and notices(tab) == [told("some seeds were")]

  store_unheard(tab, sound_save())
  tab.click(css(".pod > :first-child"))
  expect notices(tab) == [dropped, told("some seeds were")]
  tab.click("Prune")
  tab.click("Cut off 60 mm")
  expect notices(tab) == []
}

test "a tab that's already open is told of damage, even if it only meets that in its own move" {
  set_time_limit(120s)

  tab = open_game()
  load_text(tab, sound_save())
  store_unheard(tab, damaged_save(:stars))
  grow_day(tab)
  expect day_shown(tab) == "Day 2" and notices(tab) == [told("some stars were")]
  grow_day(tab)

  tab.store(:local, logbook_key, damaged_save(:plant))
  expect day_shown(tab) == "Day 0" and notices(tab) == [told("the plant was")]
  grow_day(tab)
  expect ["unread", "unread.2"].map(end => tab.stored(:local, "{logbook_key}.{end}"))
    == [some(damaged_save(:stars)), some(damaged_save(:plant))]
}

const no_copy = "There was no room to keep a copy of the damaged save."

// Chromium gives a site this many characters, for its keys and their values.
const storage_size = 5 * 1024 * 1024

// Opens this save, with the storage filled until it has room for just so many more characters.
fn load_with_room(tab: BrowserTab, text: Str, room: Int) {
  for key in tab.stored_keys(:local) { tab.store(:local, key, none, is_heard: false) }

  filler = "x".repeat(storage_size - logbook_key.size - text.size - "filler".size - room)
  tab.store(:local, "filler", filler, is_heard: false)
  load_text(tab, text)
}

fn cut_short_save() -> Text {
  text = json.encode(logbook_after(:first_light, lamp_days(List.filled(6, 0))))
  text.first_bytes(text.size - 20)
}

test "overwriting damage that there's no room to copy says so, until dismissed or a later day" {
  set_time_limit(120s)

  tab = open_game()
  load_with_room(tab, cut_short_save(), 0)
  expect notices(tab) == [told("everything was")]
  for lamp in [5, 10] {
    tab.press("d")
    expect json.decode<Logbook>(stored_save(tab) else "").plan()[0].lamp == lamp
    expect notices(tab) == [no_copy, told("everything was")]
  }

  if each(true, false) {
    tab.click(css(".toast:first-child > button:not(.toast-dismiss)"))
    tab.press("d")
    expect notices(tab) == [told("everything was")]
  } else {
    grow_day(tab)
    expect notices(tab) == []
  }
}

test "it isn't said if there's room, or if the save fails too" {
  set_time_limit(120s)

  is_refused = each(false, true)
  tab = open_game()
  load_text(tab, cut_short_save())
  tab.set_storage_full(is_refused)
  tab.press("d")
  expect notices(tab) == [told("everything was")]
  expect tab.stored(:local, if is_refused { logbook_key } else { "{logbook_key}.unread" })
    == cut_short_save()
  expect tab.is_visible("Your changes couldn't be saved on this device.") == is_refused
}

test "whatever is saved, and however little room there is, damaged text is kept or its loss told" {
  set_time_limit(120s)

  won = json.encode(winning_logbook()).replace(`"days":8`, `"days":"x"`)
  (text, presses) = each<(Text, List<Text>)>(
    (damaged_save(:everything), ["Add a day"]),
    (damaged_save(:plan), ["Grow a day"]),
    (damaged_save(:stars), ["Prune", "Cut off 60 mm"]),
    (damaged_save(:seeds), ["Start over", "Pull it up"]),
    (damaged_save(:plant), ["Start over"]),
    (won, [css(".pod > :first-child")]),
  )
  aside = "{logbook_key}.unread"
  tab = open_game()
  for room in [0, 100, aside.size + text.size, 100_000] {
    load_with_room(tab, text, room)
    for button in presses { tab.click(button) }

    is_kept = [logbook_key, aside].any(key => tab.stored(:local, key) == text)
    expect (room, notices(tab).has(no_copy)) == (room, not is_kept)

    // A hundred characters are enough for any of these changes, but not for a copy.
    if room == 100 { expect not is_kept and stored_save(tab) is not none }
  }
}

test "a copy that's already been set aside needs no more room" {
  tab = open_game()
  aside = "{logbook_key}.unread"
  load_with_room(tab, cut_short_save(), aside.size + cut_short_save().size)
  tab.store(:local, aside, cut_short_save())
  tab.press("d")
  expect stored_save(tab) != cut_short_save()
  expect notices(tab) == [told("everything was")]
}

test "a loss isn't told again at each move while the storage is full" {
  tab = open_game()
  load_text(tab, damaged_save(:stars))
  tab.set_storage_full(true)
  grow_toward(tab, [0, 0])
  expect day_shown(tab) == "Day 3" and notices(tab) == []
}

test "a loss isn't told again after a sowing that changes nothing" {
  tab = open_game()
  load_text(tab, damaged_save(:plant))
  tab.click("Start over")
  expect notices(tab) == []
  tab.reload()
  expect notices(tab) == []
}

test "the game goes on when the storage is full" {
  tab = open_game()
  tab.set_storage_full(true)
  grow_toward(tab, [0, 0])
  tab.set_storage_full(false)
  grow_day(tab)
  tab.reload()
  expect day_shown(tab) == "Day 3"
}

test "muting is remembered" {
  tab = open_game()
  tab.click("Mute")
  tab.reload()
  expect tab.is_visible("Unmute")
}
