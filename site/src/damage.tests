import json
import test_tabs { BrowserTab, css }
import ./helpers {
  belongings, damaged_save, day_shown, described, grow_day, intact_save, is_in_view, load_text,
  logbook_key, notices, open_game, open_loop, open_on_phone, planned, store_unheard, stored_save,
  told,
}
import ./rules/diary { Diary, Move }
import ./rules/logbook { Logbook }
import ./rules/planting { Planting }
import ./rules/samples { grow_in, lamp_days, loop_logbook }
import ./rules/seed { Seed }

with test_tabs

test "a damaged logbook gives a new plant" {
  tab = open_game()
  grow_day(tab)
  load_text(tab, `{"diary":{"seed":{"light":99}}}`)
  expect day_shown(tab) == "Day 0"
}

test "a damaged save keeps what it can, says what was lost, and is set aside by the next save" {
  set_time_limit(120s)

  (loss, what, kept) = each(
    (Loss.plant, "the plant was", "Day 0, First light, 3 of 30 stars, 6 5 5, 4 4 5"),
    (Loss.plan, "the plan was", "Day 1, A loose spanner, 3 of 30 stars, 6 5 5, 4 4 5"),
    (Loss.stars, "some stars were", "Day 1, A loose spanner, 0 of 30 stars, 6 5 5, 4 4 5"),
    (Loss.seeds, "some seeds were", "Day 1, A loose spanner, 3 of 30 stars, 6 5 5, 4 4 5"),
    (Loss.everything, "everything was", "Day 0, First light, 0 of 30 stars, 4 4 5"),
  )
  tab = open_on_phone()
  load_text(tab, damaged_save(loss))
  expect notices(tab) == [told(what)] and is_in_view(tab, css(".toast"))
  expect belongings(tab) == kept and stored_save(tab) == damaged_save(loss)

  tab.click("Grow a day")
  expect tab.texts(css(".advice")) == ["Growing…"]
  expect notices(tab) == [] and tab.stored(:local, "{logbook_key}.unread") == damaged_save(loss)
  tab.reload()
  expect notices(tab) == []
  expect belongings(tab) == kept.replace("Day 1", "Day 2").replace("Day 0", "Day 1")
}

test "a seed that's lost from the tin is still offered while its plant grows, and no longer" {
  set_time_limit(120s)

  grown = Diary {
    seed: Seed { light: 6, pull: 5, straightening: 4 },
    moves: lamp_days([0, 0]).map(day => Move.grow(day)),
  }

  tin = `[{"light":"x","pull":5,"straightening":4},{"light":3,"pull":3,"straightening":3}]`
  tab = open_game()
  load_text(tab, `{"diary":` + json.encode(grown) + `,"bests":[],"tin":` + tin + "}")
  expect notices(tab) == ["Your save was damaged, and some seeds were lost."]
  expect belongings(tab) == "Day 2, First light, 0 of 30 stars, 6 5 4, 3 3 3, 4 4 5"

  tab.click("Seed tin")
  tab.click(css("dialog strong", text: "Station stock"))
  tab.click("Pull it up")
  expect belongings(tab) == "Day 0, First light, 0 of 30 stars, 3 3 3, 4 4 5"
}

test "a plan with one spoiled day is lost whole, and its plant is kept" {
  tab = open_loop()
  tray = described(tab)
  load_text(tab, json.encode(loop_logbook()).replace(`"lamp":120`, `"lamp":"x"`))
  expect day_shown(tab) == "Day 2" and described(tab) == tray
  expect planned(tab) == ["Day 3 0°"] and notices(tab) == [told("the plan was")]
}

// With First light's stars and a seed in the tin, a new sprout grows to 55 segments, is cut back to
// 25, and grows for two days more.
fn save_with_cut() -> Text {
  var latest = json.decode<Logbook>(intact_save())
  expect latest.sow(Planting(latest.diary), :first_light, 0, seed.station_stock)
  grow_in(edit latest, lamp_days([0, 0, 90, 90]))
  var pruned = Planting(latest.diary)
  expect pruned.plant.stem.segments.size == 55
  pruned.prune(25)
  expect latest.record(:prune(25), pruned, latest.plan())
  grow_in(edit latest, lamp_days([0, 60]))
  json.encode(latest)
}

fn open_with_cut(keep: Int) -> BrowserTab {
  tab = open_game()
  load_text(tab, save_with_cut().replace(`{"prune":25}`, json.fill(`{"prune":?}`, keep)))
  tab
}

test "a saved cut that no player could have made loses the plant, and keeps the stars and the tin" {
  set_time_limit(120s)

  tab = open_with_cut(each(-25, 0, 55, 2500))
  expect notices(tab) == [told("the plant was")]
  expect belongings(tab) == "Day 0, First light, 3 of 30 stars, 6 5 5, 4 4 5"
}

test "a saved cut that the player could have made gets no notice" {
  set_time_limit(120s)

  (keep, reach) = each((25, 49), (54, 219))
  tab = open_with_cut(keep)
  expect notices(tab) == [] and described(tab).contains("The tip is {reach} mm from")
}

test "a first visit and an intact save get no notice" {
  tab = open_game()
  expect notices(tab) == []
  load_text(tab, intact_save())
  expect notices(tab) == []
    and belongings(tab) == "Day 1, A loose spanner, 3 of 30 stars, 6 5 5, 4 4 5"
  grow_day(tab)
  expect tab.stored_keys(:local) == [logbook_key]
}

test "a tab that's already open is told of damage, even if it only meets that in its own move" {
  set_time_limit(120s)

  tab = open_game()
  load_text(tab, intact_save())
  store_unheard(tab, damaged_save(:stars))
  grow_day(tab)
  expect day_shown(tab) == "Day 2" and notices(tab) == [told("some stars were")]
  grow_day(tab)

  tab.store(:local, logbook_key, damaged_save(:plant))
  expect day_shown(tab) == "Day 0" and notices(tab) == [told("the plant was")]
  grow_day(tab)
  expect ["unread", "unread.2"].map(end => tab.stored(:local, "{logbook_key}.{end}"))
    == [some(damaged_save(:stars)), some(damaged_save(:plant))]
}

test "a loss isn't told again after a sowing that changes nothing" {
  tab = open_game()
  load_text(tab, damaged_save(:plant))
  tab.click("Start over")
  expect notices(tab) == []
  tab.reload()
  expect notices(tab) == []
}
