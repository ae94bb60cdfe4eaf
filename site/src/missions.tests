import test_tabs { css, wait }
import ./helpers {
  click_on_tray, color_on_tray, day_shown, described, grow_day, grow_toward, load, open_game,
  pick_mission, readings,
}
import ./rules/samples { lamp_days, logbook_after, round_the_mug }

with test_tabs

test "a finish earns stars, a slower one doesn't replace it, and the next mission follows" {
  set_time_limit(120s)

  tab = open_game()
  grow_toward(tab, round_the_mug)
  expect tab.is_visible("All retrieved in 8 days") and tab.texts(css(".stars")) == ["★★★"]

  // Growing two days and cutting them off wastes them.
  tab.click("Start over")
  tab.click("Leave them")
  grow_toward(tab, [0, 0])
  tab.click("Prune")
  tab.type("Stem to keep", "15")
  tab.click("Cut off 120 mm")
  grow_toward(tab, round_the_mug)
  expect tab.is_visible("All retrieved in 10 days") and tab.texts(css(".stars")) == ["★★☆"]

  tab.click("Next: A loose spanner")
  tab.click("Leave them")
  expect tab.texts(css(".briefing :is(.eyebrow, h2)"))
    == ["Mission 2 of 9 · Station stock", "A loose spanner"]
  tab.reload()
  tab.click("Missions")
  expect tab.is_visible("3 of 30 stars")
  expect tab.texts(css(".mission small"))[..2] == ["Best: 8 days", "Par 11"]
  expect tab.texts(css(".mission .stars"))[..2] == ["★★★", "☆☆☆"]
  outline = tab.attribute(css(".mission:first-child polyline"), "points") else ""
  expect outline.starts_with("-40,215 -40,209 ") and 86 <= outline.words().list().size <= 96
}

test "a growing plant is only pulled up if the player agrees" {
  tab = open_game()
  grow_day(tab)
  pick_mission(tab, "Lights out")
  tab.click("Keep it")
  expect day_shown(tab) == "Day 1" and tab.texts(css(".briefing h2")) == ["First light"]

  tab.click("Grow a day")
  tab.click("Start over")
  tab.click("Pull it up")
  wait(2s)
  expect day_shown(tab) == "Day 0" and tab.is_enabled("Grow a day")
}

test "a plant whose last day is still playing is only pulled up if the player agrees" {
  set_time_limit(120s)

  tab = open_game()
  grow_toward(tab, round_the_mug[..7])
  tab.type("Lamp position", "300")
  tab.click("Grow a day")
  expect tab.texts(css(".checklist li, .advice")) == ["mug: adrift", "Growing…"]
  tab.click("Start over")
  expect tab.is_visible("Pull up this plant?")
  tab.click("Keep it")
  wait(2s)
  expect tab.count(css(".pod .packet")) == 4

  // Once the player has seen it finish, they're only asked about its pod.
  tab.click("Start over")
  expect not tab.is_visible("Pull up this plant?")
  tab.click("Leave them")
  expect day_shown(tab) == "Day 0"
}

test "pulling up a plant while its last day is playing takes just the one answer" {
  set_time_limit(120s)

  tab = open_game()
  load(tab, logbook_after(:first_light, lamp_days(round_the_mug[..7])))
  tab.type("Lamp position", "300")
  tab.click("Grow a day")
  tab.click("Start over")
  wait(each(0s, 2s))
  expect tab.is_visible("Pull up this plant?") and not tab.is_visible("Leave these seeds?")
  tab.click("Pull it up")
  expect day_shown(tab) == "Day 0" and tab.count(css("dialog[open]")) == 0
}

test "the water runs out on its last day" {
  set_time_limit(120s)

  tab = open_game()
  for _ in 0..19 { grow_day(tab) }

  expect tab.is_visible("Water: 1 day")
  grow_day(tab)
  expect tab.is_visible("The water has run out") and tab.is_visible("You retrieved 0 of 1.")
  expect tab.is_disabled("Prune")
  tab.click("Sow another")
  expect tab.is_visible("Water: 20 days")
}

test "with the lamp out, spin alone brings in the torch" {
  set_time_limit(120s)

  tab = open_game()
  pick_mission(tab, "Lights out")
  expect tab.is_disabled("Lamp position") and tab.is_disabled("Brightness")
  for _ in 0..6 { tab.press("d") }

  wait(1s)
  expect tab.value("Lamp position") == "0" and color_on_tray(tab, 0.0, -346.0).r > 200
  tab.type("Spin", "50")

  // The tip is 184 mm out, and (50 × 2π / 60)² × 0.184 m is 5.05 m/s².
  expect tab.texts(css(".felt")) == ["The tip feels 0% light and 0.52 g"]
  for rpm in [50, 55] + List.filled(9, 60) {
    tab.type("Spin", "{rpm}")
    grow_day(tab)
  }

  expect tab.texts(css(".checklist li")) == ["torch: day 11"]
}

test "the lamp can't be taken onto a jammed part of the rail" {
  tab = open_game()
  pick_mission(tab, "The jammed rail")
  click_on_tray(tab, -100.0, 250.0)
  expect readings(tab)[0] == "270°"
  tab.type("Lamp position", "120")
  expect readings(tab)[0] == "30°"
}

test "the open tray is new each time that it's picked, but not on starting over" {
  tab = open_game()
  pick_mission(tab, "Open tray")
  first = described(tab)
  tab.click("Start over")
  expect described(tab) == first and tab.count(css(".checklist li")) == 3
  pick_mission(tab, "Open tray")
  expect described(tab) != first
}
