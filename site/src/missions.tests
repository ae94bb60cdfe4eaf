import test_tabs { css, wait }
import ./helpers {
  click_on_tray, color_on_tray, grow_day, grow_toward, open_game, pick_mission, readings,
}
import ./rules/samples { round_the_mug }

with test_tabs

test "a finish earns stars, a slower one doesn't replace it, and the next mission follows" {
  set_time_limit(120s)

  tab = open_game()
  grow_toward(tab, round_the_mug)
  expect tab.is_visible("All retrieved in 8 days") and tab.texts(css(".stars")) == ["★★★"]

  // Growing two days and cutting them off wastes them.
  tab.click("Start over")
  tab.click("Leave them")
  grow_toward(tab, [0, 0])
  tab.click("Prune")
  tab.type("Stem to keep", "15")
  tab.click("Cut off 120 mm")
  grow_toward(tab, round_the_mug)
  expect tab.is_visible("All retrieved in 10 days") and tab.texts(css(".stars")) == ["★★☆"]

  tab.click("Next: A loose spanner")
  tab.click("Leave them")
  expect tab.texts(css(".briefing :is(.eyebrow, h2)"))
    == ["Mission 2 of 9 · Station stock", "A loose spanner"]
  tab.reload()
  tab.click("Missions")
  expect tab.is_visible("3 of 30 stars")
  expect tab.texts(css(".mission small"))[..2] == ["Best: 8 days", "Par 11"]
  expect tab.texts(css(".mission .stars"))[..2] == ["★★★", "☆☆☆"]
  outline = tab.attribute(css(".mission:first-child polyline"), "points") else ""
  expect outline.starts_with("-40,215 -40,209 ") and 86 <= outline.words().list().size <= 96
}

test "the water runs out on its last day" {
  set_time_limit(120s)

  tab = open_game()
  for _ in 0..19 { grow_day(tab) }

  expect tab.is_visible("Water: 1 day")
  grow_day(tab)
  expect tab.is_visible("The water has run out") and tab.is_visible("You retrieved 0 of 1.")
  expect tab.is_disabled("Prune")
  tab.click("Sow another")
  expect tab.is_visible("Water: 20 days")
}

test "with the lamp out, spin alone brings in the torch" {
  set_time_limit(120s)

  tab = open_game()
  pick_mission(tab, "Lights out")
  expect tab.is_disabled("Lamp position") and tab.is_disabled("Brightness")
  for _ in 0..6 { tab.press("d") }

  wait(1s)
  expect tab.value("Lamp position") == "0" and color_on_tray(tab, 0.0, -346.0).r > 200
  tab.type("Spin", "50")

  // The tip is 184 mm out, and (50 × 2π / 60)² × 0.184 m is 5.05 m/s².
  expect tab.texts(css(".felt")) == ["The tip feels 0% light and 0.52 g"]
  for rpm in [50, 55] + List.filled(9, 60) {
    tab.type("Spin", "{rpm}")
    grow_day(tab)
  }

  expect tab.texts(css(".checklist li")) == ["torch: day 11"]
}

test "the lamp can't be taken onto a jammed part of the rail" {
  tab = open_game()
  pick_mission(tab, "The jammed rail")
  click_on_tray(tab, -100.0, 250.0)
  expect readings(tab)[0] == "270°"
  tab.type("Lamp position", "120")
  expect readings(tab)[0] == "30°"
}
