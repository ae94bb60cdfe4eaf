import test_tabs { BrowserTab, becomes_true, css, wait }
import ./helpers {
  click_on_tray, color_on_tray, grow_day, lay_out, load, open_game, open_loop, pick_day,
  pick_mission, picked_day, plan_result, planned, point_on_tray, readings, the_loop,
}
import ./rules/demonstration
import ./rules/plane
import ./rules/samples { lamp_days, logbook_after, plan_in }
import ./rules/tray { Settings }

with test_tabs

test "a day is added as a copy of the last, and the controls change just the picked one" {
  tab = open_game()
  pick_mission(tab, "Cargo day")
  expect planned(tab) == ["Day 1 0°"] and tab.is_disabled("Remove this day")
  tab.click("Add a day")
  tab.type("Lamp position", "45")
  tab.type("Spin", "20")
  pick_day(tab, 1)
  tab.type("Brightness", "50")
  tab.click("Add a day")
  expect picked_day(tab) == "Day 3" and readings(tab) == ["45°", "100%", "20 rpm"]

  click_on_tray(tab, -200.0, 0.0)
  expect planned(tab) == ["Day 1 0°", "Day 2 45°", "Day 3 270°"]
  pick_day(tab, 1)
  expect readings(tab) == ["0°", "50%", "0 rpm"]
}

test "with the lamp blown, the row gives each day's spin" {
  tab = open_game()
  pick_mission(tab, "Lights out")
  tab.type("Spin", "50")
  tab.click("Add a day")
  tab.type("Spin", "55")
  expect planned(tab) == ["Day 1 50 rpm", "Day 2 55 rpm"]
  expect readings(tab) == ["Blown", "0%", "55 rpm"]
  expect plan_result(tab) == "Plan: nothing retrieved by day 2"
}

test "removing a day picks the one that takes its number, or else the last" {
  tab = open_loop()
  pick_day(tab, 5)
  tab.click("Remove this day")
  expect picked_day(tab) == "Day 5" and readings(tab)[0] == "180°"
  pick_day(tab, 7)
  tab.click("Remove this day")
  expect picked_day(tab) == "Day 6"
  expect planned(tab) == ["Day 3 0°", "Day 4 60°", "Day 5 180°", "Day 6 240°"]
}

test "the plan never outlasts the water" {
  tab = open_game()
  load(tab, logbook_after(:first_light, lamp_days(List.filled(17, 0))))
  for _ in 0..5 { tab.press("n") }

  expect planned(tab) == ["Day 18 0°", "Day 19 0°", "Day 20 0°"] and tab.is_disabled("Add a day")
  for _ in 0..2 { grow_day(tab) }

  tab.click("Grow a day")
  expect planned(tab) == ["Day 20 0°"] and tab.is_disabled("Add a day")
}

test "the lamp, the shade and what the tip feels are the picked day's, at its start" {
  set_time_limit(120s)

  tab = open_game()
  pick_mission(tab, "Cargo day")
  tab.type("Spin", "30")
  lay_out(tab, [300, 0])
  wait(1s)

  // This is in a bag's shadow only while the lamp is at the upper left.
  expect color_on_tray(tab, -68.0, -125.0).r > 60
  foretold = tab.texts(css(".felt"))
  pick_day(tab, 1)
  wait(1s)
  expect color_on_tray(tab, -68.0, -125.0).r < 25 and tab.texts(css(".felt")) != foretold

  // While a day plays, the tray has that day's lamp.
  pick_day(tab, 2)
  tab.click("Grow a day")
  wait(500ms)
  expect color_on_tray(tab, -68.0, -125.0).r < 25
  wait(1s)
  expect tab.texts(css(".felt")) == foretold
}

test "growing a day takes the first off the plan, and the picked day stays picked if it can" {
  tab = open_loop()
  pick_day(tab, 4)
  grow_day(tab)
  expect planned(tab) == the_loop[1..] and picked_day(tab) == "Day 4"
  grow_day(tab)
  expect planned(tab) == the_loop[2..] and picked_day(tab) == "Day 5"
}

test "with a plan of one day, the next day can be set while that one plays" {
  tab = open_game()
  tab.click("Grow a day")
  tab.type("Lamp position", "90")
  wait(2s)
  expect planned(tab) == ["Day 2 90°"]
}

// This place is in a bag's shadow while the lamp is at 305°, and is lit while it's at 0°.
fn is_lit_from_the_top(tab: BrowserTab) -> Bool { color_on_tray(tab, -68.0, -125.0).r > 60 }

test "the tray keeps the playing day's lamp while the next is set, and then takes that up" {
  set_time_limit(120s)

  tab = open_game()
  pick_mission(tab, "Cargo day")
  (slider, level, shown) =
    each(("Lamp position", "305", "305° 100% 0 rpm"), ("Brightness", "50", "305° 50% 0 rpm"))
  if slider == "Brightness" { lay_out(tab, [0, 305]) }
  tab.click("Grow a day")
  tab.type(slider, level)
  expect readings(tab).join(" ") == shown and planned(tab) == ["Day 2 305°"]
  wait(500ms)
  expect tab.texts(css(".felt .lit")) == ["53% light"] and is_lit_from_the_top(tab)
  wait(1s)
  expect tab.texts(css(".felt .lit")) == ["0% light"] and not is_lit_from_the_top(tab)
}

// What the tip feels, and the light at a place that a bag can shade, in each frame of a day.
fn day_as_seen(tab: BrowserTab, meanwhile: fn()) -> List<(List<Text>, Bool)> {
  var book = logbook_after(:cargo_day, [])
  plan_in(edit book, lamp_days([0, 305, 90]).map(day => Settings { ..day, spin: 30 }))
  load(tab, book)
  tab.click("Grow a day")
  meanwhile()
  List.filled_by(3, _ => {
    wait(250ms)
    (tab.texts(css(".felt")), is_lit_from_the_top(tab))
  })
}

test "a day looks the same as it plays, whatever is done to the plan meanwhile" {
  set_time_limit(120s)

  tab = open_game()
  left_alone = day_as_seen(tab, () => {})
  for key in ["a", "q", "w", "k", "n", "x"] {
    expect day_as_seen(tab, () => tab.press(key)) == left_alone
  }

  expect day_as_seen(tab, () => tab.type("Spin", "60")) == left_alone
  expect day_as_seen(tab, () => { click_on_tray(tab, -200.0, -140.0) }) == left_alone
}

test "the plan's result follows each edit" {
  tab = open_loop()
  pick_day(tab, 4)
  tab.type("Lamp position", "0")
  expect plan_result(tab) == "Plan: nothing retrieved by day 8"
  expect planned(tab) == the_loop[..1] + ["Day 4 0°"] + the_loop[2..]
  tab.type("Lamp position", "90")
  expect plan_result(tab) == "Plan: mug on day 8"

  tab.type("Lamp position", "60")
  pick_day(tab, 3)
  tab.click("Remove this day")
  expect planned(tab) == ["Day 3 60°", "Day 4 120°", "Day 5 180°", "Day 6 240°", "Day 7 300°"]
  expect picked_day(tab) == "Day 3" and plan_result(tab) == "Plan: nothing retrieved by day 7"

  for _ in 0..3 { tab.press("x") }

  expect plan_result(tab) == "Plan: nothing retrieved by day 4"
  tab.press("x")
  expect plan_result(tab) == ""
}

test "the plan's result names each catch until it's made, and the advice just the first day's" {
  days = demonstration.days(:two_at_once)
  var book = logbook_after(:two_at_once, days[..6])
  plan_in(edit book, days[6..])
  tab = open_game()
  load(tab, book)
  pick_day(tab, 12)
  expect plan_result(tab) == "Plan: scissors on day 7, mug on day 12"
  expect tab.texts(css(".advice")) == ["That's it! Grow now, and the stem encloses the scissors."]

  grow_day(tab)
  expect tab.texts(css(".checklist li")) == ["scissors: day 7", "mug: adrift"]
  expect plan_result(tab) == "Plan: mug on day 12"
    and not tab.has_text(css(".advice"), "That's it!")
}

test "a cut keeps the plan, Show me only hides it, and starting over begins a new one" {
  set_time_limit(120s)

  tab = open_game()
  load(tab, logbook_after(:first_light, lamp_days([0, 0, 0, 0])))
  lay_out(tab, [60, 120, 180, 240, 300])
  expect plan_result(tab) == "Plan: mug on day 9"
  days = planned(tab)
  tab.click("Prune")
  tab.type("Stem to keep", "30")
  tab.click("Cut off 150 mm")
  expect planned(tab) == days and plan_result(tab) == "Plan: nothing retrieved by day 9"

  pick_day(tab, 7)
  screen = tab.screen()
  tab.click("Show me")
  for key in ["n", "x", "j", "d"] { tab.press(key) }

  expect not tab.is_visible("Add a day") and planned(tab) == [] and plan_result(tab) == ""
  expect becomes_true(20s, () => tab.is_visible("Grow a day"))
  expect tab.screen() == screen and picked_day(tab) == "Day 7"

  tab.click("Start over")
  tab.click("Pull it up")
  expect planned(tab) == ["Day 1 0°"]
}

// This is the longest stem with the most tools adrift, so it's the test to give `stet profile`.
test "the lamp is dragged round with six days planned, at the end of Spring cleaning" {
  set_time_limit(120s)

  days = List.filled_by(40, day => Settings { lamp: day * 45 % 360, brightness: 100, spin: 60 })
  var book = logbook_after(:spring_cleaning, days[..34])
  plan_in(edit book, days[34..])
  tab = open_game()
  load(tab, book)
  expect plan_result(tab) == "Plan: nothing retrieved by day 40"
  point_on_tray(tab, 0.0, -200.0)
  tab.pointer_down()
  for bearing in 0..360 by 10 {
    place = plane.toward(F64(bearing)) * 200.0
    point_on_tray(tab, place.x, place.y)
  }

  expect planned(tab)[..2] == ["Day 35 350°", "Day 36 135°"]
}
