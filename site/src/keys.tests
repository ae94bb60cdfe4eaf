import test_tabs { css, wait }
import ./helpers { day_shown, open_game, pick_mission, picked_day, planned, readings }

with test_tabs

test "the keys work the lamp, the spin and the shears" {
  tab = open_game()
  pick_mission(tab, "Cargo day")
  for key in ["a", "a", "a", "d", "q", "q", "e", "w", "w", "w", "s"] { tab.press(key) }

  expect readings(tab) == ["350°", "95%", "10 rpm"]
  tab.press("p")
  tab.press("g")
  expect tab.is_visible("Cut off 60 mm") and day_shown(tab) == "Day 0"
  tab.press("escape")
  expect not tab.is_visible("Cut off 60 mm")
}

test "the keys pick, add and remove days, and holding X removes just one" {
  tab = open_game()
  for key in ["x", "n", "d", "n", "d", "n", "d", "k", "j", "j", "d"] { tab.press(key) }

  expect planned(tab) == ["Day 1 0°", "Day 2 10°", "Day 3 10°", "Day 4 15°"]
  for key in ["j", "j", "k"] { tab.press(key) }

  tab.key_down("x")
  tab.key_repeat("x")
  tab.key_up("x")
  expect planned(tab) == ["Day 1 0°", "Day 2 10°", "Day 3 15°"] and picked_day(tab) == "Day 2"
}

test "holding G grows just one day" {
  tab = open_game()
  tab.key_down("g")
  wait(2s)
  tab.key_repeat("g")
  wait(2s)
  tab.key_up("g")
  expect day_shown(tab) == "Day 1"
}

test "the keys can't start what's locked, and do nothing behind the help" {
  tab = open_game()
  tab.press("w")
  tab.click("Help")
  expect tab.is_visible("Lamp clockwise") and tab.is_visible(css("dialog h3", text: "Plan"))
  expect [
    "Pick the day before",
    "Pick the day after",
    "Add a day",
    "Remove this day",
    "Grow the plan",
  ].all(label => tab.has_text(css("dialog .shortcuts"), label))
  tab.press("d")
  tab.press("escape")
  expect readings(tab) == ["0°", "100%", "Locked"] and not tab.is_visible("Lamp clockwise")
  tab.click("Grow a day")
  wait(2s)
  expect tab.texts(css(".felt .pull")) == ["0.00 g"]
}
