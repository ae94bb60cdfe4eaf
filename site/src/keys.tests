import test_tabs { css, wait }
import ./helpers { open_game, pick_mission, readings }

with test_tabs

test "the keys work the lamp, the spin and the shears" {
  tab = open_game()
  pick_mission(tab, "Cargo day")
  for key in ["a", "a", "a", "d", "q", "q", "e", "w", "w", "w", "s"] { tab.press(key) }

  expect readings(tab) == ["350°", "95%", "10 rpm"]
  tab.press("p")
  tab.press("g")
  expect tab.is_visible("Cut off 60 mm") and tab.texts(css(".day strong")) == ["Day 0"]
  tab.press("escape")
  expect not tab.is_visible("Cut off 60 mm")
}

test "holding G grows just one day" {
  tab = open_game()
  tab.key_down("g")
  wait(2s)
  tab.key_repeat("g")
  wait(2s)
  tab.key_up("g")
  expect tab.texts(css(".day strong")) == ["Day 1"]
}

test "the keys can't start what's locked, and do nothing behind the help" {
  tab = open_game()
  tab.press("w")
  tab.click("Help")
  expect tab.is_visible("Lamp clockwise")
  tab.press("d")
  tab.press("escape")
  expect readings(tab) == ["0°", "100%", "Locked"] and not tab.is_visible("Lamp clockwise")
  tab.click("Grow a day")
  wait(2s)
  expect tab.texts(css(".felt .pull")) == ["0.00 g"]
}
