import test_tabs { BrowserTab, wait }
import ./helpers {
  click_on_tray, color_on_tray, day_shown, grow_day, is_woody, is_young_green, open_game, readings,
}

with test_tabs

// The stem runs straight up from y = 215 for 210 mm, and its first 126 mm are hard.
fn two_days_straight() -> BrowserTab {
  tab = open_game()
  tab.type("Brightness", "0")
  grow_day(tab)
  grow_day(tab)
  tab
}

test "a cut takes the stem back to where it was touched, and it grows on from there" {
  tab = two_days_straight()
  tab.click("Prune")
  expect readings(tab) == ["150 mm"] and tab.is_visible("Cut off 60 mm")
  click_on_tray(tab, -30.0, 156.0)
  wait(1s)
  expect readings(tab) == ["60 mm"]
  expect color_on_tray(tab, -40.0, 110.0).r > 230 and is_woody(color_on_tray(tab, -40.0, 180.0))

  tab.click("Cut off 150 mm")
  wait(1s)
  expect is_woody(color_on_tray(tab, -40.0, 180.0)) and color_on_tray(tab, -40.0, 110.0).r < 60
  expect readings(tab)[0] == "0°" and day_shown(tab) == "Day 2"

  grow_day(tab)
  expect is_young_green(color_on_tray(tab, -40.0, 110.0))
}

test "cancelling the shears cuts nothing" {
  tab = two_days_straight()
  tab.click("Prune")
  tab.type("Stem to keep", "3")
  tab.click("Cancel")
  wait(1s)
  expect is_woody(color_on_tray(tab, -40.0, 110.0))
}

test "the root can't be cut, and a bare stump grows again" {
  tab = two_days_straight()
  tab.click("Prune")
  click_on_tray(tab, -40.0, 290.0)
  tab.click("Cut off 204 mm")
  expect tab.is_disabled("Prune")
  grow_day(tab)
  expect is_young_green(color_on_tray(tab, -40.0, 170.0)) and tab.is_enabled("Prune")
}
