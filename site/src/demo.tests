import test_tabs { becomes_true, css, wait }
import ./helpers {
  click_on_tray, day_shown, described, grow_toward, open_game, pick_mission, readings,
}

with test_tabs

test "the ground crew's run earns nothing, and leaves the player's plant alone" {
  set_time_limit(120s)

  tab = open_game()
  grow_toward(tab, [30])
  tab.type("Lamp position", "75")
  before = described(tab)
  tab.click("Show me")
  click_on_tray(tab, 0.0, 250.0)
  expect becomes_true(20s, () => tab.texts(css(".checklist li")) == ["mug: day 8"])
  expect readings(tab)[0] == "300°"

  wait(4s)
  expect described(tab) == before and readings(tab)[0] == "75°"
  expect day_shown(tab) == "Day 1" and tab.texts(css(".checklist li")) == ["mug: adrift"]
  tab.click("Missions")
  expect tab.is_visible("0 of 30 stars")
}

test "a demonstration can be left partway, by its button or for another mission" {
  tab = open_game()
  tab.click("Show me")
  wait(2s)
  tab.click("Back to my plant")
  wait(2s)
  expect day_shown(tab) == "Day 0" and tab.is_enabled("Grow a day")

  tab.click("Show me")
  wait(2s)
  pick_mission(tab, "Open tray")
  wait(2s)
  expect day_shown(tab) == "Day 0" and tab.is_enabled("Grow a day")
  expect tab.is_disabled("Show me")
}

test "a double click on Back to my plant doesn't spend a day" {
  tab = open_game()
  tab.click("Show me")
  tab.double_click("Back to my plant")
  wait(2s)
  expect day_shown(tab) == "Day 0"
}

// The middle of Back to my plant is the gap between the two that take its place.
test "a double click on Back to my plant doesn't press the button to grow that takes its place" {
  tab = open_game()
  tab.click("Show me")
  tab.point_at("Back to my plant", each(60.0, 270.0), 20.0)
  tab.double_click("Back to my plant")
  wait(2s)
  expect day_shown(tab) == "Day 0" and tab.is_enabled("Grow the plan")
}

test "the tray that's described is the ground crew's while their run is showing" {
  set_time_limit(120s)

  tab = open_game()
  tab.click("Show me")
  expect becomes_true(20s, () => tab.texts(css(".checklist li")) == ["mug: day 8"])
  expect not described(tab).contains("The mug is")
}

test "the ground crew's own seed is named while their run shows, and isn't left in the tin" {
  tab = open_game()
  pick_mission(tab, "Brownout")
  tab.click("Show me")
  expect tab.texts(css(".eyebrow")) == ["Mission 8 of 9 · Supple sunchaser"]
  tab.click("Back to my plant")
  expect tab.texts(css(".eyebrow")) == ["Mission 8 of 9 · Station stock"]
  tab.click("Seed tin")
  expect tab.count(css("dialog .packet")) == 1
}
