import test_tabs { css, open_tab, wait }
import ./helpers { color_on_tray, grow_day, grow_toward, is_woody, open_game, readings }

with test_tabs

test "a reload keeps the plant, its cuts and the lamp, even in the middle of a day" {
  tab = open_game()
  tab.type("Brightness", "0")
  grow_toward(tab, [0, 0])
  tab.click("Prune")
  tab.click("Cut off 60 mm")
  tab.type("Lamp position", "45")
  tab.click("Grow a day")
  tab.reload()
  wait(1s)
  expect tab.texts(css(".day strong")) == ["Day 3"] and readings(tab) == ["45°", "0%", "Locked"]
  expect is_woody(color_on_tray(tab, -40.0, 110.0)) and color_on_tray(tab, -40.0, -25.0).g < 100
}

test "two tabs tend one plant" {
  first = open_game()
  second = open_game()
  first.click("Prune")
  grow_day(second)
  expect first.texts(css(".day strong")) == ["Day 1"] and not first.is_visible("Cancel")

  // The second tab grows a day while the first is still showing one.
  first.click("Grow a day")
  wait(250ms)
  grow_day(second)
  grow_day(first)
  expect first.texts(css(".day strong")) == ["Day 4"]
    and second.texts(css(".day strong")) == ["Day 4"]
}

test "a damaged logbook gives a new plant" {
  tab = open_game()
  grow_day(tab)
  tab.store(:local, "seedling-in-orbit", `{"diary":{"seed":{"light":99}}}`, is_heard: false)
  tab.reload()
  expect tab.texts(css(".day strong")) == ["Day 0"]
}

test "the game goes on when the storage is full" {
  tab = open_game()
  tab.set_storage_full(true)
  grow_toward(tab, [0, 0])
  tab.set_storage_full(false)
  grow_day(tab)
  tab.reload()
  expect tab.texts(css(".day strong")) == ["Day 3"]
}

test "muting is remembered" {
  tab = open_game()
  tab.click("Mute")
  tab.reload()
  expect tab.is_visible("Unmute")
}
