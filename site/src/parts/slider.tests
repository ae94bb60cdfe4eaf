import test_tabs { BrowserTab, css }
import ../helpers { load, open_on_phone, readings, stored_save }
import ../rules/samples { lamp_days, logbook_after, loop_logbook }

with test_tabs

fn loop_on_phone() -> BrowserTab {
  tab = open_on_phone()
  load(tab, loop_logbook())
  tab
}

// Lays a finger on a slider, this share of the way along it, and moves it by so many pixels.
fn stroke(tab: BrowserTab, slider: Str, along: F64, right: F64, down: F64) {
  box = tab.bounding_box(slider)
  (x, y) = (box.width * along, box.height / 2.0)
  tab.finger_down(slider, x, y)
  tab.finger_move(slider, x + right, y + down)
}

fn scrolled(tab: BrowserTab) -> F64 { -tab.bounding_box(css("html")).y }

test "a swipe up from a slider scrolls a phone's page, and doesn't set the slider" {
  set_time_limit(120s)

  tab = loop_on_phone()
  stroke(tab, each("Brightness", "Lamp position"), 0.5, 0.0, -120.0)
  tab.finger_up()
  expect scrolled(tab) > 50.0 and readings(tab) == ["0°", "100%", "Locked"]
  tab.reload()
  expect readings(tab) == ["0°", "100%", "Locked"]
}

test "a tap sets a slider, and a sideways drag sets it as it goes" {
  tab = loop_on_phone()
  tab.tap("Brightness")
  expect readings(tab)[1] == "50%" and tab.value("Brightness") == "50"
  stroke(tab, "Brightness", 0.5, tab.bounding_box("Brightness").width / 2.0, 0.0)
  expect readings(tab)[1] == "100%"
  tab.finger_up()
  expect readings(tab)[1] == "100%" and tab.value("Brightness") == "100"
}

test "no swipe from any slider changes the screen or the save, even while the finger is down" {
  set_time_limit(120s)

  tab = open_on_phone()
  load(tab, logbook_after(:cargo_day, lamp_days([0, 0])))
  if each(false, true) { tab.click("Prune") }
  before = (tab.screen(), stored_save(tab))
  labels = tab.texts(css(".slider > :first-child"))
  expect labels.size == tab.count(css("input")) > 0
  for slider in labels {
    for (along, right, down) in [(0.3, 0.0, -90.0), (0.6, 70.0, 90.0), (0.9, -85.0, -90.0)] {
      (was_scrolled, level) = (scrolled(tab), tab.value(slider))
      stroke(tab, slider, along, right, down)
      expect (tab.screen(), stored_save(tab)) == before
      tab.finger_up()
      expect scrolled(tab) != was_scrolled and tab.value(slider) == level
      expect (tab.screen(), stored_save(tab)) == before
    }
  }

  // The slider still heeds a key afterward.
  tab.press_in(labels[0], "right")
  expect tab.screen() != before.0
}
