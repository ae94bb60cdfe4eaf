import test_tabs { css, wait }
import ./helpers {
  color_on_tray, grow_day, grow_toward, is_woody, is_young_green, open_game, point_on_tray,
  readings,
}

with test_tabs

test "a day's growth is 60 mm, and the stem hardens behind it" {
  tab = open_game()
  tab.type("Brightness", "0")
  grow_day(tab)

  // The root is at y = 215. There are now 25 segments of 6 mm, and 11 of them are hard.
  expect is_woody(color_on_tray(tab, -40.0, 155.0))
  expect is_young_green(color_on_tray(tab, -40.0, 143.0))
  expect is_young_green(color_on_tray(tab, -40.0, 70.0))
  expect not is_young_green(color_on_tray(tab, -40.0, 50.0))
}

test "a double click on Grow a day grows just one day" {
  tab = open_game()
  tab.type("Brightness", "0")
  tab.double_click("Grow a day")
  wait(3s)
  expect is_young_green(color_on_tray(tab, -40.0, 70.0))
  expect not is_young_green(color_on_tray(tab, -40.0, 40.0))
}

test "hardened stem stays put on the screen when the lamp moves" {
  tab = open_game()
  tab.type("Brightness", "0")
  grow_day(tab)
  tab.type("Brightness", "100")
  grow_toward(tab, [270, 270])
  expect is_woody(color_on_tray(tab, -40.0, 155.0))
  expect not is_young_green(color_on_tray(tab, -40.0, 70.0))
}

test "the lamp follows a drag, and stays where it's let go" {
  tab = open_game()
  point_on_tray(tab, 200.0, 0.0)
  expect readings(tab) == ["0°", "100%", "Locked"]
  tab.pointer_down()
  expect readings(tab)[0] == "90°"
  point_on_tray(tab, -250.0, 250.0)
  point_on_tray(tab, 3.0, 3.0)
  tab.pointer_up()
  point_on_tray(tab, 0.0, 200.0)
  expect readings(tab)[0] == "225°" and tab.value("Lamp position") == "225"

  wait(1s)
  expect color_on_tray(tab, -190.0, 170.0).r > color_on_tray(tab, 190.0, -170.0).r + 40
}

test "the light at the tip is read out" {
  tab = open_game()

  // The tip is 456 mm from the lamp, which gives 1 / (1 + (456 / 450)²) of its light.
  expect tab.texts(css(".felt")) == ["The tip feels 49% light and 0.00 g"]
  tab.type("Brightness", "50")
  expect tab.texts(css(".felt .lit")) == ["25% light"]
}
