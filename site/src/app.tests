import test_tabs
import ./helpers { color_on_tray, is_young_green, open_game }

with test_tabs

test "the first screen shows a sprout, lit from the top" {
  tab = open_game()
  expect is_young_green(color_on_tray(tab, -40.0, 160.0))
  expect not is_young_green(color_on_tray(tab, -40.0, 100.0))
  expect color_on_tray(tab, 20.0, -250.0).r > color_on_tray(tab, 20.0, 250.0).r + 40
}
