import test_tabs { wait }
import ./helpers {
  color_on_tray, day_shown, grow_toward, is_woody, load_text, notices, open_game, planned, readings,
}

with test_tabs

test "a reload keeps the plant, its cuts and the lamp, even in the middle of a day" {
  tab = open_game()
  tab.type("Brightness", "0")
  grow_toward(tab, [0, 0])
  tab.click("Prune")
  tab.click("Cut off 60 mm")
  tab.type("Lamp position", "45")
  tab.click("Grow a day")
  tab.reload()
  wait(1s)
  expect day_shown(tab) == "Day 3" and readings(tab) == ["45°", "0%", "Locked"]
  expect is_woody(color_on_tray(tab, -40.0, 110.0)) and color_on_tray(tab, -40.0, -25.0).g < 100
}

test "a day that's set and not yet grown outlasts a reload, and shows in another tab" {
  first = open_game()
  second = open_game()
  second.click("Prune")
  first.type("Lamp position", "45")
  second.click("Cancel")
  first.reload()
  expect [first, second].all(tab => readings(tab) == ["45°", "100%", "Locked"])
}

test "a save from before there were plans opens with one day, and no notice" {
  tab = open_game()
  load_text(
    tab,
    `{"diary":{"job":"cargo_day","luck":7,"seed":{"light":4,"pull":4,"straightening":5},`
      + `"moves":[{"grow":{"lamp":90,"brightness":80,"spin":20}}]},"bests":[],"tin":[]}`,
  )
  expect planned(tab) == ["Day 2 90°"] and readings(tab) == ["90°", "80%", "20 rpm"]
  expect notices(tab) == []
}
