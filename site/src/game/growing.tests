import json
import test_tabs { BrowserTab, becomes_true, css, wait }
import ../helpers {
  click_on_tray, day_shown, grow_day, grow_toward, lay_out, load, open_game, open_loop, pick_day,
  picked_day, plan_result, planned, seed_levels, stored_save, the_loop,
}
import ../rules/samples { lamp_days, logbook_after, round_the_mug, winning_logbook }

with test_tabs

// The counter shows a day's number once that day is playing.
fn await_day(tab: BrowserTab, number: Int) {
  expect becomes_true(10s, () => day_shown(tab) == "Day {number}")
}

// The save has the plant's every move, and its best has the stem that they grew.
fn has_won_as_if_singly(tab: BrowserTab) -> Bool {
  tab.is_visible("All retrieved in 8 days") and stored_save(tab) == json.encode(winning_logbook())
}

test "laying out a plan spends nothing, and growing it is just like growing its days singly" {
  set_time_limit(120s)

  tab = open_game()
  grow_toward(tab, [0, 0])
  lay_out(tab, round_the_mug[2..])
  tab.press("n")
  expect tab.is_disabled("Add a day") and tab.texts(css(".checklist li")) == ["mug: adrift"]
  expect day_shown(tab) == "Day 2" and tab.texts(css(".water")) == ["Water: 18 days"]
  tab.click("Missions")
  expect tab.is_visible("0 of 30 stars")
  tab.reload()
  expect planned(tab) == the_loop and plan_result(tab) == "Plan: mug on day 8"

  tab.click("Grow the plan")
  wait(10s)
  expect has_won_as_if_singly(tab)
  expect seed_levels(tab, ".pod") == ["6 5 5", "3 6 5", "5 4 3", "3 4 7"]
}

test "a plan ends when its plant finishes, and the days after aren't needed" {
  set_time_limit(120s)

  tab = open_game()
  load(tab, logbook_after(:first_light, lamp_days([0, 0, 0, 60])))
  lay_out(tab, [120, 180, 240, 300, 300, 300])
  expect plan_result(tab) == "Plan: mug on day 8"
  expect planned(tab)[3..] == ["Day 8 300°", "Day 9 not needed", "Day 10 not needed"]
  tab.press("shift+g")
  wait(10s)
  expect day_shown(tab) == "Day 8"
    and tab.texts(css(".water")) == ["Water: 12 days"]
    and tab.texts(css(".stars")) == ["★★★"]
  expect has_won_as_if_singly(tab)
}

test "a plan ends when its days run out, and the last one's settings stay" {
  set_time_limit(120s)

  tab = open_game()
  lay_out(tab, [10, 20, 30])
  tab.double_click("Grow the plan")
  wait(10s)
  expect day_shown(tab) == "Day 3" and planned(tab) == ["Day 4 30°"]
  expect tab.is_focused("Grow the plan")
}

type Interruption = stop | escape | reload | sowing

test "however a plan is stopped, the day that's playing ends and the rest stay planned" {
  set_time_limit(120s)

  tab = open_loop()
  pick_day(tab, 6)
  grow_day(tab)
  expect planned(tab) == the_loop[1..] and picked_day(tab) == "Day 6"
  tab.click("Grow the plan")
  await_day(tab, 5)
  match each(Interruption.stop, :escape, :reload, :sowing) {
    :stop => {
      tab.click("Stop")
      expect tab.texts(css(".advice")) == ["Growing…"]
    }
    :escape => tab.press("escape")
    :reload => tab.reload()
    :sowing => {
      tab.click("Start over")
      wait(3s)
      tab.click("Keep it")
    }
  }

  wait(3s)
  expect day_shown(tab) == "Day 5" and planned(tab) == the_loop[3..] and not tab.is_visible("Stop")
  tab.click("Grow the plan")
  wait(5s)
  expect has_won_as_if_singly(tab)
}

test "a plan can't be edited, cut or grown twice while it grows" {
  set_time_limit(120s)

  tab = open_loop()
  tab.press("shift+g")
  await_day(tab, 4)
  expect [
    "Lamp position", "Brightness", "Add a day", "Remove this day", "Grow a day", "Prune", "Show me",
  ].all(control => tab.is_disabled(control))
  for key in ["d", "q", "n", "x", "p", "g", "shift+g"] { tab.press(key) }

  click_on_tray(tab, -200.0, 0.0)
  wait(10s)
  expect has_won_as_if_singly(tab)
}

test "pulling up a plant whose plan is growing leaves the new sprout alone" {
  tab = open_loop()
  tab.click("Grow the plan")
  tab.click("Start over")
  tab.click("Pull it up")
  wait(3s)
  expect day_shown(tab) == "Day 0" and planned(tab) == ["Day 1 0°"]
  expect tab.is_enabled("Grow the plan")
}
