// Tabs that are open together share one plant and one plan.
import json
import test_tabs { BrowserTab, css, wait }
import ./helpers {
  day_shown, described, dropped, grow_day, grow_toward, logbook_key, notices, open_game, open_loop,
  pick_day, picked_day, plan_result, planned, point_on_tray, store_unheard, stored_save, the_loop,
}
import ./rules/logbook { Logbook }
import ./rules/samples { lamp_days, loop_logbook, plan_in }

with test_tabs

test "two tabs tend one plant" {
  set_time_limit(120s)

  first = open_game()
  second = open_game()
  first.click("Prune")
  grow_day(second)
  expect day_shown(first) == "Day 1" and not first.is_visible("Cancel")

  // The second tab grows a day while the first is still showing one.
  first.click("Grow a day")
  wait(250ms)
  grow_day(second)
  grow_day(first)
  expect day_shown(first) == "Day 4" and day_shown(second) == "Day 4"
  expect notices(first) == [] and notices(second) == []
}

test "a demonstration outlasts another tab's edit, and ends at its day" {
  set_time_limit(120s)

  first = open_game()
  second = open_game()
  first.click("Show me")
  second.type("Lamp position", "90")
  wait(1s)
  expect first.is_visible("Back to my plant")

  second.click("Grow a day")
  expect not first.is_visible("Back to my plant") and day_shown(first) == "Day 1"
  expect planned(first) == ["Day 2 90°"] and notices(first) == []
}

// The tab shows the plant on day `seen`, but it slept while another tab grew that on to day 4.
fn tab_that_missed_days(seen: Int) -> BrowserTab {
  tab = open_game()
  grow_toward(tab, [0, 0, 90, 90][..seen])
  earlier = stored_save(tab)
  grow_toward(tab, [0, 0, 90, 90][seen..])
  latest = stored_save(tab)
  tab.store(:local, logbook_key, earlier)
  store_unheard(tab, latest)
  expect day_shown(tab) == "Day {seen}"
  tab
}

test "a tab that missed some days catches up, and doesn't put its own plant back" {
  set_time_limit(120s)

  (seen, first, second) = each(
    (1, "Grow a day", ""),
    (1, "Prune", "Cut off 60 mm"),
    (1, "Start over", "Pull it up"),
    (0, "Start over", ""),
  )
  tab = tab_that_missed_days(seen)
  latest = stored_save(tab)
  tab.click(first)
  if second != "" { tab.click(second) }
  wait(2s)
  expect stored_save(tab) == latest and day_shown(tab) == "Day 4"
  expect notices(tab) == [dropped]

  grow_day(tab)
  expect notices(tab) == []
  grown = described(tab)
  tab.reload()
  expect day_shown(tab) == "Day 5" and described(tab) == grown
}

// The tab shows the loop, but it missed another tab moving day 4's lamp to 0.
fn tab_that_missed_an_edit() -> BrowserTab {
  tab = open_loop()
  var latest = loop_logbook()
  plan_in(edit latest, lamp_days([0, 0, 120, 180, 240, 300]))
  store_unheard(tab, json.encode(latest))
  tab
}

test "growing or editing a plan that's out of date is dropped, and shows the latest" {
  set_time_limit(120s)

  tab = tab_that_missed_an_edit()
  latest = stored_save(tab)
  step = each("Grow the plan", "Grow a day", "Remove this day", "Brightness")
  if step == "Brightness" { tab.type(step, "50") } else { tab.click(step) }
  wait(2s)
  expect stored_save(tab) == latest and day_shown(tab) == "Day 2"
  expect notices(tab) == [dropped] and plan_result(tab) == "Plan: nothing retrieved by day 8"
  expect tab.value("Brightness") == "100" and tab.is_enabled("Grow the plan")
}

test "the rest of a drag doesn't take down the notice that its start was dropped" {
  tab = tab_that_missed_an_edit()
  point_on_tray(tab, 200.0, 0.0)
  tab.pointer_down()
  point_on_tray(tab, 200.0, 200.0)
  tab.pointer_up()
  expect notices(tab) == [dropped] and planned(tab)[..2] == ["Day 3 135°", "Day 4 0°"]
}

test "tabs share a plan but not a pick, and one's change stops the other's growing" {
  set_time_limit(120s)

  first = open_loop()
  second = open_game()
  pick_day(first, 7)
  pick_day(second, 8)
  first.click("Grow the plan")
  second.type("Lamp position", "305")
  wait(4s)
  rest = the_loop[1..5] + ["Day 8 305°"]
  expect [first, second].all(tab => planned(tab) == rest and notices(tab) == [])
  expect [first, second].map(picked_day) == ["Day 7", "Day 8"]

  // Each grows in turn, and takes over from the other.
  first.click("Grow the plan")
  second.click("Grow the plan")
  first.click("Grow a day")
  wait(4s)
  expect [first, second].all(tab => planned(tab) == rest[3..] and notices(tab) == [])
}

test "a growing plan stops at a change that its tab didn't hear of" {
  tab = open_loop()
  tab.click("Grow the plan")
  var latest = json.decode<Logbook>(stored_save(tab) else "")
  plan_in(edit latest, lamp_days([15, 30]))
  store_unheard(tab, json.encode(latest))
  wait(4s)
  expect planned(tab) == ["Day 4 15°", "Day 5 30°"] and notices(tab) == [dropped]
}

test "a tab that only missed a change to the tin still grows its day" {
  tab = open_game()
  tin = `{"tin":[{"light":6,"pull":4,"straightening":5}]}`
  store_unheard(tab, tin)
  grow_day(tab)
  expect day_shown(tab) == "Day 1" and tab.is_enabled("Grow a day")
  expect notices(tab) == []
  tab.click("Seed tin")
  expect tab.count(css("dialog .packet")) == 2
}

test "agreeing to pull up a plant doesn't cover the one that another tab has grown since" {
  first = open_game()
  second = open_game()
  grow_day(first)
  first.click("Start over")
  grow_day(second)
  first.click("Pull it up")
  expect [first, second].all(tab => day_shown(tab) == "Day 2")
  expect notices(first) == [dropped] and notices(second) == []
}
