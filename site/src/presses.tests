import json
import test_tabs { BrowserTab, css, wait }
import ./helpers {
  click_here, click_on_tray, lay_out, load, load_text, notices, open_game, open_loop, open_on_phone,
  pick_day, plan_result, planned, readings, seed_levels, stored_save, the_loop,
}
import ./rules/samples { loop_logbook, winning_logbook }

with test_tabs

fn click_twice(tab: BrowserTab, target: Str, gap: Duration = 150ms) {
  tab.hover(target)
  click_here(tab)
  wait(gap)
  click_here(tab)
}

// A place in the window. `across` and `down` are shares of the target's width and height.
fn place_in(tab: BrowserTab, target: Str, across: F64, down: F64) -> (F64, F64) {
  box = tab.bounding_box(target)
  (box.x + box.width * across, box.y + box.height * down)
}

type Hand = mouse | finger

// Presses whatever is there.
fn press_at(tab: BrowserTab, hand: Hand, x: F64, y: F64) {
  layer = css(if tab.count(css("dialog")) > 0 { "dialog" } else { "html" })
  box = tab.bounding_box(layer)
  if hand == :finger {
    tab.finger_down(layer, x - box.x, y - box.y)
    tab.finger_up()
  } else {
    tab.point_at(layer, x - box.x, y - box.y)
    click_here(tab)
  }
}

test "a double click on Keep it keeps the plan, and a later click there moves the lamp" {
  set_time_limit(120s)

  tab = open_loop()
  tab.click("Start over")
  click_twice(tab, "Keep it", gap: each(50ms, 150ms, 300ms))
  expect planned(tab) == the_loop and plan_result(tab) == "Plan: mug on day 8"
  tab.reload()
  expect planned(tab) == the_loop

  tab.click("Start over")
  click_twice(tab, "Keep it")
  wait(1s)
  click_here(tab)
  expect planned(tab) == ["Day 3 100°"] + the_loop[1..]
}

test "a double click on Pull it up leaves the new sprout's lamp at the top" {
  tab = open_loop()
  tab.click("Start over")
  click_twice(tab, "Pull it up")
  expect planned(tab) == ["Day 1 0°"]
}

test "a double click on a seed in the tin keeps the plan" {
  tab = open_game()
  load_text(tab, `{"tin":[{"light":9,"pull":9,"straightening":1}]}`)
  lay_out(tab, [0, 330, 30, 60, 180, 240])
  pick_day(tab, 1)
  tab.click("Seed tin")
  expect seed_levels(tab, "dialog") == ["9 9 1", "4 4 5"]
  click_twice(tab, css("dialog .packet:first-child"))
  expect planned(tab)[0] == "Day 1 0°" and plan_result(tab) == "Plan: mug on day 6"
}

test "a double click on a notice's Dismiss keeps the plan" {
  tab = open_game()
  load_text(tab, json.encode(loop_logbook()).replace(`"tin":[]`, `"tin":[0]`))
  click_twice(tab, "Dismiss")
  expect notices(tab) == [] and planned(tab) == the_loop
}

test "on a phone, a double tap on Keep it or on the shears' Cancel keeps the plan" {
  set_time_limit(120s)

  (opener, closer, down) = each(("Start over", "Keep it", 0.5), ("Prune", "Cancel", 0.9))
  tab = open_on_phone()
  load(tab, loop_logbook())
  tab.tap(opener)
  wait(1s)
  (x, y) = place_in(tab, closer, 0.5, down)
  press_at(tab, :finger, x, y)
  wait(150ms)
  press_at(tab, :finger, x, y)
  expect not tab.is_visible(closer) and planned(tab) == the_loop
}

test "both halves of a double click on the tray count, and both on Add a day" {
  tab = open_game()
  click_on_tray(tab, 30.0, 0.0)
  click_on_tray(tab, 30.0, 3.0)
  expect readings(tab)[0] == "95°"
  click_twice(tab, "Add a day")
  tab.double_click("Add a day")
  expect planned(tab).size == 5
}

type Start = sprout | loop_planned | won | damaged

fn text_of(start: Start) -> Text {
  match start {
    :sprout => "\{}"
    :loop_planned => json.encode(loop_logbook())
    :won => json.encode(winning_logbook())
    :damaged => json.encode(loop_logbook()).replace(`"tin":[]`, `"tin":[0]`)
  }
}

// The press is at each of a few places on the closer, which may be none, for a dialog's backdrop.
// Returns the places where a second press, a little way off, did anything at all.
fn strays(hand: Hand, start: Start, opener: Str?, closer: Str?) -> List<(F64, F64)> {
  tab = if hand == :finger { open_on_phone() } else { open_game() }
  wobble = if hand == :finger { 20.0 } else { 3.0 }
  shares: List<(F64, F64)> = [(0.2, 0.85), (0.7, 0.3)]
  shares.filter(((across, down)) => {
    load_text(tab, text_of(start))
    if opener is some(button) { tab.click(button) }
    wait(1s)
    (x, y) = if closer is some(button) {
      tab.hover(button)
      place_in(tab, button, across, down)
    } else {
      (5.0, 600.0 * down)
    }

    before = everything(tab)
    press_at(tab, hand, x, y)
    wait(250ms)
    after_one = everything(tab)
    expect after_one != before
    press_at(tab, hand, x + wobble, y)
    everything(tab) != after_one
  })
}

fn everything(tab: BrowserTab) -> (Text, List<Text>, Text?) {
  (tab.screen(), tab.texts(css("button:focus")), stored_save(tab))
}

test "a double press on whatever closes a question does no more than a single one" {
  set_time_limit(120s)

  (start, closer) = each(
    (Start.loop_planned, "Keep it"),
    (Start.loop_planned, "Pull it up"),
    (Start.won, "Go back"),
    (Start.won, "Leave them"),
  )
  expect strays(each(Hand.all), start, "Start over", closer) == []
}

test "a double press on whatever closes a list or Help does no more than a single one" {
  set_time_limit(120s)

  (opener, closer) = each(
    ("Missions", some(css(".mission:nth-child(4)"))),
    ("Seed tin", some(css("dialog .packet"))),
    ("Seed tin", some("Close")),
    ("Help", none),
  )
  expect strays(each(Hand.all), :sprout, opener, closer) == []
}

test "a double press on whatever puts the shears away does no more than a single one" {
  set_time_limit(120s)

  closer = each("Cancel", "Cut off 60 mm", "Start over", "Show me")
  expect strays(each(Hand.all), :sprout, "Prune", closer) == []
}

test "a double press that closes a notice, a demonstration or an outcome acts just once" {
  set_time_limit(120s)

  (start, opener, closer) = each<(Start, Text?, Text)>(
    (Start.damaged, none, "Dismiss"),
    (Start.loop_planned, some("Show me"), "Back to my plant"),
    (Start.won, some(css(".pod > :first-child")), css(".outcome .grow")),
  )
  expect strays(each(Hand.all), start, opener, closer) == []
}
