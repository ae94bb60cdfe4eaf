import json
import random
import test_tabs { BrowserTab, css, open_blank_tab, wait }
import ./helpers {
  color_on_tray, grow_day, grow_toward, is_in_view, is_young_green, load, logbook_key, open_game,
  open_on_phone, pick_mission, planned,
}
import ./rules/demonstration
import ./rules/diary { Diary, Move }
import ./rules/roster { Job }
import ./rules/samples { logbook_after, plan_in, round_the_mug }
import ./rules/tray { Settings }

with test_tabs

test "the first screen shows a sprout, lit from the top" {
  tab = open_game()
  expect is_young_green(color_on_tray(tab, -40.0, 160.0))
  expect not is_young_green(color_on_tray(tab, -40.0, 100.0))
  expect color_on_tray(tab, 20.0, -250.0).r > color_on_tray(tab, 20.0, 250.0).r + 40
}

test "the mug's loop turns gold a day ahead, and then the mug leaves the tray" {
  set_time_limit(120s)

  tab = open_game()

  // The handle starts at (35, 5), and the middle of its ring is 16 mm out from there.
  expect color_on_tray(tab, 19.0, 5.0).b > 200

  grow_toward(tab, round_the_mug[..7])
  tab.type("Lamp position", "150")
  wait(1s)
  plain = color_on_tray(tab, 5.0, -30.0)
  tab.type("Lamp position", "300")
  wait(1s)
  expect color_on_tray(tab, 5.0, -30.0).r > plain.r + 35

  // After nearly eight days it has drifted to (26, 7).
  expect color_on_tray(tab, 10.0, 7.0).b > 200
  grow_day(tab)
  wait(3s)
  expect color_on_tray(tab, 10.0, 7.0).b < 120
}

test "the days, the water and the checklist follow the plant" {
  set_time_limit(120s)

  tab = open_game()
  expect tab.texts(css(".day > *")) == ["Day 0", "Par: 9 days", "Water: 20 days"]
  expect tab.texts(css(".checklist li")) == ["mug: adrift"]

  grow_toward(tab, round_the_mug[..7])
  expect tab.texts(css(".day > *")) == ["Day 7", "Par: 9 days", "Water: 13 days"]
  tab.type("Lamp position", "300")
  expect tab.texts(css(".advice")) == ["That's it! Grow now, and the stem encloses the mug."]
  grow_day(tab)
  expect tab.texts(css(".checklist li")) == ["mug: day 8"]
}

test "the controls fit a laptop's window, and a phone's" {
  tab = open_game()
  pick_mission(tab, "Spring cleaning")
  tab.resize(1280, 680)
  last = tab.bounding_box("Show me")
  expect last.y + last.height <= 680.0

  tab.resize(360, 700)
  grow = tab.bounding_box("Grow a day")
  expect not tab.overflows_horizontally(css("html")) and grow.y + grow.height <= 700.0
}

// The rim's outer edge is 344 mm from the hub, and the canvas's nearest edge is 366 mm from it.
fn are_counters_clear_of_rim(tab: BrowserTab) -> Bool {
  tray = tab.bounding_box(css("canvas"))
  (x, y) = (tray.x + tray.width / 2.0, tray.y + tray.height / 2.0)
  rim = min(tray.width, tray.height) / 2.0 * 344.0 / 366.0
  counters = tab.bounding_boxes(css(".day > *"))
  counters.size == 3 and counters.all(box => {
    across = x.clamp(box.x, box.x + box.width) - x
    down = y.clamp(box.y, box.y + box.height) - y
    across.hypot(down) >= rim + 2.0
  })
}

test "a phone's first screen has the goal, the advice and the button that grows a day" {
  tab = open_on_phone()
  expect tab.has_text(css(".briefing"), "My mug has floated out")
  expect [css(".briefing"), css(".advice"), "Grow a day"].all(part => is_in_view(tab, part))
}

test "a phone shows the tray, a full plan and its result, the sliders and both ways to grow" {
  days = demonstration.days(:spring_cleaning)
  var book = logbook_after(:spring_cleaning, days[..22])
  plan_in(edit book, days[22..] + days[22..])
  tab = open_on_phone()
  if each(false, true) {
    load(tab, book)
    expect planned(tab)[5] == "Day 28 not needed" and is_in_view(tab, css(".result"))
  }

  parts = [
    css("canvas"), css(".plan"), "Lamp position", "Brightness", "Spin", "Grow a day",
    "Grow the plan",
  ]
  expect parts.all(part => is_in_view(tab, part))
  expect not tab.overflows_horizontally(css("html, .plan button, .growing button"))
}

test "a phone's counters are clear of the rim" { expect are_counters_clear_of_rim(open_on_phone()) }

test "on a phone, each mission's first day has its briefing and the button that grows a day" {
  set_time_limit(120s)

  tab = open_on_phone()
  hidden = Job.all.filter(job => {
    tab.store(:local, logbook_key, json.fill(`{"diary":?}`, Diary { job }))
    expect tab.texts(css(".briefing h2")) == [job.title]
    not (is_in_view(tab, css(".briefing")) and is_in_view(tab, "Grow a day"))
  })

  expect hidden == []
}

test "in any window, the widest counters are clear of the rim" {
  set_time_limit(120s)

  tab = open_game()
  grown = Diary { job: :spring_cleaning, moves: List.filled(20, Move.grow(Settings {})) }
  tab.store(:local, logbook_key, json.fill(`{"diary":?}`, grown))
  expect tab.texts(css(".day > *")) == ["Day 20", "Par: 26 days", "Water: 20 days"]

  // A square canvas has the least room in its corners.
  var rng = random.new(1)
  windows = List.filled_by(40, _ => (rng.between(320, 1400), rng.between(256, 900)))
    + [256, 300, 400, 500, 600, 700, 800, 900].map(side => (side + 372, side))
    + [(320, 600), (360, 700)]
  misfits = windows.filter(((width, height)) => {
    tab.resize(width, height)
    not are_counters_clear_of_rim(tab)
  })

  expect misfits == []
}

test "a phone that's held sideways shows the whole tray, and the button that grows a day" {
  tab = open_blank_tab()
  tab.add_touch_screen()
  tab.resize(667, 375)
  tab.visit("/")
  boxes = [tab.bounding_box(css("canvas")), tab.bounding_box("Grow a day")]
  expect boxes.all(box => box.y + box.height <= 375.0)
}

// The tray takes every touch for the lamp, so a finger can only scroll from the console.
test "any window shows the whole tray, and enough of the console to scroll by" {
  set_time_limit(120s)

  tab = open_blank_tab()
  if each(true, false) { tab.add_touch_screen() }
  tab.set_frame_rate(4)
  tab.visit("/")
  var rng = random.new(1), misfits = List<(Int, Int)>()
  for _ in 0..100 {
    (width, height) = (rng.between(320, 1000), rng.between(256, 900))
    tab.resize(width, height)
    (tray, console) = (tab.bounding_box(css("canvas")), tab.bounding_box(css(".console")))
    fits = tray.x + tray.width <= F64(width)
      and tray.y + tray.height <= F64(height)
      and min(tray.width, tray.height) >= F64(min(width, height)) * 0.4
      and console.y + 100.0 <= F64(height)
      and not tab.overflows_horizontally(css("html, .console"))
    if not fits { misfits.push((width, height)) }
  }

  expect misfits == []
}
