import json
import test_tabs { BrowserTab, css, wait }
import ./helpers {
  day_shown, dropped, grow_day, intact_save, is_in_view, load, load_text, notices, open_game,
  open_on_phone, seed_levels, store_unheard, told,
}
import ./rules/planting { Planting }
import ./rules/samples { logbook_after, winning_logbook }
import ./rules/seed { Seed }
import ./rules/tray { Settings }

with test_tabs

// The tab shows a winning plant, but it missed another tab's pick of the last seed in its pod.
fn miss_a_pick(tab: BrowserTab) {
  var latest = winning_logbook()
  load(tab, latest)
  expect latest.save_seed(Seed { light: 3, pull: 4, straightening: 7 }, Planting(latest.diary))
  store_unheard(tab, json.encode(latest))
}

test "a pick that's dropped says so on a phone, until the next is accepted" {
  tab = open_on_phone()
  miss_a_pick(tab)
  tab.click(css(".pod > :first-child"))
  expect seed_levels(tab, ".pod > [aria-pressed=true]") == ["3 4 7"]
  expect notices(tab) == [dropped] and is_in_view(tab, css(".toast"))

  tab.click(css(".pod > :first-child"))
  expect seed_levels(tab, ".pod > [aria-pressed=true]") == ["6 5 5"] and notices(tab) == []
}

test "a notice outlasts time, questions and another tab's moves, and goes when it's dismissed" {
  set_time_limit(120s)

  tab = open_game()
  miss_a_pick(tab)
  tab.click("Start over")
  tab.click("Leave them")
  other = open_game()
  other.click("Start over")
  grow_day(other)
  other.close()
  tab.click("Start over")
  tab.click("Keep it")
  wait(20s)
  expect day_shown(tab) == "Day 1" and notices(tab) == [dropped]
  tab.click("Dismiss")
  expect notices(tab) == []
}

test "a notice covers no control, counter or dialog, and isn't doubled by a second drop" {
  set_time_limit(120s)

  tab = open_on_phone()
  for spin in [1, 2] {
    latest = logbook_after(:lights_out, [Settings { spin }])
    store_unheard(tab, json.encode(latest))
    grow_day(tab)
  }

  expect notices(tab) == [dropped]
  windows = [(390, 800), (320, 568), (667, 375), (1280, 720)]
  for (width, height) in windows {
    tab.resize(width, height)
    notice = tab.bounding_box(css(".toast"))
    expect 0.0 <= notice.x <= F64(width) - notice.width
      and 0.0 <= notice.y <= F64(height) - notice.height
    expect not tab.bounding_boxes(css(".console, .day > *")).any(box => box.overlaps(notice))
  }

  tab.click("Missions")
  for (width, height) in windows {
    tab.resize(width, height)
    expect not tab.bounding_box(css("dialog.roomy")).overlaps(tab.bounding_box(css(".toast")))
  }
}

test "a loss is told beside a finished plant, and a dropped move doesn't take its place" {
  tab = open_game()
  load_text(tab, json.encode(winning_logbook()).replace(`"tin":[]`, `"tin":[0]`))
  expect tab.is_visible("All retrieved in 8 days") and notices(tab) == [told("some seeds were")]

  store_unheard(tab, intact_save())
  tab.click(css(".pod > :first-child"))
  expect notices(tab) == [dropped, told("some seeds were")]
  tab.click("Prune")
  tab.click("Cut off 60 mm")
  expect notices(tab) == []
}
