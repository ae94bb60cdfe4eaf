import test_tabs { BrowserTab, css, wait }
import ../helpers {
  day_shown, described, grow_day, grow_toward, lay_out, load, logbook_key, open_game, pick_mission,
  plan_result, planned, seed_levels, stored_save,
}
import ../rules/demonstration
import ../rules/logbook { Logbook }
import ../rules/samples { lamp_days, logbook_after, round_the_mug, winning_logbook }
import ../rules/tray { Settings }

with test_tabs

test "a growing plant is only pulled up if the player agrees" {
  tab = open_game()
  grow_day(tab)
  pick_mission(tab, "Lights out")
  tab.click("Keep it")
  expect day_shown(tab) == "Day 1" and tab.texts(css(".briefing h2")) == ["First light"]

  tab.click("Grow a day")
  tab.click("Start over")
  tab.click("Pull it up")
  wait(2s)
  expect day_shown(tab) == "Day 0" and tab.is_enabled("Grow a day")
}

test "a plant whose last day is still playing is only pulled up if the player agrees" {
  set_time_limit(120s)

  tab = open_game()
  grow_toward(tab, round_the_mug[..7])
  tab.type("Lamp position", "300")
  tab.click("Grow a day")
  expect tab.texts(css(".checklist li, .advice")) == ["mug: adrift", "Growing…"]
  tab.click("Start over")
  expect tab.is_visible("Pull up this plant?")
  tab.click("Keep it")
  wait(2s)
  expect tab.count(css(".pod .packet")) == 4

  // Once the player has seen it finish, they're only asked about its pod.
  tab.click("Start over")
  expect not tab.is_visible("Pull up this plant?")
  tab.click("Leave them")
  expect day_shown(tab) == "Day 0"
}

test "pulling up a plant while its last day is playing takes just the one answer" {
  set_time_limit(120s)

  tab = open_game()
  load(tab, logbook_after(:first_light, lamp_days(round_the_mug[..7])))
  tab.type("Lamp position", "300")
  tab.click("Grow a day")
  tab.click("Start over")
  wait(each(0s, 2s))
  expect tab.is_visible("Pull up this plant?") and not tab.is_visible("Leave these seeds?")
  tab.click("Pull it up")
  expect day_shown(tab) == "Day 0" and tab.count(css("dialog[open]")) == 0
}

test "the open tray is new each time that it's picked, but not on starting over" {
  tab = open_game()
  pick_mission(tab, "Open tray")
  first = described(tab)
  tab.click("Start over")
  expect described(tab) == first and tab.count(css(".checklist li")) == 3
  pick_mission(tab, "Open tray")
  expect described(tab) != first
}

type Way = next | another_tray | sow_another | start_over | mission | tin

// The lamp's bearing on each day, to clear the open tray whose luck is 0.
const round_the_open_tray = [
  135, 135, 315, 270, 225, 180, 315, 0, 270, 0, 180, 180, 225, 0, 180, 45, 45, 270, 180, 180, 90, 0,
]

// A finished plant with a pod, whose screen offers this way of sowing.
fn finished_for(way: Way) -> Logbook {
  one_catch = demonstration.days(:two_at_once)[..9]
  match way {
    :another_tray => logbook_after(:open_tray, lamp_days(round_the_open_tray))
    :sow_another => logbook_after(:two_at_once, one_catch + List.filled(21, Settings {}))
    else => winning_logbook()
  }
}

fn sow_by(tab: BrowserTab, way: Way) {
  match way {
    :next => tab.click("Next: A loose spanner")
    :another_tray => tab.click("Another tray")
    :sow_another => tab.click("Sow another")
    :start_over => tab.click("Start over")
    :mission => pick_mission(tab, "Lights out")
    :tin => {
      tab.click("Seed tin")
      tab.click(css("dialog strong", text: "Station stock"))
    }
  }
}

fn sown_seed(tab: BrowserTab) -> List<Text> {
  tab.click("Seed tin")
  levels = seed_levels(tab, "dialog [aria-current=true]")
  tab.click("Close")
  levels
}

test "every way of sowing asks before it leaves a pod, and going back changes nothing" {
  set_time_limit(120s)

  tab = open_game()
  for way in Way.all {
    load(tab, finished_for(way))
    (text, screen) = (stored_save(tab), tab.screen())
    for is_escape in [false, true] {
      sow_by(tab, way)
      expect tab.is_visible("Leave these seeds?")
      if is_escape { tab.press("escape") } else { tab.click("Go back") }
      expect stored_save(tab) == text and tab.screen() == screen
    }

    sow_by(tab, way)
    tab.click("Leave them")
    expect day_shown(tab) == "Day 0" and sown_seed(tab) == ["4 4 5"]
  }
}

test "no way of sowing asks once a seed is picked" {
  set_time_limit(120s)

  tab = open_game()
  for way in Way.all {
    load(tab, finished_for(way))
    picked = seed_levels(tab, ".pod > :first-child")
    tab.click(css(".pod > :first-child"))
    sow_by(tab, way)
    expect day_shown(tab) == "Day 0" and not tab.is_visible("Leave these seeds?")
    expect sown_seed(tab) == if way == :tin { ["4 4 5"] } else { picked }
  }
}

test "leaving a pod keeps its plant's stars" {
  tab = open_game()
  load(tab, winning_logbook())
  sow_by(tab, :next)
  tab.click("Leave them")
  expect day_shown(tab) == "Day 0"
    and tab.texts(css(".eyebrow, .briefing h2"))
      == ["Mission 2 of 9 · Station stock", "A loose spanner"]
  tab.click("Missions")
  expect tab.texts(css(".mission .stars"))[..2] == ["★★★", "☆☆☆"]
}

test "escaping from the question about a pod doesn't stop a demonstration" {
  tab = open_game()
  load(tab, winning_logbook())
  tab.click("Show me")
  sow_by(tab, :start_over)
  tab.press("escape")
  expect tab.is_visible("Back to my plant") and not tab.is_visible("Leave these seeds?")
}

test "picking from the tin on day 0 keeps the plan, and any other sowing starts a new one" {
  set_time_limit(120s)

  tab = open_game()
  tab.store(:local, logbook_key, `{"tin":[{"light":9,"pull":9,"straightening":1}]}`)
  lay_out(tab, [0, 330, 30, 60, 180, 240])
  days = planned(tab)
  expect plan_result(tab) == "Plan: nothing retrieved by day 6"
  tab.click("Seed tin")
  tab.click(css("dialog .packet:not([aria-current=true])"))
  expect planned(tab) == days and plan_result(tab) == "Plan: mug on day 6"

  match each(Way.start_over, :mission, :tin) {
    :start_over => tab.click("Start over")
    :mission => pick_mission(tab, "First light")
    else => {
      grow_day(tab)
      sow_by(tab, :tin)
      tab.click("Pull it up")
    }
  }

  expect planned(tab) == ["Day 1 0°"] and tab.count(css("dialog[open]")) == 0
}
