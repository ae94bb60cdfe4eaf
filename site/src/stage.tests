import test_tabs { BrowserTab, TestColor, css, open_blank_tab, wait }
import ./helpers {
  color_on_tray, described, grow_day, is_young_green, lay_out, load, open_game, open_loop, pick_day,
  pick_mission, plan_result, readings,
}
import ./rules/attempt { Attempt }
import ./rules/diary { Diary }
import ./rules/logbook { Logbook }
import ./rules/plan
import ./rules/plane { Vector }
import ./rules/roster { Edition, Job }
import ./rules/samples { lamp_days, logbook_after, loop_logbook }
import ./rules/seed
import ./rules/tray { Settings }

with test_tabs

// How much the blue varies along a spoke, over the 75 mm beyond `radius`.
fn streakiness(tab: BrowserTab, radius: F64) -> Int {
  blues = List.filled_by(25, i => {
    place = plane.toward(95.0) * (radius + F64(i) * 3.0)
    color_on_tray(tab, place.x, place.y).b
  })

  (blues.max() else 0) - (blues.min() else 0)
}

test "the forecast is drawn where the stem then grows" {
  start = Attempt(Job.first_light.mission(0), seed.station_stock)
  joints = attempt.after_day(start, Settings { lamp: 270, brightness: 100 }).stem.joints()
  (hardening, young) = (joints[10].vector(), joints[22].vector())

  tab = open_game()
  expect hardening.x < -50.0 and color_on_tray(tab, hardening.x, hardening.y).b < 90
  tab.type("Lamp position", "270")
  wait(1s)
  expect color_on_tray(tab, hardening.x, hardening.y).b > 130
  grow_day(tab)
  expect is_young_green(color_on_tray(tab, young.x, young.y))
}

fn is_chalk(tab: BrowserTab, place: Vector) -> Bool {
  color = color_on_tray(tab, place.x, place.y)
  color.g > 245 and color.b > 215
}

// How many of 36 points on a circle have such a color.
fn count_round(
  tab: BrowserTab,
  center: Vector,
  radius: F64,
  is_meant: fn(TestColor) -> Bool,
) -> Int {
  List
    .filled_by(36, i => center + plane.toward(F64(i) * 10.0) * radius)
    .count(place => is_meant(color_on_tray(tab, place.x, place.y)))
}

test "the picked day's growth and its number stand out, where the whole plan would leave them" {
  set_time_limit(120s)

  book = loop_logbook()
  stem = plan.preview(book.diary.replay(), book.plan()).outcome().stem
  joints = stem.joints().map(joint => joint.vector())
  tab = open_loop()
  for day in [4, 7] {
    pick_day(tab, day)
    wait(1s)

    // A sprout has 15 segments, and each day adds 10. The loop turns right, so numbers are on its
    // left.
    expect [4, 7].filter(other => every i in 2..9 { is_chalk(tab, joints[5 + other * 10 + i]) })
      == [day]
    middle = 10 + day * 10
    label =
      joints[middle] + plane.toward(F64(stem.segments[middle - 1].heading) / 1000.0 - 90.0) * 20.0
    expect count_round(tab, label, 9.0, color => color.b > 215) >= 30
  }
}

test "days that add no stem at the rim share one label, which stands out if any of them is picked" {
  set_time_limit(120s)

  tab = open_game()
  load(tab, logbook_after(:first_light, lamp_days(List.filled(5, 0))))
  lay_out(tab, List.filled(6, 0))
  expect plan_result(tab) == "Plan: nothing retrieved by day 11"

  // These are inside the left ends of "6", "7" and the wider "8–11".
  labels = [(-39.0, -206.0), (-34.0, -266.0), (-40.0, -302.0)]
  for (day, label) in [(6, 0), (7, 1), (8, 2), (11, 2)] {
    pick_day(tab, day)
    wait(1s)
    for i, (x, y) in labels {
      expect if i == label {
        is_chalk(tab, Vector { x, y })
      } else {
        color_on_tray(tab, x, y).r < 40
      }
    }
  }
}

test "a tool shows faintly where it will be at the picked day's end" {
  set_time_limit(120s)

  tab = open_game()
  pick_mission(tab, "The runaway")
  lay_out(tab, [0, 0, 0])
  spanner = Job.runaway.mission(0).tools[0]
  for day in [2, 3] {
    pick_day(tab, day)
    wait(1s)

    // The ring of its handle is 9 mm out.
    shown = [2, 3].filter(
      other => count_round(tab, spanner.position(F64(other)), 8.5, color => 75 < color.b < 150)
        >= 30
    )
    expect shown == [day]
  }
}

test "a coming catch is ringed with gold where it would happen" {
  set_time_limit(120s)

  // After nearly eight days the mug's handle has drifted to (26, 7).
  tab = open_loop()
  for (lamp, is_caught) in [(60, true), (0, false)] {
    pick_day(tab, 4)
    tab.type("Lamp position", "{lamp}")
    wait(1s)
    gold = count_round(
      tab,
      Vector { x: 26.0, y: 7.0 },
      22.0,
      color => color.r > 240 and 200 < color.g < 230 and color.b < 140,
    )
    expect if is_caught { gold >= 30 } else { gold == 0 }
  }
}

test "a bag's shadow is drawn on the side away from the lamp" {
  tab = open_game()
  pick_mission(tab, "Cargo day")
  wait(1s)

  // The bag is at (-180, -125), and the lamp at (0, -326).
  expect color_on_tray(tab, -230.0, -70.0).r < 25 and color_on_tray(tab, -68.0, -125.0).r > 60
  tab.type("Lamp position", "300")
  wait(1s)
  expect color_on_tray(tab, -230.0, -70.0).r > 60 and color_on_tray(tab, -68.0, -125.0).r < 25
}

// Places all over Cargo day's floor that aren't under a bag, the sprout, the key or the lamp's
// glow.
fn bare_floor(sprout: Attempt) -> List<Vector> {
  grid = List.filled_by(100, i => Vector { x: F64(i % 10) - 4.5, y: F64(i / 10) - 4.5 } * 52.0)
  grid.filter(place => {
    place.length() < 238.0
      and sprout.mission.bags.all(bag => (place - bag.center).length() > bag.radius + 3.0)
      and (place - sprout.stem.tip().middle()).length() > 95.0
      and (place - sprout.mission.tools[0].center).length() > 55.0
  })
}

test "the shade that's drawn is the shade that a stem would feel, on either edition's tray" {
  set_time_limit(120s)

  entry = Diary { job: :cargo_day, edition: each(Edition.all) }
  sprout = entry.replay()
  places = bare_floor(sprout)
  tab = open_game()
  load(tab, Logbook.restored(entry, none, [], []))
  tab.type("Brightness", "0")
  wait(1s)
  unlit = places.map(place => color_on_tray(tab, place.x, place.y).r)
  tab.type("Brightness", "100")
  for lamp in [0, 90, 255, 305, 345] {
    tab.type("Lamp position", "{lamp}")
    wait(1s)
    felt = sprout.conditions(Settings { lamp, brightness: 100 })
    var shaded = 0, lit = 0
    for i, place in places {
      // A pixel on a shadow's edge is a blend of both.
      around = [0.0, 90.0, 180.0, 270.0].map(bearing => place + plane.toward(bearing) * 2.0)
      dark_sides = around.count(side => felt.light_at(side).length() == 0.0)
      if 0 < dark_sides < 4 { continue }

      gain = color_on_tray(tab, place.x, place.y).r - unlit[i]
      expect (lamp, place, gain < 5) == (lamp, place, dark_sides == 4)
      if gain < 5 { shaded += 1 } else { lit += 1 }
    }

    expect shaded >= 3 and lit >= 3
  }
}

test "the pull is drawn only while the tray spins" {
  tab = open_game()
  pick_mission(tab, "Lights out")
  wait(1s)
  expect streakiness(tab, 205.0) < 10
  tab.type("Spin", "60")
  wait(1s)
  expect streakiness(tab, 205.0) > 30

  // An arrow runs from the stem at (54, 182) toward the hub.
  arrow = color_on_tray(tab, 48.3, 163.0)
  expect arrow.b > 110 and arrow.b > arrow.r + 50
}

test "a drifting tool is drawn where it is on each day" {
  tab = open_game()
  pick_mission(tab, "The runaway")
  wait(1s)

  // Its handle starts at (180, -80), and a seventh of a lap later it's at (143, 29).
  expect color_on_tray(tab, 171.0, -80.0).b > 200 and color_on_tray(tab, 134.0, 20.0).b < 120
  tomorrow = List.filled_by(24, i => plane.toward(F64(i) * 15.0) * 11.0)
  expect tomorrow.count(edge => color_on_tray(tab, 143.3 + edge.x, 28.6 + edge.y).b > 110) >= 6
  grow_day(tab)
  expect color_on_tray(tab, 171.0, -80.0).b < 120 and color_on_tray(tab, 134.0, 29.0).b > 200
}

fn colors_all_over(tab: BrowserTab) -> List<TestColor> {
  List.filled_by(225, i => color_on_tray(tab, F64(i % 15 - 7) * 50.0, F64(i / 15 - 7) * 50.0))
}

test "a spinning tray's picture moves, unless the browser asks for reduced motion" {
  set_time_limit(120s)

  is_reduced = each(true, false)
  tab = open_game()
  tab.set_reduced_motion(is_reduced)
  pick_mission(tab, "Cargo day")
  tab.type("Spin", "60")
  wait(1s)
  before = colors_all_over(tab)
  wait(3s)
  expect (colors_all_over(tab) == before) == is_reduced
}

test "the water is in the warning color once three days are left" {
  tab = open_game()
  load(tab, logbook_after(:first_light, lamp_days(List.filled(16, 0))))
  expect tab.texts(css(".water:not(.warning)")) == ["Water: 4 days"]
  grow_day(tab)
  expect tab.texts(css(".water.warning")) == ["Water: 3 days"]
}

test "a tip that swings far past the rim is described there, and the advice is to turn it" {
  days = [
    (195, 0), (180, 30), (320, 60), (205, 60), (200, 0), (185, 0), (0, 0), (180, 0), (180, 0),
  ].map(((lamp, spin)) => Settings { lamp, brightness: 100, spin })
  tab = open_game()
  load(tab, logbook_after(:two_at_once, days))
  expect described(tab).contains("The tip is 382 mm from the hub at 177°")
  expect tab.texts(css(".advice"))
    == ["The tip is against the rim. Turn it inward, or prune it back."]
}

test "the newest finger has the lamp, and a cancelled touch lets go of it" {
  tab = open_blank_tab()
  tab.add_touch_screen()
  tab.resize(1104, 732)
  tab.visit("/")
  tab.finger_down(css("canvas"), 666.0, 366.0)
  expect readings(tab)[0] == "90°"
  tab.finger_down(css("canvas"), 66.0, 366.0, finger: 2)
  tab.finger_move(css("canvas"), 366.0, 666.0)
  expect readings(tab)[0] == "270°"
  tab.cancel_touch()
  expect tab.count(css("canvas.dragging")) == 0 and readings(tab)[0] == "270°"
}

test "random use never breaks the page" {
  set_time_limit(120s)

  open_game().run_random_steps(120)
}

// Whether the canvas's description has the tip that's being shown, going by the pull that's read
// out for it, and just the tools that the checklist has adrift.
fn is_described_as_shown(tab: BrowserTab) -> Bool {
  description = described(tab)
  radius = number_at_start(description.cut_text("The tip is ").1 else panic("there's no tip"))
  rpm = number_at_start(readings(tab)[2])
  pull = number_at_start(tab.texts(css(".felt .pull"))[0])

  // At 60 rpm the pull is 0.004 g for each millimeter, and it's read 3 mm back from the very tip.
  pull.is_near(radius * 0.004025 * (rpm / 60.0).powi(2), 0.02)
    and description.contains("The torch is")
      == (tab.texts(css(".checklist li")) == ["torch: adrift"])
}

fn number_at_start(text: Str) -> F64 {
  text.cut(' ').0.to_float() else panic("that isn't a number")
}

test "the description follows the picture, through each frame of a day and of a demonstration" {
  set_time_limit(120s)

  button = each("Grow a day", "Show me")
  tab = open_game()
  pick_mission(tab, "Lights out")
  tab.type("Spin", "60")
  tab.click(button)
  for _ in 0..if button == "Show me" { 80 } else { 8 } {
    wait(250ms)
    expect is_described_as_shown(tab)
  }
}
