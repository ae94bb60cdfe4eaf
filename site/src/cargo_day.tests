// Cargo day's bags, for a new plant and for one that was saved on the first edition.
import test_tabs { BrowserTab, becomes_true, css, wait }
import ./helpers {
  belongings, color_on_tray, day_shown, described, grow_day, grow_toward, lay_out, load_text,
  notices, open_game, pick_mission, plan_result, planned, readings,
}
import ./rules/plane { Vector }

with test_tabs

// Which of Cargo day's places have a bag drawn on them. It's plain gray 33 mm from its center.
fn bags_on_tray(tab: BrowserTab) -> List<Text> {
  places: List<(Text, F64, F64)> = [
    ("top", -40.0, -205.0),
    ("upper left", -180.0, -125.0),
    ("lower left", -190.0, 75.0),
    ("right", 135.0, -45.0),
  ]
  places
    .filter(((_, x, y)) => {
      edge = plane.toward(Vector { x, y }.bearing() + 20.0) * 33.0
      color = color_on_tray(tab, x + edge.x, y + edge.y)
      80 < color.r < color.g < color.b < 140
    })
    .map(place => place.0)
}

const the_bags: List<Text> = ["upper left", "lower left", "right"]

// The center and the radius of each bag on Cargo day's map.
fn bags_on_map(tab: BrowserTab) -> List<Text> {
  tab.click("Missions")
  map = ".mission:nth-child(5)"
  bags = List.filled_by(tab.count(css("{map} .bag")), i => {
    bag = css("{map} :nth-child({i + 1} of .bag)")
    ["cx", "cy", "r"].map(name => tab.attribute(bag, name) else "none").join(" ")
  })

  tab.click("Close")
  bags
}

const the_mapped_bags: List<Text> = ["-180 -125 50", "-190 75 46", "135 -45 52"]

fn open_cargo_day() -> BrowserTab {
  tab = open_game()
  pick_mission(tab, "Cargo day")
  wait(1s)
  tab
}

fn grow_plan(tab: BrowserTab) {
  tab.click("Grow the plan")
  wait(8s)
}

test "Cargo day has no bag at the top, on its tray or on its map" {
  tab = open_cargo_day()
  expect bags_on_tray(tab) == the_bags and bags_on_map(tab) == the_mapped_bags
}

test "Cargo day's sprout is lit from the top, and shaded from the upper left" {
  tab = open_cargo_day()
  for (lamp, light) in [(0, 49), (345, 48), (305, 0)] {
    tab.type("Lamp position", "{lamp}")
    expect tab.texts(css(".felt .lit")) == ["{light}% light"]
    expect tab.is_visible("The tip is in shade, and can't feel the lamp.") == (light == 0)
  }
}

test "Cargo day isn't won by spin with the lamp left where it starts" {
  set_time_limit(120s)

  tab = open_cargo_day()
  tab.type("Spin", "60")
  grow_toward(tab, [0, 0, 0, 0])
  lay_out(tab, List.filled(6, 0))
  expect plan_result(tab) == "Plan: nothing retrieved by day 10"
  grow_plan(tab)
  expect day_shown(tab) == "Day 10"
    and tab.texts(css(".advice"))
      == ["The tip is against the rim. Turn it inward, or prune it back."]

  for _ in 10..24 { grow_day(tab) }

  expect tab.is_visible("The water has run out")
  expect day_shown(tab) == "Day 24" and tab.texts(css(".checklist li")) == ["key: adrift"]
  tab.click("Missions")
  expect tab.is_visible("0 of 30 stars")
}

test "Cargo day is won at par by moving the lamp behind the upper left bag" {
  set_time_limit(120s)

  tab = open_cargo_day()
  tab.type("Spin", "60")
  grow_toward(tab, [0, 0, 0, 300])
  lay_out(tab, List.filled(6, 300))
  expect plan_result(tab) == "Plan: key on day 10"
  grow_plan(tab)
  expect tab.is_visible("All retrieved in 10 days") and tab.texts(css(".stars")) == ["★★★"]
}

test "Cargo day is won in seven days, and Show me plays the same ones among the same bags" {
  set_time_limit(120s)

  days = [(285, 0), (330, 0), (330, 0), (15, 0), (270, 0), (180, 60), (105, 45)]
  tab = open_cargo_day()
  for (lamp, rpm) in days {
    tab.type("Spin", "{rpm}")
    grow_toward(tab, [lamp])
  }

  expect tab.is_visible("All retrieved in 7 days")
  grown = described(tab)
  tab.click("Show me")
  for i, (lamp, rpm) in days {
    expect becomes_true(2s, () => day_shown(tab) == "Day {i + 1}")
    expect readings(tab) == ["{lamp}°", "100%", "{rpm} rpm"]
  }

  wait(1s)
  expect tab.is_visible("Back to my plant") and tab.texts(css(".checklist li")) == ["key: day 7"]
  expect described(tab) == grown and bags_on_tray(tab) == the_bags
}

// The first edition saved this after these days of Cargo day, at 0° and 60 rpm. It had been won in
// ten days before.
fn open_old_cargo_day(grown: Int, planned_days: Int) -> BrowserTab {
  day = `{"lamp":0,"brightness":100,"spin":60}`
  tab = open_game()
  load_text(
    tab,
    `{"diary":{"job":"cargo_day","luck":7,"seed":{"light":4,"pull":4,"straightening":5},"moves":[`
      + List.filled(grown, `{"grow":` + day + "}").join(",")
      + `]},"bests":[["cargo_day",{"days":10,"outline":[{"x":12000,"y":20000}]}]],"tin":[],"plan":[`
      + List.filled(planned_days, Text(day)).join(",")
      + "]}",
  )
  wait(1s)
  tab
}

const the_old_bags: List<Text> = ["top", "lower left", "right"]

test "a plant that grew under the top bag keeps its stem, its tray and its plan, in every tab" {
  set_time_limit(120s)

  tab = open_old_cargo_day(4, 6)
  expect described(tab).contains("101 mm from the hub at 351°, and heads toward 326°")
  expect bags_on_tray(tab) == the_old_bags and notices(tab) == []
  expect tab.texts(css(".felt .lit")) == ["0% light"] and plan_result(tab) == "Plan: key on day 10"

  other = open_game()
  grow_day(other)
  other.close()
  tab.click("Grow the plan")
  wait(6s)
  expect notices(tab) == []
  tab.reload()
  wait(1s)
  expect tab.is_visible("All retrieved in 10 days") and bags_on_tray(tab) == the_old_bags
  expect described(tab).contains("45 mm from the hub at 141°, and heads toward 102°")
}

test "beside a plant that keeps the top bag, Show me and the map have the bag's new place" {
  set_time_limit(120s)

  tab = open_old_cargo_day(4, 1)
  expect bags_on_map(tab) == the_mapped_bags
  tab.click("Show me")
  expect becomes_true(20s, () => tab.texts(css(".checklist li")) == ["key: day 7"])
  expect bags_on_tray(tab) == the_bags
  tab.click("Back to my plant")
  wait(1s)
  expect bags_on_tray(tab) == the_old_bags
}

test "each way of sowing moves an old plant's top bag, and the stars that it earned stay" {
  set_time_limit(120s)

  tab = open_old_cargo_day(10, 1)
  expect tab.is_visible("All retrieved in 10 days") and tab.count(css(".pod .packet")) == 4
  match each("Start over", "Missions", "Seed tin") {
    "Missions" => pick_mission(tab, "Cargo day")
    "Seed tin" => {
      tab.click("Seed tin")
      tab.click(css("dialog .packet"))
    }
    else => tab.click("Start over")
  }

  tab.click("Leave them")
  wait(1s)
  expect bags_on_tray(tab) == the_bags
  expect belongings(tab) == "Day 0, Cargo day, 3 of 30 stars, 4 4 5"
}

test "a first-edition sprout has Cargo day's bag in its new place, and keeps its plan" {
  tab = open_old_cargo_day(0, 6)
  expect bags_on_tray(tab) == the_bags and planned(tab).size == 6 and notices(tab) == []
}
