// What the page tests share.
import json
import test_tabs { BrowserTab, TestColor, css, open_blank_tab, wait }
import ./rules/logbook { Logbook }
import ./rules/plane { Vector }
import ./rules/samples { loop_logbook }

pub const logbook_key = "seedling-in-orbit"

// In a window of this size the canvas is 732 pixels square, so a pixel is a millimeter.
pub fn open_game() -> BrowserTab {
  tab = open_blank_tab()
  tab.resize(1104, 732)
  tab.set_frame_rate(4)
  tab.visit("/")
  wait(1s)
  tab
}

pub fn open_on_phone() -> BrowserTab {
  tab = open_blank_tab()
  tab.add_touch_screen()
  tab.resize(390, 800)
  tab.set_frame_rate(4)
  tab.visit("/")
  tab
}

// Whether all of it shows in that phone's window, as it's scrolled now.
pub fn is_in_view(tab: BrowserTab, target: Str) -> Bool {
  box = tab.bounding_box(target)
  tab.is_visible(target)
    and 0.0 <= box.x <= 390.0 - box.width
    and 0.0 <= box.y <= 800.0 - box.height
}

// The color at a place on the tray, in millimeters from the hub.
pub fn color_on_tray(tab: BrowserTab, x: F64, y: F64) -> TestColor {
  tab.color_at(css("canvas"), 366.0 + x, 366.0 + y)
}

pub fn is_young_green(color: TestColor) -> Bool {
  color.g > 220 and color.r < 200 and color.b < 150
}

pub fn is_woody(color: TestColor) -> Bool {
  165 < color.r < 200 and 120 < color.g < 155 and color.b < 100
}

// Which of Cargo day's places have a bag drawn on them. It's plain gray 33 mm from its center.
pub fn bags_on_tray(tab: BrowserTab) -> List<Text> {
  places: List<(Text, F64, F64)> = [
    ("top", -40.0, -205.0),
    ("upper left", -180.0, -125.0),
    ("lower left", -190.0, 75.0),
    ("right", 135.0, -45.0),
  ]
  places
    .filter(((_, x, y)) => {
      edge = plane.toward(Vector { x, y }.bearing() + 20.0) * 33.0
      color = color_on_tray(tab, x + edge.x, y + edge.y)
      80 < color.r < color.g < color.b < 140
    })
    .map(place => place.0)
}

pub const the_bags: List<Text> = ["upper left", "lower left", "right"]

// The center and the radius of each bag on Cargo day's map.
pub fn bags_on_map(tab: BrowserTab) -> List<Text> {
  tab.click("Missions")
  map = ".mission:nth-child(5)"
  bags = List.filled_by(tab.count(css("{map} .bag")), i => {
    bag = css("{map} :nth-child({i + 1} of .bag)")
    ["cx", "cy", "r"].map(name => tab.attribute(bag, name) else "none").join(" ")
  })

  tab.click("Close")
  bags
}

pub const the_mapped_bags: List<Text> = ["-180 -125 50", "-190 75 46", "135 -45 52"]

pub fn point_on_tray(tab: BrowserTab, x: F64, y: F64) {
  tab.point_at(css("canvas"), 366.0 + x, 366.0 + y)
}

// Presses and releases the mouse where it is.
pub fn click_here(tab: BrowserTab) {
  tab.pointer_down()
  tab.pointer_up()
}

pub fn click_on_tray(tab: BrowserTab, x: F64, y: F64) {
  point_on_tray(tab, x, y)
  click_here(tab)
}

pub fn grow_day(tab: BrowserTab) {
  tab.click("Grow a day")
  wait(1.5s)
}

pub fn grow_toward(tab: BrowserTab, lamps: [Int]) {
  for lamp in lamps {
    tab.type("Lamp position", "{lamp}")
    grow_day(tab)
  }
}

// The counter on the tray, such as "Day 3".
pub fn day_shown(tab: BrowserTab) -> Text { tab.texts(css(".day strong")).join(", ") }

// What a screen reader is told of the picture.
pub fn described(tab: BrowserTab) -> Text { tab.name_of(css("canvas")) }

// The levels on each packet that a selector takes in, such as "4 4 5".
pub fn seed_levels(tab: BrowserTab, within: Str) -> List<Text> {
  tab.texts(css("{within} .trait b")).chunks(3).map(levels => levels.join(" "))
}

pub fn notices(tab: BrowserTab) -> List<Text> {
  tab.texts(css("[aria-live] .toast > :first-child"))
}

pub fn readings(tab: BrowserTab) -> List<Text> { tab.texts(css(".reading")) }

// This is quicker than playing each day.
pub fn load(tab: BrowserTab, book: Logbook) { load_text(tab, json.encode(book)) }

pub fn load_text(tab: BrowserTab, text: Str) {
  store_unheard(tab, text)
  tab.reload()
}

pub fn stored_save(tab: BrowserTab) -> Text? { tab.stored(:local, logbook_key) }

// As if another tab had saved this while this one was asleep.
pub fn store_unheard(tab: BrowserTab, text: Text?) {
  tab.store(:local, logbook_key, text, is_heard: false)
}

pub fn pick_mission(tab: BrowserTab, title: Str) {
  tab.click("Missions")
  tab.click(css(".mission strong", text: title))
}

// Each day in the row, such as "Day 3 60°".
pub fn planned(tab: BrowserTab) -> List<Text> { tab.texts(css(".plan [role=tab]")) }

pub fn picked_day(tab: BrowserTab) -> Text {
  tab.texts(css(".plan [aria-selected=true] b")).join(", ")
}

pub fn pick_day(tab: BrowserTab, number: Int) { tab.click(css(".plan b", text: "Day {number}")) }

// Sets the picked day, and adds the others after it.
pub fn lay_out(tab: BrowserTab, lamps: [Int]) {
  for at, lamp in lamps {
    if at > 0 { tab.click("Add a day") }
    tab.type("Lamp position", "{lamp}")
  }
}

pub const the_loop: List<Text> = [
  "Day 3 0°", "Day 4 60°", "Day 5 120°", "Day 6 180°", "Day 7 240°", "Day 8 300°",
]

pub fn open_loop() -> BrowserTab {
  tab = open_game()
  load(tab, loop_logbook())
  tab
}

pub fn plan_result(tab: BrowserTab) -> Text { tab.texts(css(".result[role=status]")).join("") }
