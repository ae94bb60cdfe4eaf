// What the page tests share.
import json
import test_tabs { BrowserTab, TestColor, css, open_blank_tab, wait }
import ./rules/logbook { Logbook }
import ./rules/planting { Planting }
import ./rules/salvage { Loss }
import ./rules/samples { grow_in, loop_logbook, winning_logbook }
import ./rules/seed { Seed }
import ./rules/tray { Settings }

pub const logbook_key = "seedling-in-orbit"

// In a window of this size the canvas is 732 pixels square, so a pixel is a millimeter.
pub fn open_game() -> BrowserTab {
  tab = open_blank_tab()
  tab.resize(1104, 732)
  tab.set_frame_rate(4)
  tab.visit("/")
  wait(1s)
  tab
}

pub fn open_on_phone() -> BrowserTab {
  tab = open_blank_tab()
  tab.add_touch_screen()
  tab.resize(390, 800)
  tab.set_frame_rate(4)
  tab.visit("/")
  tab
}

// Whether all of it shows in that phone's window, as it's scrolled now.
pub fn is_in_view(tab: BrowserTab, target: Str) -> Bool {
  box = tab.bounding_box(target)
  tab.is_visible(target)
    and 0.0 <= box.x <= 390.0 - box.width
    and 0.0 <= box.y <= 800.0 - box.height
}

// The color at a place on the tray, in millimeters from the hub.
pub fn color_on_tray(tab: BrowserTab, x: F64, y: F64) -> TestColor {
  tab.color_at(css("canvas"), 366.0 + x, 366.0 + y)
}

pub fn is_young_green(color: TestColor) -> Bool {
  color.g > 220 and color.r < 200 and color.b < 150
}

pub fn is_woody(color: TestColor) -> Bool {
  165 < color.r < 200 and 120 < color.g < 155 and color.b < 100
}

pub fn point_on_tray(tab: BrowserTab, x: F64, y: F64) {
  tab.point_at(css("canvas"), 366.0 + x, 366.0 + y)
}

// Presses and releases the mouse where it is.
pub fn click_here(tab: BrowserTab) {
  tab.pointer_down()
  tab.pointer_up()
}

pub fn click_on_tray(tab: BrowserTab, x: F64, y: F64) {
  point_on_tray(tab, x, y)
  click_here(tab)
}

pub fn grow_day(tab: BrowserTab) {
  tab.click("Grow a day")
  wait(1.5s)
}

pub fn grow_toward(tab: BrowserTab, lamps: [Int]) {
  for lamp in lamps {
    tab.type("Lamp position", "{lamp}")
    grow_day(tab)
  }
}

// The counter on the tray, such as "Day 3".
pub fn day_shown(tab: BrowserTab) -> Text { tab.texts(css(".day strong")).join(", ") }

// What a screen reader is told of the picture.
pub fn described(tab: BrowserTab) -> Text { tab.name_of(css("canvas")) }

// The levels on each packet that a selector takes in, such as "4 4 5".
pub fn seed_levels(tab: BrowserTab, within: Str) -> List<Text> {
  tab.texts(css("{within} .trait b")).chunks(3).map(levels => levels.join(" "))
}

pub fn notices(tab: BrowserTab) -> List<Text> {
  tab.texts(css("[aria-live] .toast > :first-child"))
}

pub fn readings(tab: BrowserTab) -> List<Text> { tab.texts(css(".reading")) }

// This is quicker than playing each day.
pub fn load(tab: BrowserTab, book: Logbook) { load_text(tab, json.encode(book)) }

pub fn load_text(tab: BrowserTab, text: Str) {
  store_unheard(tab, text)
  tab.reload()
}

pub fn stored_save(tab: BrowserTab) -> Text? { tab.stored(:local, logbook_key) }

// As if another tab had saved this while this one was asleep.
pub fn store_unheard(tab: BrowserTab, text: Text?) {
  tab.store(:local, logbook_key, text, is_heard: false)
}

pub fn pick_mission(tab: BrowserTab, title: Str) {
  tab.click("Missions")
  tab.click(css(".mission strong", text: title))
}

// Each day in the row, such as "Day 3 60°".
pub fn planned(tab: BrowserTab) -> List<Text> { tab.texts(css(".plan [role=tab]")) }

pub fn picked_day(tab: BrowserTab) -> Text {
  tab.texts(css(".plan [aria-selected=true] b")).join(", ")
}

pub fn pick_day(tab: BrowserTab, number: Int) { tab.click(css(".plan b", text: "Day {number}")) }

// Sets the picked day, and adds the others after it.
pub fn lay_out(tab: BrowserTab, lamps: [Int]) {
  for at, lamp in lamps {
    if at > 0 { tab.click("Add a day") }
    tab.type("Lamp position", "{lamp}")
  }
}

pub const the_loop: List<Text> = [
  "Day 3 0°", "Day 4 60°", "Day 5 120°", "Day 6 180°", "Day 7 240°", "Day 8 300°",
]

pub fn open_loop() -> BrowserTab {
  tab = open_game()
  load(tab, loop_logbook())
  tab
}

pub fn plan_result(tab: BrowserTab) -> Text { tab.texts(css(".result[role=status]")).join("") }

// First light is won, and the seed that was picked from it has grown for a day of the next mission.
pub fn intact_save() -> Text {
  var latest = winning_logbook()
  picked = Seed { light: 6, pull: 5, straightening: 5 }
  expect latest.save_seed(picked, Planting(latest.diary))
  expect latest.sow(Planting(latest.diary), :loose_spanner, 7, picked)
  grow_in(edit latest, [Settings { brightness: 100 }])
  json.encode(latest)
}

pub fn damaged_save(loss: Loss) -> Text {
  text = intact_save()
  match loss {
    :plant => text.replace(`"brightness":100`, `"brightness":"x"`)
    :plan => text.replace(`"tin"`, `"plan":[{"lamp":"x","brightness":100,"spin":0}],"tin"`)
    :stars => text.replace(`"days":8`, `"days":"x"`)
    :seeds => text.replace(`"tin":[{"light":6`, `"tin":[{"light":"x"`)
    :everything => text.first_bytes(text.size / 2)
  }
}

// The notice of a loss.
pub fn told(what: Str) -> Text { "Your save was damaged, and {what} lost." }

// The notice of a move that was out of date.
pub const dropped = "This plant has changed in another tab, so that wasn't done."

// The day, the mission, the stars, and the levels of the seeds in the tin.
pub fn belongings(tab: BrowserTab) -> Text {
  plant = [day_shown(tab)] + tab.texts(css(".briefing h2"))
  tab.click("Missions")
  stars = tab.texts(css("dialog hgroup p"))
  tab.click("Close")
  tab.click("Seed tin")
  tin = seed_levels(tab, "dialog")
  tab.click("Close")
  (plant + stars + tin).join(", ")
}
