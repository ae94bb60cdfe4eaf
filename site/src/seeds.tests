import test_tabs { BrowserTab, css }
import ./helpers { described, grow_toward, logbook_key, open_game, seed_levels }
import ./rules/samples { round_the_mug }

with test_tabs

// How far to the side a packet's sprout ends, in millimeters from its root at x = -150.
fn lean(tab: BrowserTab, packet: Int, cue: Str) -> F64 {
  points = tab.attribute(css(".pod > :nth-child({packet}) polyline.{cue}"), "points") else ""
  tip = points.cut_last(' ').1 else panic("the sprout has no points")
  ((tip.cut(',').0.to_float() else panic("that isn't a number")) + 150.0).abs()
}

// Where the tip is after one day with the lamp to its right.
fn after_a_day_of_side_light(tab: BrowserTab) -> Text {
  grow_toward(tab, [90])
  described(tab)
}

test "one seed is saved from a pod, goes in the tin, and is sown next" {
  set_time_limit(120s)

  tab = open_game()
  grow_toward(tab, round_the_mug)
  sunchaser = seed_levels(tab, ".pod > :nth-child(1)")
  expect seed_levels(tab, ".pod") == ["6 5 5", "3 6 5", "5 4 3", "3 4 7"]

  expect lean(tab, 1, "lit") > lean(tab, 4, "lit") and lean(tab, 2, "pull") > lean(tab, 4, "pull")

  // A change of mind swaps the seed, and a reload doesn't deal a new pod.
  tab.click(css(".pod > :nth-child(4)"))
  tab.click(css(".pod > :nth-child(1)"))
  tab.reload()
  expect seed_levels(tab, ".pod > [aria-pressed=true]") == sunchaser

  tab.click("Next: A loose spanner")
  expect tab.has_text(css(".eyebrow"), "sunchaser")
  tab.click("Seed tin")
  expect seed_levels(tab, "dialog") == sunchaser + ["4 4 5"]
  expect seed_levels(tab, "dialog [aria-current=true]") == sunchaser
  tab.click("Close")

  // The other seed in the tin grows differently under the same lamp.
  bred = after_a_day_of_side_light(tab)
  tab.click("Seed tin")
  tab.click(css("dialog strong", text: "Station stock"))
  tab.click("Pull it up")
  expect tab.texts(css(".eyebrow")) == ["Mission 2 of 9 · Station stock"]
  expect after_a_day_of_side_light(tab) != bred
  tab.click("Seed tin")
  expect tab.count(css("dialog .packet")) == 2
}

test "a keen breeder's pod has four different seeds, and picking one marks it alone" {
  set_time_limit(120s)

  tab = open_game()
  tab.store(:local, logbook_key, `{"diary":{"seed":{"light":9,"pull":9,"straightening":1}}}`)
  grow_toward(tab, round_the_mug[..7])
  pod = seed_levels(tab, ".pod")
  expect Set.of(pod).size == 4 and [pod[0], pod[2], pod[3]] == ["9 9 2", "9 9 1", "9 9 3"]

  for i, child in pod {
    tab.click(css(".pod > :nth-child({i + 1})"))
    expect seed_levels(tab, ".pod > [aria-pressed=true]") == [child]
  }
}
