// Saving, and setting damaged text aside, when the browser's storage has little or no room.
import json
import test_tabs { BrowserTab, css }
import ./helpers {
  damaged_save, day_shown, grow_day, grow_toward, load_text, logbook_key, notices, open_game,
  stored_save, told,
}
import ./rules/logbook { Logbook }
import ./rules/samples { lamp_days, logbook_after, winning_logbook }

with test_tabs

const no_copy = "There was no room to keep a copy of the damaged save."

// Chromium gives a site this many characters, for its keys and their values.
const storage_size = 5 * 1024 * 1024

test "the game goes on when the storage is full" {
  tab = open_game()
  tab.set_storage_full(true)
  grow_toward(tab, [0, 0])
  tab.set_storage_full(false)
  grow_day(tab)
  tab.reload()
  expect day_shown(tab) == "Day 3"
}

// Opens this save, with the storage filled until it has room for just so many more characters.
fn load_with_room(tab: BrowserTab, text: Str, room: Int) {
  for key in tab.stored_keys(:local) { tab.store(:local, key, none, is_heard: false) }

  filler = "x".repeat(storage_size - logbook_key.size - text.size - "filler".size - room)
  tab.store(:local, "filler", filler, is_heard: false)
  load_text(tab, text)
}

fn cut_short_save() -> Text {
  text = json.encode(logbook_after(:first_light, lamp_days(List.filled(6, 0))))
  text.first_bytes(text.size - 20)
}

test "overwriting damage that there's no room to copy says so, until dismissed or a later day" {
  set_time_limit(120s)

  tab = open_game()
  load_with_room(tab, cut_short_save(), 0)
  expect notices(tab) == [told("everything was")]
  for lamp in [5, 10] {
    tab.press("d")
    expect json.decode<Logbook>(stored_save(tab) else "").plan()[0].lamp == lamp
    expect notices(tab) == [no_copy, told("everything was")]
  }

  if each(true, false) {
    tab.click(css(".toast:first-child > button:not(.toast-dismiss)"))
    tab.press("d")
    expect notices(tab) == [told("everything was")]
  } else {
    grow_day(tab)
    expect notices(tab) == []
  }
}

test "there's no notice of a lost copy if there's room for one, or if the save fails too" {
  set_time_limit(120s)

  is_refused = each(false, true)
  tab = open_game()
  load_text(tab, cut_short_save())
  tab.set_storage_full(is_refused)
  tab.press("d")
  expect notices(tab) == [told("everything was")]
  expect tab.stored(:local, if is_refused { logbook_key } else { "{logbook_key}.unread" })
    == cut_short_save()
  expect tab.is_visible("Your changes couldn't be saved on this device.") == is_refused
}

test "whatever is saved, and however little room there is, damaged text is kept or its loss told" {
  set_time_limit(120s)

  won = json.encode(winning_logbook()).replace(`"days":8`, `"days":"x"`)
  (text, presses) = each<(Text, List<Text>)>(
    (damaged_save(:everything), ["Add a day"]),
    (damaged_save(:plan), ["Grow a day"]),
    (damaged_save(:stars), ["Prune", "Cut off 60 mm"]),
    (damaged_save(:seeds), ["Start over", "Pull it up"]),
    (damaged_save(:plant), ["Start over"]),
    (won, [css(".pod > :first-child")]),
  )
  aside = "{logbook_key}.unread"
  tab = open_game()
  for room in [0, 100, aside.size + text.size, 100_000] {
    load_with_room(tab, text, room)
    for button in presses { tab.click(button) }

    is_kept = [logbook_key, aside].any(key => tab.stored(:local, key) == text)
    expect (room, notices(tab).has(no_copy)) == (room, not is_kept)

    // A hundred characters are enough for any of these changes, but not for a copy.
    if room == 100 { expect not is_kept and stored_save(tab) is not none }
  }
}

test "damaged text that has already been set aside needs no more room" {
  tab = open_game()
  aside = "{logbook_key}.unread"
  load_with_room(tab, cut_short_save(), aside.size + cut_short_save().size)
  tab.store(:local, aside, cut_short_save())
  tab.press("d")
  expect stored_save(tab) != cut_short_save()
  expect notices(tab) == [told("everything was")]
}

test "a loss isn't told again at each move while the storage is full" {
  tab = open_game()
  load_text(tab, damaged_save(:stars))
  tab.set_storage_full(true)
  grow_toward(tab, [0, 0])
  expect day_shown(tab) == "Day 3" and notices(tab) == []
}
