import ./plane { Vector }
import ./tray { Settings }

fn sprout() -> Stem { Stem(Vector { y: 250.0 }.spot(), 0) }

fn grow(edit stem: Stem, settings: Settings, steps: Int, parent: Seed = seed.station_stock) {
  for _ in 0..steps {
    stem.bend(Conditions { settings }, parent)
    stem.lengthen()
  }
}

test "with no cues, a sprout grows straight and hardens behind its tip" {
  var stem = sprout()
  grow(edit stem, Settings {}, 10)
  expect stem.segments.size == 25 and stem.hardened == 11
  expect stem.tip().end == Vector { y: 100.0 }.spot()
  expect stem.joints().size == 26 and stem.joints()[0] == Vector { y: 250.0 }.spot()
}

test "a bend stays in the stem after the lamp has moved on" {
  var stem = sprout()
  grow(edit stem, Settings { lamp: 90, brightness: 100 }, 20)
  bent = stem.segments[..stem.hardened].map(part => part)
  expect bent.sum(part => part.curl) > 30 * segment.degree

  grow(edit stem, Settings { lamp: 270, brightness: 100 }, 30)
  expect stem.segments.starts_with(bent)
  expect stem.tip().heading < 0
}

test "a stump stays hard, and the shoot that grows from it is young" {
  var stem = sprout()
  grow(edit stem, Settings {}, 20)
  stem.prune(8)
  expect stem.hardened == 8 and stem.young().is_empty()
  grow(edit stem, Settings { lamp: 90, brightness: 100 }, 5)
  expect stem.hardened == 8 and stem.young().size == 5
  expect not stem.can_prune(0) and not stem.can_prune(13)
}

test "no settings stretch a segment" (days: List<Settings>, parent: Seed) {
  var stem = sprout()
  for settings in days[..min(days.size, 8)] { grow(edit stem, settings, 10, parent: parent) }

  for part in stem.segments {
    expect (part.end.vector() - part.start.vector()).length().is_near(6.0, 0.01)
  }
}
