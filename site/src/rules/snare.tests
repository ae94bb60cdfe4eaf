import random
import ./attempt { Attempt }
import ./demonstration
import ./plane { Vector }
import ./roster { Job }
import ./seed { Seed }
import ./stem { Stem }
import ./tool { Kind }
import ./tray { Conditions, Settings }

fn handle_at(x: F64, y: F64, radius: Int) -> Handle {
  Handle { center: Vector { x, y }.spot(), radius: radius * plane.grains_per_mm }
}

// Part of a circle of 40 mm round the hub, with a joint every 5°.
fn arc(from: Int, degrees: Int) -> List<Spot> {
  List.filled_by(degrees / 5 + 1, i => (plane.toward(F64(from + i * 5)) * 40.0).spot())
}

fn path(corners: [(Int, Int)]) -> List<Spot> {
  corners.map(((x, y)) => Spot { x: x * 100, y: y * 100 })
}

test "a loop holds what's inside it, whichever way it runs" {
  start = each(0, 45, 90, 180, 270)
  for ring in [arc(start, 380), arc(start, 380).reversed()] {
    expect find(ring, handle_at(0.0, 0.0, 8)) is not none
    expect find(ring, handle_at(-25.0, 10.0, 8)) is not none
    expect find(ring, handle_at(-60.0, 0.0, 8)) is none
    expect find(ring, handle_at(60.0, 0.0, 8)) is none
  }
}

test "a hook holds a handle only if that's wider than its mouth" {
  // A gap of 60° in a circle of 40 mm is 40 mm across.
  hook = arc(each(0, 30, 120, 210, 300), 300)
  expect find(hook, handle_at(0.0, 0.0, 21)) is not none
  expect find(hook, handle_at(0.0, 0.0, 19)) is none
}

test "a mouth as wide as the handle lets it go, and one that's a grain narrower doesn't" {
  radius = each(Kind.all).handle_radius
  var jar = path([(-radius, -50), (-50, 50), (50, 50), (radius, -50)])
  expect find(jar, handle_at(0.0, 10.0, radius)) is none
  jar[0].x += 1
  expect find(jar, handle_at(0.0, 10.0, radius)) == Stretch { first: 0, last: 3 }
}

test "a handle that lies across the stem isn't enclosed" {
  expect find(arc(0, 360), handle_at(29.0, 0.0, 10)) is not none
  expect find(arc(0, 360), handle_at(31.0, 0.0, 10)) is none
  expect find(arc(0, 360), handle_at(0.0, 0.0, 41)) is none

  // Here every joint is clear of the handle, but the line between two of them isn't.
  square = path([(0, 0), (100, 0), (100, 100), (0, 100), (0, 0)])
  expect find(square, handle_at(50.0, 10.0, 10)) is not none
  expect find(square, handle_at(50.0, 9.99, 10)) is none
}

test "a stem that's wound twice still holds" {
  expect find(arc(0, 720), handle_at(0.0, 0.0, 8)) is not none
}

test "a joint that's level with the handle is counted once" {
  diamond = path([(0, -50), (50, 0), (0, 50), (-50, 0), (0, -50)])
  expect find(diamond, handle_at(0.0, 0.0, 5)) == Stretch { first: 0, last: 4 }
  expect find(diamond, handle_at(-80.0, 0.0, 5)) is none
  expect find(diamond, handle_at(-80.0, 50.0, 5)) is none
}

test "no stem, a straight one and a wide U hold nothing" {
  handle = handle_at(0.0, 0.0, 10)
  expect find([], handle) is none and find(path([(0, 0)]), handle) is none
  expect find(path([(0, 30), (0, 0), (0, -30)]), handle) is none
  expect find(path([(-15, -90), (-15, 15), (15, 15), (15, -90)]), handle) is none
}

// This model knows nothing of rays or mouths. It slides the handle about on a grid of 2 mm, without
// letting it onto the stem, and sees whether it can get away.
fn can_slide_out(joints: [Spot], start: (Int, Int), radius: F64) -> Bool {
  var blocked = Set<(Int, Int)>()
  var left = start.0, right = start.0, top = start.1, bottom = start.1
  reach = (radius / 2.0).ceil().to_int_clamped() + 1
  for joint in joints {
    place = joint.vector() / 2.0
    (column, row) = (place.x.round().to_int_clamped(), place.y.round().to_int_clamped())
    (left, right) = (min(left, column - reach), max(right, column + reach))
    (top, bottom) = (min(top, row - reach), max(bottom, row + reach))
    for x in column - reach..=column + reach {
      for y in row - reach..=row + reach {
        if (Vector { x: F64(x), y: F64(y) } - place).length() * 2.0 < radius { blocked.add((x, y)) }
      }
    }
  }

  var waiting: List<(Int, Int)> = [start]
  while waiting.pop() is some((x, y)) {
    if not (left <= x <= right and top <= y <= bottom) { return true }
    for next in [(x + 1, y), (x - 1, y), (x, y + 1), (x, y - 1)] {
      if blocked.has(next) { continue }
      blocked.add(next)
      waiting.push(next)
    }
  }

  false
}

test "a handle is held just when it can't be slid out" {
  set_time_limit(120s)

  var rng = random.new(7), held = 0, loose = 0
  for _ in 0..150 {
    // A wobbly spiral, of between half a turn and a turn and a half.
    (start, drift, wobble) = (rng.float() * 360.0, rng.float() - 0.5, rng.float() * 15.0)
    joints = List.filled_by(rng.between(45, 135), i => {
      distance = 60.0 + drift * F64(i) * 0.6 + wobble * (F64(i) / 6.0).sin()
      (plane.toward(start + F64(i) * 4.0) * distance).spot()
    })

    (x, y) = (rng.between(-25, 25), rng.between(-25, 25))
    handle = handle_at(F64(x) * 2.0, F64(y) * 2.0, 14)

    // The grid is coarse, so the model gets 2 mm of play each way.
    if find(joints, handle) is not none {
      expect not can_slide_out(joints, (x, y), 16.0)
      held += 1
    } else if joints.all(joint => (joint.vector() - handle.center.vector()).length() > 14.0) {
      expect can_slide_out(joints, (x, y), 12.0)
      loose += 1
    }
  }

  expect held > 20 and loose > 20
}

// A point for every 2 mm of a grown stem, measured from the handle's center.
fn traced(grown: Stem, handle: Handle) -> List<Spot> {
  grown.segments.flat_map(piece => [0.0, 1.0, 2.0, 3.0].map(thirds => {
    (piece.start.vector().blend(piece.end.vector(), thirds / 3.0) - handle.center.vector()).spot()
  }))
}

// Returns false if the model can't judge, since the handle is lying on the stem.
fn check_by_sliding(grown: Stem, handle: Handle, is_held: Bool) -> Bool {
  (points, radius) = (traced(grown, handle), F64(handle.radius) / 100.0)
  if points.any(point => point.vector().length() < radius + 0.1) { return false }
  expect can_slide_out(points, (0, 0), radius + if is_held { 2.0 } else { -2.0 }) != is_held
  true
}

test "a grown stem holds each kind of handle just when it can't be slid out" {
  set_time_limit(120s)

  kind = each(Kind.all)
  var rng = random.new(Int(kind)), held = 0, loose = 0
  for _ in 0..12 {
    // The lamp walks round one way or the other, which grows hooks, loops and tangles.
    parent = Seed {
      light: rng.between(4, 9),
      pull: rng.between(1, 9),
      straightening: rng.between(1, 6),
    }

    pace = rng.between(40, 100) * (rng.below(2) * 2 - 1)
    var grown = Stem(Vector { y: 150.0 }.spot(), 0)
    for day in 0..rng.between(4, 10) {
      settings = Settings {
        lamp: (day * pace).floor_mod(360),
        brightness: 100,
        spin: rng.below(61),
      }

      for _ in 0..10 {
        grown.bend(Conditions { settings }, parent)
        grown.lengthen()
      }
    }

    joints = grown.joints()
    for _ in 0..10 {
      place =
        joints[rng.below(joints.size)].vector().blend(joints[rng.below(joints.size)].vector(), 0.5)
      handle = handle_at(place.x, place.y, kind.handle_radius)
      is_held = find(joints, handle) is not none
      if not check_by_sliding(grown, handle, is_held) { continue }
      if is_held { held += 1 } else { loose += 1 }
    }
  }

  expect held >= 5 and loose >= 5
}

test "each of the ground crew's tools is trapped when it's retrieved, and wasn't just before" {
  set_time_limit(120s)

  var held = 0, were_on_stem = List<Job>()
  for job in Job.all {
    var history: List<Attempt> = [Attempt(job.mission(0), demonstration.seed_for(job))]
    for settings in demonstration.days(job) {
      day = attempt.day_ahead(history[history.size - 1], settings)
      history.extend(day[1..])
    }

    for i, outcome in history[history.size - 1].catches {
      caught = outcome else continue
      (was, now) = (history[caught.step - 1], history[caught.step])
      if check_by_sliding(now.stem, now.handles()[i], true) { held += 1 }
      if not check_by_sliding(was.stem, was.handles()[i], false) { were_on_stem.push(job) }
    }
  }

  // The runaway spanner drifts in over the stem. Each of the others could slide out a step earlier.
  expect held == 13 and were_on_stem == [:runaway]
}

// Tries every pair of joints, and skips nothing.
fn find_slowly(joints: [Spot], handle: Handle) -> Stretch? {
  for first in reverse 0..joints.size {
    var is_odd = false
    for last in first + 1..joints.size {
      if not is_clear(joints[last - 1], joints[last], handle) { break }
      is_odd = is_odd != crosses_ray(joints[last - 1], joints[last], handle.center)
      is_inside = is_odd != crosses_ray(joints[last], joints[first], handle.center)
      if is_inside and is_too_narrow(joints[last], joints[first], handle) {
        return Stretch { first, last }
      }
    }
  }

  none
}

test "the search's shortcuts don't change which stretch it finds" {
  set_time_limit(120s)

  var rng = random.new(1), held = 0
  for _ in 0..2000 {
    // A path that curls one way in uneven strides, round and across a handle at the hub.
    var place = Vector { x: -F64(rng.between(5, 50)) }, heading = 0.0
    joints = List.filled_by(rng.below(80), _ => {
      heading += F64(rng.between(-10, 35))
      place += plane.toward(heading) * F64(rng.between(0, 10))
      place.spot()
    })

    handle = handle_at(0.0, 0.0, rng.between(1, 19))
    expect find(joints, handle) == find_slowly(joints, handle)
    if find(joints, handle) is not none { held += 1 }
  }

  expect held >= 100
}
