import random
import ./plane { Vector }

fn handle_at(x: F64, y: F64, radius: Int) -> Handle {
  Handle { center: Vector { x, y }.spot(), radius: radius * plane.grains_per_mm }
}

// Part of a circle of 40 mm round the hub, with a joint every 5°.
fn arc(from: Int, degrees: Int) -> List<Spot> {
  List.filled_by(degrees / 5 + 1, i => (plane.toward(F64(from + i * 5)) * 40.0).spot())
}

fn path(corners: [(Int, Int)]) -> List<Spot> {
  corners.map(((x, y)) => Spot { x: x * 100, y: y * 100 })
}

test "a loop holds what's inside it, whichever way it runs" {
  start = each(0, 45, 90, 180, 270)
  for ring in [arc(start, 380), arc(start, 380).reversed()] {
    expect find(ring, handle_at(0.0, 0.0, 8)) is not none
    expect find(ring, handle_at(-25.0, 10.0, 8)) is not none
    expect find(ring, handle_at(-60.0, 0.0, 8)) is none
    expect find(ring, handle_at(60.0, 0.0, 8)) is none
  }
}

test "a hook holds a handle only if that's wider than its mouth" {
  // A gap of 60° in a circle of 40 mm is 40 mm across.
  hook = arc(each(0, 30, 120, 210, 300), 300)
  expect find(hook, handle_at(0.0, 0.0, 21)) is not none
  expect find(hook, handle_at(0.0, 0.0, 19)) is none
}

test "a handle that lies across the stem isn't enclosed" {
  expect find(arc(0, 360), handle_at(29.0, 0.0, 10)) is not none
  expect find(arc(0, 360), handle_at(31.0, 0.0, 10)) is none
  expect find(arc(0, 360), handle_at(0.0, 0.0, 41)) is none

  // Here every joint is clear of the handle, but the line between two of them isn't.
  square = path([(0, 0), (100, 0), (100, 100), (0, 100), (0, 0)])
  expect find(square, handle_at(50.0, 10.0, 10)) is not none
  expect find(square, handle_at(50.0, 9.99, 10)) is none
}

test "a stem that's wound twice still holds" {
  expect find(arc(0, 720), handle_at(0.0, 0.0, 8)) is not none
}

test "a joint that's level with the handle is counted once" {
  diamond = path([(0, -50), (50, 0), (0, 50), (-50, 0), (0, -50)])
  expect find(diamond, handle_at(0.0, 0.0, 5)) == Stretch { first: 0, last: 4 }
  expect find(diamond, handle_at(-80.0, 0.0, 5)) is none
  expect find(diamond, handle_at(-80.0, 50.0, 5)) is none
}

test "no stem, a straight one and a wide U hold nothing" {
  handle = handle_at(0.0, 0.0, 10)
  expect find([], handle) is none and find(path([(0, 0)]), handle) is none
  expect find(path([(0, 30), (0, 0), (0, -30)]), handle) is none
  expect find(path([(-15, -90), (-15, 15), (15, 15), (15, -90)]), handle) is none
}

// This model knows nothing of rays or mouths. It slides the handle about on a grid of 2 mm, without
// letting it onto the stem, and sees whether it can get away.
fn can_slide_out(joints: [Spot], start: (Int, Int), radius: F64) -> Bool {
  var blocked = Set<(Int, Int)>()
  for joint in joints {
    place = joint.vector() / 2.0
    (column, row) = (place.x.round().to_int_clamped(), place.y.round().to_int_clamped())
    for x in column - 9..=column + 9 {
      for y in row - 9..=row + 9 {
        if (Vector { x: F64(x), y: F64(y) } - place).length() * 2.0 < radius { blocked.add((x, y)) }
      }
    }
  }

  var waiting: List<(Int, Int)> = [start]
  while waiting.pop() is some((x, y)) {
    if max(x.abs(), y.abs()) > 70 { return true }
    for next in [(x + 1, y), (x - 1, y), (x, y + 1), (x, y - 1)] {
      if blocked.has(next) { continue }
      blocked.add(next)
      waiting.push(next)
    }
  }

  false
}

test "a handle is held just when it can't be slid out" {
  set_time_limit(120s)

  var rng = random.new(7), held = 0, loose = 0
  for _ in 0..150 {
    // A wobbly spiral, of between half a turn and a turn and a half.
    (start, drift, wobble) = (rng.float() * 360.0, rng.float() - 0.5, rng.float() * 15.0)
    joints = List.filled_by(rng.between(45, 135), i => {
      distance = 60.0 + drift * F64(i) * 0.6 + wobble * (F64(i) / 6.0).sin()
      (plane.toward(start + F64(i) * 4.0) * distance).spot()
    })

    (x, y) = (rng.between(-25, 25), rng.between(-25, 25))
    handle = handle_at(F64(x) * 2.0, F64(y) * 2.0, 14)

    // The grid is coarse, so the model gets 2 mm of play each way.
    if find(joints, handle) is not none {
      expect not can_slide_out(joints, (x, y), 16.0)
      held += 1
    } else if joints.all(joint => (joint.vector() - handle.center.vector()).length() > 14.0) {
      expect can_slide_out(joints, (x, y), 12.0)
      loose += 1
    }
  }

  expect held > 20 and loose > 20
}
