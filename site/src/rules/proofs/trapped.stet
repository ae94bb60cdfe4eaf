// Whatever the rule says, a tool mustn't be won by a stem that its handle could slip away from.
part of snare

// Slide an enclosed handle along any path, a grain at a time. Unless it runs into the stretch on
// the way, it's still enclosed at the end, and so it still has stem on every side.
pub proof fn cannot_slide_out(joints: [Spot], first: Int, last: Int, radius: Grains, path: [Spot]) {
  require path.size > 0, encloses(joints, first, last, Handle { center: path[0], radius })
  require every i in 1..path.size { are_neighbors(path[i - 1], path[i]) }
  require every center in path { is_free(joints, first, last, Handle { center, radius }) }
  claim encloses(joints, first, last, Handle { center: path[path.size - 1], radius })

  if path.size > 1 {
    cannot_slide_out(joints, first, last, radius, path[..path.size - 1])
    nudge(joints, first, last, radius, path[path.size - 2], path[path.size - 1])
  }
}

spec fn are_neighbors(a: Spot, b: Spot) -> Bool { (a.x - b.x).abs() + (a.y - b.y).abs() == 1 }

spec fn is_free(joints: [Spot], first: Int, last: Int, handle: Handle) -> Bool {
  0 <= first <= last < joints.size
    and every i in first..last { is_clear(joints[i], joints[i + 1], handle) }
}

// As the center moves by a grain, a line's crossing changes only for each end that the ray sweeps
// over. Round a ring every end is counted twice, so those changes cancel.
proof fn nudge(joints: [Spot], first: Int, last: Int, radius: Grains, from: Spot, to: Spot) {
  require are_neighbors(from, to), encloses(joints, first, last, Handle { center: from, radius })
  require is_free(joints, first, last, Handle { center: to, radius })
  claim encloses(joints, first, last, Handle { center: to, radius })

  // The handle can't get between the mouth's ends, after the move or before it.
  mouth_is_wall(joints, first, last, Handle { center: to, radius })
  mouth_is_wall(joints, first, last, Handle { center: from, radius })
  nudge_line(joints[last], joints[first], radius, from, to)
  nudge_stretch(joints, first, last, radius, from, to)
}

spec fn is_swept(joint: Spot, from: Spot, to: Spot) -> Bool {
  joint.x > from.x and (joint.y > from.y) != (joint.y > to.y)
}

proof fn nudge_stretch(
  joints: [Spot],
  first: Int,
  last: Int,
  radius: Grains,
  from: Spot,
  to: Spot,
) {
  require radius != 0, are_neighbors(from, to)
  require is_free(joints, first, last, Handle { center: from, radius })
  require is_free(joints, first, last, Handle { center: to, radius })
  claim (has_odd_crossings(joints, first, last, from) != has_odd_crossings(joints, first, last, to))
    == (is_swept(joints[first], from, to) != is_swept(joints[last], from, to))

  if first < last {
    nudge_stretch(joints, first, last - 1, radius, from, to)
    nudge_line(joints[last - 1], joints[last], radius, from, to)
  }
}

spec fn changes_only_at_ends(a: Spot, b: Spot, from: Spot, to: Spot) -> Bool {
  (crosses_ray(a, b, from) != crosses_ray(a, b, to))
    == (is_swept(a, from, to) != is_swept(b, from, to))
}

proof fn nudge_line(a: Spot, b: Spot, radius: Grains, from: Spot, to: Spot) {
  require are_neighbors(from, to)
  require is_wall(a, b, Handle { center: from, radius }),
    is_wall(a, b, Handle { center: to, radius })
  claim changes_only_at_ends(a, b, from, to)

  if from.y == to.y {
    nudge_sideways(a, b, radius, from, to)
  } else if from.y < to.y {
    // A move up is a move down, seen from its other end.
    nudge_down(a, b, radius, from, to)
  } else {
    nudge_down(a, b, radius, to, from)
  }
}

proof fn nudge_sideways(a: Spot, b: Spot, radius: Grains, from: Spot, to: Spot) {
  require (to.x - from.x).abs() == 1, to.y == from.y
  require is_wall(a, b, Handle { center: from, radius }),
    is_wall(a, b, Handle { center: to, radius })
  claim crosses_ray(a, b, from) == crosses_ray(a, b, to)

  if (a.y > from.y) != (b.y > from.y) {
    spec (u, v) = ((b.y - from.y).abs(), (a.y - from.y).abs())
    wall_keeps_off(a, b, Handle { center: from, radius }, u, v)
    wall_keeps_off(a, b, Handle { center: to, radius }, u, v)
  }
}

proof fn nudge_down(a: Spot, b: Spot, radius: Grains, from: Spot, to: Spot) {
  require to.x == from.x, to.y == from.y + 1
  require is_wall(a, b, Handle { center: from, radius }),
    is_wall(a, b, Handle { center: to, radius })
  claim changes_only_at_ends(a, b, from, to)

  if (a.x > from.x) == (b.x > from.x) {
    one_sided_line(a, b, from)
  } else {
    spec (u, v) = ((b.x - from.x).abs(), (a.x - from.x).abs())
    wall_keeps_off(a, b, Handle { center: from, radius }, u, v)
    wall_keeps_off(a, b, Handle { center: to, radius }, u, v)
  }
}

proof fn one_sided_line(a: Spot, b: Spot, center: Spot) {
  require (a.x > center.x) == (b.x > center.x)
  claim crosses_ray(a, b, center) == (a.x > center.x and (a.y > center.y) != (b.y > center.y))
}

// The handle's center can't cross a wall, which is either a piece of stem or a narrow mouth.
spec fn is_wall(a: Spot, b: Spot, handle: Handle) -> Bool {
  opaque

  nearer_end = min(distance_squared(a, handle.center), distance_squared(b, handle.center))
  is_mouth = is_too_narrow(a, b, handle) and nearer_end >= square(handle.radius)
  handle.radius != 0 and (is_clear(a, b, handle) or is_mouth)
}

proof fn mouth_is_wall(joints: [Spot], first: Int, last: Int, handle: Handle) {
  require first < last, is_free(joints, first, last, handle)
  require is_too_narrow(joints[last], joints[first], handle)
  claim handle.radius != 0 and is_wall(joints[last], joints[first], handle)

  ends_are_clear(joints[first], joints[first + 1], handle)
  ends_are_clear(joints[last - 1], joints[last], handle)
}

// The center is over half a grain from any wall, so a move of one grain can't jump it.
proof fn wall_keeps_off(a: Spot, b: Spot, handle: Handle, u: Int, v: Int) {
  require is_wall(a, b, handle), are_weights(u, v)

  spec point = between(a, b, u, v, handle.center)
  claim 2 * (point.x.abs() + point.y.abs()) > u + v

  spec (center, limit) = (handle.center, square(handle.radius))
  if is_clear(a, b, handle) {
    clear_line_stays_out(a, b, handle, u, v)
  } else {
    never_one_short(a.x - b.x, a.y - b.y, limit)
    spec (to_a, to_b) = (distance_squared(a, center), distance_squared(b, center))
    stewart(square(point.x) + square(point.y), to_a, to_b, distance_squared(a, b), limit, u, v)
  }

  over_half(point.x, point.y, u + v)
}

// Stewart's theorem gives the distance to a point of a line from the distances to its ends.
proof fn stewart(distance: Int, to_a: Int, to_b: Int, length: Int, limit: Int, u: Int, v: Int) {
  require are_weights(u, v), distance + u * v * length == (u + v) * (u * to_a + v * to_b)
  require to_a >= limit, to_b >= limit, 0 <= length <= 4 * limit - 2
  claim 4 * distance > square(u + v)

  scaled(0, length, square(u - v))
}

// A sum of two squares is never one short of a multiple of four.
proof fn never_one_short(x: Int, y: Int, n: Int) {
  claim square(x) + square(y) != 4 * n - 1

  spec (p, q) = (x.floor_div(2), y.floor_div(2))
  prove square(x) == if x == 2 * p { 4 * p * p } else { 4 * (p * p + p) + 1 }
  prove square(y) == if y == 2 * q { 4 * q * q } else { 4 * (q * q + q) + 1 }
}

proof fn over_half(x: Int, y: Int, whole: Int) {
  require 4 * (square(x) + square(y)) > square(whole)
  claim 2 * (x.abs() + y.abs()) > whole
}
