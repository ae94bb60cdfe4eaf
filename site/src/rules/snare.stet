// Whether a stem encloses a handle. A stretch of stem does if it goes round the handle without
// touching it, and its two ends come so close that the handle can't slip out between them. That
// covers a loop, whose ends cross, and a hook with a narrow enough mouth.
import ./plane { Grains, Spot }

part proofs/lines
part proofs/search
part proofs/trapped

pub data Handle { center: Spot, radius: Grains }

// The part of a stem from one joint to another.
pub data Stretch { first: Int, last: Int }

// The rule itself. A point is inside a ring if a ray from it crosses the ring an odd number of
// times, and here the ring is the stretch and then a line across its mouth.
pub spec fn encloses(joints: [Spot], first: Int, last: Int, handle: Handle) -> Bool {
  0 <= first < last < joints.size
    and is_too_narrow(joints[last], joints[first], handle)
    and (every i in first..last { is_clear(joints[i], joints[i + 1], handle) })
    and has_odd_crossings(joints, first, last, handle.center)
      != crosses_ray(joints[last], joints[first], handle.center)
}

pub spec fn is_loose(joints: [Spot], handle: Handle) -> Bool {
  every first in 0..joints.size {
    every last in 0..joints.size { not encloses(joints, first, last, handle) }
  }
}

spec fn has_odd_crossings(joints: [Spot], first: Int, last: Int, center: Spot) -> Bool {
  if not (0 <= first < last < joints.size) { return false }
  has_odd_crossings(joints, first, last - 1, center)
    != crosses_ray(joints[last - 1], joints[last], center)
}

// Finds a stretch that encloses the handle, if there is one. It prefers the one that starts nearest
// the tip, which leaves out any stem that only leads up to the loop.
pub fn find(joints: [Spot], handle: Handle) -> Stretch? {
  claim if result is some(found) { encloses(joints, found.first, found.last, handle) }
  claim if result is none { is_loose(joints, handle) }

  center = handle.center
  route = survey(joints, center)

  // A stretch from `first` has to get to the center's other side both ways, as it first does at
  // `across` and at `down`. It can't get to `blocked` without cutting into the handle.
  var across = joints.size, down = joints.size, blocked = joints.size
  for first in reverse 0..joints.size - 1 {
    invariant joints.is_empty() or is_outlook(joints, first, across, down, blocked, handle)
    invariant every later in max(first, 0)..joints.size {
      every last in 0..joints.size { not encloses(joints, later, last, handle) }
    }

    (here, next) = (joints[first], joints[first + 1])
    if (here.x > center.x) != (next.x > center.x) { across = first + 1 }
    if (here.y > center.y) != (next.y > center.y) { down = first + 1 }
    if not is_clear(here, next, handle) { blocked = first + 1 }
    if find_end(joints, route, first, max(across, down), blocked, handle) is some(last) {
      return Stretch { first, last }
    }

    prove every last in 0..joints.size { not encloses(joints, first, last, handle) } by {
      if encloses(joints, first, last, handle) {
        ends_between(joints, first, last, across, down, blocked, handle)
      }
    }
  }

  none
}

// What the search asks many times: whether the stem has crossed the ray an odd number of times by
// each joint, and the furthest that it goes along either axis from one joint to the next.
data Route { is_odd: List<Bool>, stride: Int }

spec fn is_survey(route: Route, joints: [Spot], center: Spot) -> Bool {
  route.is_odd.size == joints.size
    and route.stride >= 1
    and (every i in 0..joints.size { route.is_odd[i] == has_odd_crossings(joints, 0, i, center) })
    and every i in 1..joints.size { spread(joints[i - 1], joints[i]) <= route.stride }
}

fn survey(joints: [Spot], center: Spot) -> Route {
  claim is_survey(result, joints, center)

  var is_odd = List.filled(joints.size, false), stride = 1
  for at in 1..joints.size {
    is_odd[at] = is_odd[at - 1] != crosses_ray(joints[at - 1], joints[at], center)
    stride = max(stride, spread(joints[at - 1], joints[at]))
  }

  Route { is_odd, stride }
}

// How far apart two spots are, along the axis where that's further.
fn spread(a: Spot, b: Spot) -> Int { max((a.x - b.x).abs(), (a.y - b.y).abs()) }

// The first joint in `from..to` that closes a stretch from `first` round the handle. A preview asks
// for sixty searches a tool at each move of the lamp, so this skips joints that can't be near
// enough.
fn find_end(joints: [Spot], route: Route, first: Int, from: Int, to: Int, handle: Handle) -> Int? {
  require 0 <= first < from and to <= joints.size
  proved require is_survey(route, joints, handle.center)
  proved require every i in first..to - 1 { is_clear(joints[i], joints[i + 1], handle) }
  claim if result is some(last) { encloses(joints, first, last, handle) }
  claim if result is none {
    every last in from..to { not encloses(joints, first, last, handle) }
  }

  start = joints[first]
  var last = from
  while last < to {
    invariant from <= last
      and every tried in from..min(last, to) { not encloses(joints, first, tried, handle) }

    excess = spread(joints[last], start) - 2 * handle.radius.abs()
    if excess >= 0 {
      prove every skipped in last..min(last + 1 + excess / route.stride, to) {
        not is_too_narrow(joints[skipped], start, handle)
      } by {
        stays_wide(joints, route.stride, start, last, skipped, excess, handle)
      }

      last += 1 + excess / route.stride
      continue
    }

    proof crossings_between(joints, first, last, handle.center)
    is_odd = route.is_odd[first] != route.is_odd[last]
    is_inside = is_odd != crosses_ray(joints[last], start, handle.center)
    if is_inside and is_too_narrow(joints[last], start, handle) { return last }
    last += 1
  }

  none
}

// Whether the line from `a` to `b` crosses the ray that runs to the right from `center`.
fn crosses_ray(a: Spot, b: Spot, center: Spot) -> Bool {
  if (a.y > center.y) == (b.y > center.y) { return false }
  if b.y > a.y { cross(center, a, b) > 0 } else { cross(center, a, b) < 0 }
}

fn is_too_narrow(a: Spot, b: Spot, handle: Handle) -> Bool {
  dot(a, b, b) < 4 * handle.radius * handle.radius
}

// Whether the line from `a` to `b` stays out of the handle.
fn is_clear(a: Spot, b: Spot, handle: Handle) -> Bool {
  claim never panics

  center = handle.center
  radius_squared = handle.radius * handle.radius
  if dot(a, b, center) <= 0 { return dot(center, a, a) >= radius_squared }
  if dot(b, a, center) <= 0 { return dot(center, b, b) >= radius_squared }

  area = i128(cross(a, b, center))
  area * area >= i128(radius_squared) * dot(a, b, b)
}

// These two multiply the vectors that run from `origin` to `a` and to `b`.
fn dot(origin: Spot, a: Spot, b: Spot) -> Int {
  (a.x - origin.x) * (b.x - origin.x) + (a.y - origin.y) * (b.y - origin.y)
}

fn cross(origin: Spot, a: Spot, b: Spot) -> Int {
  (a.x - origin.x) * (b.y - origin.y) - (a.y - origin.y) * (b.x - origin.x)
}

// Whatever the rule says, a stem that only passes by mustn't win a tool. So a stretch that encloses
// a handle has stem above its center, below it, to its left and to its right.
pub proof fn surrounds(joints: [Spot], first: Int, last: Int, handle: Handle) {
  require encloses(joints, first, last, handle)
  claim any i in first..=last { joints[i].y <= handle.center.y }
  claim any i in first..=last { joints[i].y > handle.center.y }
  claim any i in first..=last { joints[i].x <= handle.center.x }
  claim any i in first..=last { joints[i].x > handle.center.x }

  one_sided_path(joints, first, last, handle.center)
}

// Nor may a tool be won by a stem that runs into its handle.
pub proof fn stays_outside(joints: [Spot], first: Int, last: Int, handle: Handle, at: Int) {
  require encloses(joints, first, last, handle), first <= at <= last
  claim dot(handle.center, joints[at], joints[at]) >= handle.radius * handle.radius

  spec edge = min(at, last - 1)
  ends_are_clear(joints[edge], joints[edge + 1], handle)
}

proof fn ends_are_clear(a: Spot, b: Spot, handle: Handle) {
  require is_clear(a, b, handle)

  spec (center, limit) = (handle.center, handle.radius * handle.radius)
  claim dot(center, a, a) >= limit and dot(center, b, b) >= limit

  // If the center is alongside the line, each end is at least as far from it as the line is.
  spec (to_a, to_b, length) = (dot(center, a, a), dot(center, b, b), dot(a, b, b))
  spec (along, back, across) = (dot(a, b, center), dot(b, a, center), cross(a, b, center))
  if along > 0 and back > 0 {
    hypotenuse(across, along, to_a, length, limit)
    hypotenuse(across, back, to_b, length, limit)
  }
}

// This is Pythagoras, with each side scaled by the line's length.
proof fn hypotenuse(across: Int, along: Int, distance: Int, length: Int, limit: Int) {
  require length > 0, across * across + along * along == distance * length
  require across * across >= limit * length
  claim distance >= limit
}

// A path that's wholly to the left of a point never crosses its ray. One that's wholly to the right
// does each time that it passes the point's level.
proof fn one_sided_path(joints: [Spot], first: Int, last: Int, center: Spot) {
  require 0 <= first <= last < joints.size

  spec is_odd = has_odd_crossings(joints, first, last, center)
  claim if every i in first..=last { joints[i].x <= center.x } { not is_odd }
  claim if every i in first..=last { joints[i].x > center.x } {
    is_odd == ((joints[first].y > center.y) != (joints[last].y > center.y))
  }

  if first < last { one_sided_path(joints, first, last - 1, center) }
}
