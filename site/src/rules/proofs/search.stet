// Why the search for a stretch can skip what it does.
part of snare

// The crossings between two joints are those up to the later one, less those up to the earlier.
proof fn crossings_between(joints: [Spot], first: Int, last: Int, center: Spot) {
  require 0 <= first <= last < joints.size
  claim has_odd_crossings(joints, first, last, center)
    == (has_odd_crossings(joints, 0, first, center) != has_odd_crossings(joints, 0, last, center))

  if first < last { crossings_between(joints, first, last - 1, center) }
}

proof fn travels_at_most(joints: [Spot], stride: Int, from: Int, to: Int) {
  require 0 <= from <= to < joints.size
  require every i in 1..joints.size { spread(joints[i - 1], joints[i]) <= stride }
  claim spread(joints[from], joints[to]) <= (to - from) * stride

  if from < to { travels_at_most(joints, stride, from, to - 1) }
}

// A stem that's `excess` too far from a joint takes so many strides to come back within reach of
// it.
proof fn stays_wide(
  joints: [Spot],
  stride: Int,
  start: Spot,
  from: Int,
  to: Int,
  excess: Int,
  handle: Handle,
) {
  require stride >= 1, excess >= 0, 0 <= from <= to < joints.size, to - from <= excess / stride
  require every i in 1..joints.size { spread(joints[i - 1], joints[i]) <= stride }
  require excess == spread(joints[from], start) - 2 * handle.radius.abs()
  claim not is_too_narrow(joints[to], start, handle)

  travels_at_most(joints, stride, from, to)
  is_wide(joints[to], start, handle)
}

proof fn is_wide(a: Spot, b: Spot, handle: Handle) {
  require spread(a, b) >= 2 * handle.radius.abs()
  claim not is_too_narrow(a, b, handle)
}

// A stretch that encloses a handle gets to each side of it, and doesn't cut into it.
proof fn ends_between(
  joints: [Spot],
  first: Int,
  last: Int,
  across: Int,
  down: Int,
  blocked: Int,
  handle: Handle,
) {
  require encloses(joints, first, last, handle)
  require is_outlook(joints, first, across, down, blocked, handle)
  claim max(across, down) <= last < blocked

  surrounds(joints, first, last, handle)
}

// What `find` knows of the stem beyond `first`.
spec fn is_outlook(
  joints: [Spot],
  first: Int,
  across: Int,
  down: Int,
  blocked: Int,
  handle: Handle,
) -> Bool {
  center = handle.center
  0 <= first < across <= joints.size
    and first < down <= joints.size
    and first < blocked <= joints.size
    and (every i in first..across { (joints[i].x > center.x) == (joints[first].x > center.x) })
    and (every i in first..down { (joints[i].y > center.y) == (joints[first].y > center.y) })
    and (every i in first..blocked - 1 { is_clear(joints[i], joints[i + 1], handle) })
    and (blocked == joints.size or not is_clear(joints[blocked - 1], joints[blocked], handle))
}
