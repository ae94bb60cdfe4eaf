// What the three tests that `encloses` shares with the search really mean. The claims here are
// about points and distances, and use none of the search's arithmetic.
part of snare

spec fn square(n: Int) -> Int { n * n }

spec fn distance_squared(a: Spot, b: Spot) -> Int { square(a.x - b.x) + square(a.y - b.y) }

// A point on a line is a weighted mean of its ends. It's at (x / scale, y / scale) from some
// origin, so it needn't be on a whole grain.
spec data Point { x: Int, y: Int, scale: Int }

spec fn are_weights(u: Int, v: Int) -> Bool { u >= 0 and v >= 0 and u + v > 0 }

spec fn between(a: Spot, b: Spot, u: Int, v: Int, origin: Spot) -> Point {
  Point {
    x: u * (a.x - origin.x) + v * (b.x - origin.x),
    y: u * (a.y - origin.y) + v * (b.y - origin.y),
    scale: u + v,
  }
}

spec fn Point.is_within(self, radius: Int) -> Bool {
  square(@x) + square(@y) < square(@scale) * square(radius)
}

// A mouth is too narrow just if it's less than the handle's diameter.
pub proof fn narrow_means_under_a_diameter(a: Spot, b: Spot, handle: Handle) {
  claim is_too_narrow(a, b, handle) == (distance_squared(a, b) < square(2 * handle.radius))
}

// No point of a clear line is inside the handle.
pub proof fn clear_line_stays_out(a: Spot, b: Spot, handle: Handle, u: Int, v: Int) {
  require is_clear(a, b, handle), are_weights(u, v)
  claim not between(a, b, u, v, handle.center).is_within(handle.radius)

  spec (center, point) = (handle.center, between(a, b, u, v, handle.center))
  spec (distance, limit) = (square(point.x) + square(point.y), square(handle.radius))
  spec (along, back, length) = (dot(a, b, center), dot(b, a, center), dot(a, b, b))
  if along <= 0 {
    leads_away(distance, dot(center, a, a), along, length, limit, v, u + v)
  } else if back <= 0 {
    leads_away(distance, dot(center, b, b), back, length, limit, u, u + v)
  } else {
    alongside(point, b.x - a.x, b.y - a.y, length, cross(a, b, center), limit)
  }
}

// A point is at least as far from the center as its line is.
proof fn alongside(point: Point, run: Int, rise: Int, length: Int, across: Int, limit: Int) {
  require length > 0, length == square(run) + square(rise), square(across) >= limit * length
  require point.scale * across == point.x * rise - point.y * run

  spec distance = square(point.x) + square(point.y)
  claim distance >= square(point.scale) * limit

  spec (sideways, forward) = (point.x * rise - point.y * run, point.x * run + point.y * rise)
  hypotenuse(sideways, forward, distance, length, square(point.scale) * limit)
}

// If a line starts by leading away from the center, none of it is nearer than its start.
proof fn leads_away(
  distance: Int,
  start: Int,
  along: Int,
  length: Int,
  limit: Int,
  share: Int,
  whole: Int,
) {
  require along <= 0, length >= 0, start >= limit, share >= 0, whole > 0
  require distance == square(whole) * start - 2 * whole * share * along + square(share) * length
  claim distance >= square(whole) * limit
}

proof fn scaled(low: Int, high: Int, factor: Int) {
  require low <= high, factor >= 0
  claim low * factor <= high * factor
}

// A line is only refused if some point of it is inside the handle.
pub proof fn unclear_line_cuts_in(a: Spot, b: Spot, handle: Handle) {
  require not is_clear(a, b, handle)
  claim any u: Int {
    any v: Int { cuts_in_at(a, b, handle, u, v) }
  }

  spec center = handle.center
  spec (along, back, length) = (dot(a, b, center), dot(b, a, center), dot(a, b, b))
  if along <= 0 {
    prove cuts_in_at(a, b, handle, 1, 0)
  } else if back <= 0 {
    prove cuts_in_at(a, b, handle, 0, 1)
  } else {
    spec (nearest, across) = (between(a, b, back, along, center), cross(a, b, center))
    prove square(nearest.x) + square(nearest.y) == square(across) * length
    scaled(square(across) + 1, square(handle.radius) * length, length)
    prove cuts_in_at(a, b, handle, back, along)
  }
}

spec fn cuts_in_at(a: Spot, b: Spot, handle: Handle, u: Int, v: Int) -> Bool {
  are_weights(u, v) and between(a, b, u, v, handle.center).is_within(handle.radius)
}

// A line crosses the ray just if it passes the center's level, and does so to the center's right.
pub proof fn crossing_is_to_the_right(a: Spot, b: Spot, center: Spot) {
  spec passes_level = min(a.y, b.y) <= center.y < max(a.y, b.y)
  spec point = between(a, b, (b.y - center.y).abs(), (a.y - center.y).abs(), center)
  claim if passes_level { point.y == 0 and point.scale > 0 }
  claim crosses_ray(a, b, center) == (passes_level and point.x > 0)
}
