// One short, straight piece of stem, and how it bends. This is the model that botanists use for
// real shoots: the curvature changes by the sum of two turns toward the cues, less a share of
// itself.
import ./plane { Spot, Vector }
import ./seed { Seed }
import ./tray { Conditions }

pub const length = 6.0

// Angles are counted in thousandths of a degree, so that they add up exactly.
pub const degree = 1000
pub const tightest_curl = 16 * degree

// For each level of a seed's sensitivity, the most that a full cue turns a segment in one step.
const turn_for_light = 0.42 * F64(degree)
const turn_for_pull = 0.42 * F64(degree)

// For each level, the share of its curl that a segment undoes in one step.
const straightening_rate = 0.022

// The turn from the segment before, which is positive to the right.
pub type Curl = Int where -tightest_curl <= it <= tightest_curl

pub data Segment { start: Spot, end: Spot, heading: Int, curl: Curl }

pub fn Segment.new(start: Spot, heading: Int, curl: Curl) -> Segment {
  claim result.start == start and result.heading == heading and result.curl == curl
  claim result.follows_heading()

  step = stride(heading)
  Segment { start, end: Spot { x: start.x + step.x, y: start.y + step.y }, heading, curl }
}

pub spec fn Segment.follows_heading(self) -> Bool {
  opaque

  @end.x - @start.x == stride(@heading).x and @end.y - @start.y == stride(@heading).y
}

fn stride(heading: Int) -> Spot { (direction_of(heading) * length).spot() }

pub fn Segment.next(self, curl: Curl) -> Segment { Segment(@end, @heading + curl, curl) }

pub fn Segment.middle(self) -> Vector { @start.vector().blend(@end.vector(), 0.5) }

// The curl that this segment has one step later. It's given no other part of the stem to go by.
pub fn Segment.response(self, conditions: Conditions, seed: Seed) -> Curl {
  direction = direction_of(@heading)
  to_light = direction.cross(conditions.light_at(@middle())) * turn_for_light * F64(seed.light)
  upward = -direction.cross(conditions.pull_at(@middle())) * turn_for_pull * F64(seed.pull)
  straightening = -F64(@curl) * straightening_rate * F64(seed.straightening)
  curl = F64(@curl) + to_light + upward + straightening
  curl.trunc().to_int_clamped(-tightest_curl, tightest_curl)
}

fn direction_of(heading: Int) -> Vector { plane.toward(F64(heading) / F64(degree)) }
