// A stem is a chain of segments. Those nearest the root have hardened, and the rest are young.
import ./plane { Spot }
import ./seed { Seed }
import ./segment { Curl, Segment }
import ./tray { Conditions }

// When more segments than this are young, the oldest of them hardens.
pub const most_young = 14

pub type Stem { pub readonly segments: List<Segment>, pub readonly hardened: Int }
  // The root is always hard, and only a short length at the tip is young.
  claim 1 <= @hardened <= @segments.size <= @hardened + most_young
  // The stem is in one piece, so each segment really is where it says that it is.
  claim every i in 1..@segments.size { is_joined(@segments[i - 1], @segments[i]) }
  // Each segment lies along its heading, so a change of curl really moves the stem.
  claim every part in @segments { part.follows_heading() }
  // Hardened segments never bend again, and their number never falls unless the player prunes.
  claim every method except [prune] { keeps_hardened(old self, self) }

spec fn is_joined(before: Segment, after: Segment) -> Bool {
  after.start == before.end and after.heading == before.heading + after.curl
}

pub spec fn keeps_hardened(was: Stem, now: Stem) -> Bool {
  now.hardened >= was.hardened and every i in 0..was.hardened { now.segments[i] == was.segments[i] }
}

// A straight sprout, with all the young segments that it can have. Its bearing is in degrees.
pub fn Stem.new(root: Spot, bearing: Int) -> Stem {
  claim result.hardened == 1 and result.segments.size == 1 + most_young

  var stem = Stem { segments: [Segment(root, bearing * segment.degree, 0)], hardened: 1 }
  for _ in 0..most_young { stem.lengthen() }

  stem
}

pub fn Stem.tip(self) -> Segment { @segments[@segments.size - 1] }
pub fn Stem.young(self) -> [Segment] { @segments[@hardened..] }

// The root, and then the end of each segment.
pub fn Stem.joints(self) -> List<Spot> {
  claim result.size == @segments.size + 1
  claim every i, part in @segments { result[i] == part.start and result[i + 1] == part.end }

  [@segments[0].start] + @segments.map(part => part.end)
}

// Each young segment responds to what it feels where it is now. Then they're laid end to end again,
// since a bend near the base swings everything beyond it.
pub fn Stem.bend(edit self, conditions: Conditions, seed: Seed) {
  claim @hardened == old @hardened and @segments.size == old @segments.size
  claim every i in @hardened..@segments.size {
    @segments[i].curl == (old @segments)[i].response(conditions, seed)
  }

  for i in @hardened..@segments.size {
    @segments[i] = @segments[i - 1].next(@segments[i].response(conditions, seed))
  }
}

// Adds a straight segment at the tip.
pub fn Stem.lengthen(edit self) {
  claim @segments.size == old @segments.size + 1 and @tip().curl == 0
  claim every i, part in old @segments { @segments[i] == part }
  claim @hardened == max(old @hardened, @segments.size - most_young)

  @segments.push(@tip().next(0))
  @hardened = max(@hardened, @segments.size - most_young)
}

pub fn Stem.can_prune(self, keep: Int) -> Bool { 1 <= keep < @segments.size }

// Cuts the stem back to its first `keep` segments, which stay exactly as they were.
pub fn Stem.prune(edit self, keep: Int) {
  require @can_prune(keep)
  claim @segments == (old @segments)[..keep]
  claim @hardened == min(old @hardened, keep)

  @segments.truncate(keep)
  @hardened = min(@hardened, keep)
}
