// Chooses the place to name for a break, which is where its two sides come closest.
import ./geometry { Approach, Point, Segment }

// A pad is a segment with no length.
pub data Side { segments: List<Segment>, tips: List<Point> }

// The copper that's joined to the sender, and all the copper and receivers that aren't.
pub data Break { joined: Side, cut_off: Side }

// A tip and the nearest point of the other side. Of two Pairs, the lesser is preferred.
data Pair { width: Size, is_tip_cut_off: Bool, named: Point }
Pair is Ordered

pub type Naming = joined_side | cut_off_side

// Returns one of the two points of the closest pair.
pub fn Break.place(self, naming: Naming) -> Point {
  var pairs = List<Pair>()
  for is_tip_cut_off in [false, true] {
    (own, other) = if is_tip_cut_off { (@cut_off, @joined) } else { (@joined, @cut_off) }
    names_the_tip = is_tip_cut_off == (naming == :cut_off_side)
    for tip in own.tips {
      for point in other.nearest_to(tip) {
        named = if names_the_tip { tip } else { point }
        pairs.push(Pair { width: tip.distance_to(point), is_tip_cut_off, named })
      }
    }
  }

  closest = pairs.min() else panic("what's cut off has no loop, and so has a tip")
  closest.named
}

// There are several points only if they're exactly as near before they're rounded.
fn Side.nearest_to(self, tip: Point) -> List<Point> {
  var nearest = List<Approach>()
  for segment in @segments {
    approach = segment.approach_to(tip)
    if nearest.first() is some(so_far) {
      if so_far.is_nearer(approach) { continue }
      if approach.is_nearer(so_far) { nearest.clear() }
    }

    nearest.push(approach)
  }

  nearest.map(approach => approach.point)
}
