// Chooses the place to name for a break, which is where its two sides come closest.
import ./geometry { Approach, Point, Segment }

// A pad is a segment with no length.
pub data Side { segments: List<Segment>, tips: List<Point> }

// The copper that's joined to the sender, and all the copper and receivers that aren't.
pub data Break { joined: Side, cut_off: Side }

// A tip and the nearest point of the other side. Of two Pairs, the lesser is preferred.
data Pair { width: Size, is_tip_cut_off: Bool, named: Point }
Pair is Ordered

pub type Naming = joined_side | cut_off_side

// Returns one of the two points of the closest pair.
pub fn Break.place(self, naming: Naming) -> Point {
  var closest: Pair? = none
  for is_tip_cut_off in [false, true] {
    (own, other) = if is_tip_cut_off { (@cut_off, @joined) } else { (@joined, @cut_off) }
    names_the_tip = is_tip_cut_off == (naming == :cut_off_side)
    batches = other.segments.chunks(other.segments.size.isqrt() + 1).map(batch_of)
    for tip in own.tips {
      near = batches.filter(batch => closest is not some(best) or batch.may_match(best, tip))
      for point in nearest_points(near, tip) {
        named = if names_the_tip { tip } else { point }
        pair = Pair { width: tip.distance_to(point), is_tip_cut_off, named }
        closest = min(closest else pair, pair)
      }
    }
  }

  closest?.named else panic("what's cut off has no loop, and so has a tip")
}

// Some segments, and two corners of the box around them. Runs come from left to right, so most
// boxes are narrow, and a tip needn't be measured against every segment.
data Batch { segments: [Segment], low: Point, high: Point }

fn batch_of(segments: [Segment]) -> Batch {
  var low = segments[0].from, high = low
  for segment in segments {
    for end in [segment.from, segment.to] {
      low = Point { x: min(low.x, end.x), y: min(low.y, end.y), depth: min(low.depth, end.depth) }
      high = Point {
        x: max(high.x, end.x),
        y: max(high.y, end.y),
        depth: max(high.depth, end.depth),
      }
    }
  }

  Batch { segments, low, high }
}

// Rounding moves a point by under 2 nm. So if the box is any further than this, neither its points
// nor any that are further still can make a pair as close as `best`.
fn Batch.may_match(self, best: Pair, tip: Point) -> Bool {
  inside = Point {
    x: tip.x.clamp(@low.x, @high.x),
    y: tip.y.clamp(@low.y, @high.y),
    depth: tip.depth.clamp(@low.depth, @high.depth),
  }

  tip.distance_to(inside) <= best.width + 2
}

// There are several points only if they're exactly as near before they're rounded.
fn nearest_points(batches: [Batch], tip: Point) -> List<Point> {
  var nearest = List<Approach>()
  for batch in batches {
    for segment in batch.segments {
      approach = segment.approach_to(tip)
      if nearest.first() is some(so_far) {
        if so_far.is_nearer(approach) { continue }
        if approach.is_nearer(so_far) { nearest.clear() }
      }

      nearest.push(approach)
    }
  }

  nearest.map(approach => approach.point)
}
