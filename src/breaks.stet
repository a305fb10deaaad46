// Chooses the place to name for a break, which is where its two sides come closest.
import ./geometry { Approach, Point, Run, Segment, Spot }

// `is_joined` says of each run whether it's joined to the sender, `junctions` are the spots where
// runs meet, and `missed` has the receivers that are cut off.
pub fn locate_break(
  runs: [Run],
  is_joined: [Bool],
  junctions: Set<Spot>,
  sender: Point,
  missed: [Point],
) -> Point {
  // A sender that touches no copper is all of its side, and so is the place that's named.
  var joined = Side { segments: [Segment { from: sender, to: sender }], tips: [] }
  var cut_off = Side { segments: missed.map(at => Segment { from: at, to: at }), tips: copy missed }
  for index, run in runs {
    edit side = if is_joined[index] { joined } else { cut_off }
    side.segments.push(Segment { from: run.from, to: run.to })
    for end in [run.from, run.to] {
      if is_tip(end, junctions, sender) { side.tips.push(end) }
    }
  }

  // For a gap, the report says where the sender's copper stops. Otherwise it names the loose
  // copper.
  Break { joined, cut_off }.place_on(if missed.is_empty() { :cut_off } else { :joined })
}

// An end that only meets a receiver is still a tip.
fn is_tip(end: Point, junctions: Set<Spot>, sender: Point) -> Bool {
  end != sender and not junctions.has(Spot.at(end))
}

// A pad is a segment with no length.
pub data Side { segments: List<Segment>, tips: List<Point> }

// The copper that's joined to the sender, and all the copper and receivers that aren't.
data Break { joined: Side, cut_off: Side }

// A tie goes to a tip on the sender's side.
table WhichSide | tie_rank: Int {
  joined        | 0
  cut_off       | 1
}

// A tip and the nearest point of the other side. Of two Pairs, the lesser is preferred.
data Pair { width: Size, tie_rank: Int, named: Point }
Pair is Ordered

// Returns the closest pair's point on `named_side`.
fn Break.place_on(self, named_side: WhichSide) -> Point {
  var closest: Pair? = none
  for tip_side in WhichSide.all {
    (own, other) = if tip_side == :joined { (@joined, @cut_off) } else { (@cut_off, @joined) }
    batches = other.segments.chunks(other.segments.size.isqrt() + 1).map(batch_of)
    for tip in own.tips {
      near = batches.filter(batch => closest is not some(best) or batch.may_match(best, tip))
      for point in nearest_points(near, tip) {
        // A pair has one point on each side, so if the tip isn't on the named one, `point` is.
        named = if tip_side == named_side { tip } else { point }
        pair = Pair { width: tip.distance_to(point), tie_rank: tip_side.tie_rank, named }
        closest = min(closest else pair, pair)
      }
    }
  }

  closest?.named else panic("what's cut off has no loop, and so has a tip")
}

// Some segments, and two corners of the box around them. Runs come from left to right, so most
// boxes are narrow, and a tip needn't be measured against every segment.
data Batch { segments: [Segment], low: Point, high: Point }

fn batch_of(segments: [Segment]) -> Batch {
  var low = segments[0].from, high = low
  for segment in segments {
    for end in [segment.from, segment.to] {
      low = Point { x: min(low.x, end.x), y: min(low.y, end.y), depth: min(low.depth, end.depth) }
      high = Point {
        x: max(high.x, end.x),
        y: max(high.y, end.y),
        depth: max(high.depth, end.depth),
      }
    }
  }

  Batch { segments, low, high }
}

// Rounding moves a point by under 2 nm. So if the box is any further than this, neither its points
// nor any that are further still can make a pair as close as `best`.
fn Batch.may_match(self, best: Pair, tip: Point) -> Bool {
  inside = Point {
    x: tip.x.clamp(@low.x, @high.x),
    y: tip.y.clamp(@low.y, @high.y),
    depth: tip.depth.clamp(@low.depth, @high.depth),
  }

  tip.distance_to(inside) <= best.width + 2
}

// There are several points only if they're exactly as near before they're rounded.
fn nearest_points(batches: [Batch], tip: Point) -> List<Point> {
  var nearest = List<Approach>()
  for batch in batches {
    for segment in batch.segments {
      approach = segment.approach_to(tip)
      if nearest.first() is some(so_far) {
        if so_far.is_nearer(approach) { continue }
        if approach.is_nearer(so_far) { nearest.clear() }
      }

      nearest.push(approach)
    }
  }

  nearest.map(approach => approach.point)
}
