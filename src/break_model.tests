// The rule for the place of a break, worked out slowly and in numbers of any size. It uses none of
// the geometry module's sums.
import big { Integer }
import ./breaks { Side }
import ./geometry { Point, Segment }

// The place at (x / over, y / over).
data Exact { x: i128, y: i128, depth: Int, over: i128 }

fn exact(point: Point) -> Exact {
  Exact { x: point.x, y: point.y, depth: point.depth, over: 1 }
}

fn Exact.rounded_down(self) -> Point {
  Point { x: Int(@x.floor_div(@over)), y: Int(@y.floor_div(@over)), depth: @depth }
}

fn squared(n: i128) -> Integer { Integer.from_i128(n).pow(2) }

// The square of the distance, times the square of `over`.
fn Exact.square_from(self, tip: Point) -> Integer {
  squared(@x - tip.x * @over)
    .add(squared(@y - tip.y * @over))
    .add(squared((@depth - tip.depth) * @over))
}

fn Exact.is_nearer(self, other: Exact, tip: Point) -> Bool {
  @square_from(tip).mul(squared(other.over)).compare(other.square_from(tip).mul(squared(@over))) < 0
}

fn is_between(value: i128, a: i128, b: i128) -> Bool { min(a, b) <= value <= max(a, b) }

// Where the segment passes the tip at a right angle, if it does.
fn foot(segment: Segment, tip: Point) -> Exact? {
  Segment { from, to } = segment
  if from.x == to.x and from.y == to.y {
    if not is_between(tip.depth, from.depth, to.depth) { return none }
    return exact(Point { ..from, depth: tip.depth })
  }

  // (a, b) points straight away from the trace.
  (a, b) = (i128(to.y - from.y), i128(from.x - to.x))
  (off, over) = (a * (tip.x - from.x) + b * (tip.y - from.y), a * a + b * b)
  (x, y) = (tip.x * over - a * off, tip.y * over - b * off)
  if is_between(x, from.x * over, to.x * over) and is_between(y, from.y * over, to.y * over) {
    Exact { x, y, depth: from.depth, over }
  } else {
    none
  }
}

// There are several if they're exactly as near.
fn nearest_points(side: Side, tip: Point) -> List<Point> {
  places = side.segments.flat_map(segment => [exact(segment.from), exact(segment.to)])
    + side.segments.filter_map(segment => foot(segment, tip))

  places
    .filter(place => not places.any(other => other.is_nearer(place, tip)))
    .map(place => place.rounded_down())
}

pub fn place_of_break(joined: Side, cut_off: Side, is_gap: Bool) -> Point {
  // Each has its width, 0 if its tip is on the sender's side, and the place that it would name.
  var pairs = List<(Int, Int, Int, Int, Int)>()
  for tip in joined.tips {
    for point in nearest_points(cut_off, tip) {
      named = if is_gap { tip } else { point }
      pairs.push((tip.distance_to(point), 0, named.x, named.y, named.depth))
    }
  }

  for tip in cut_off.tips {
    for point in nearest_points(joined, tip) {
      named = if is_gap { point } else { tip }
      pairs.push((tip.distance_to(point), 1, named.x, named.y, named.depth))
    }
  }

  (_, _, x, y, depth) = pairs.sorted()[0]
  Point { x, y, depth }
}
