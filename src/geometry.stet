// Points and straight pieces of copper, in whole nanometers. A layer is known by its depth, so a
// via is just a segment that goes straight down.
part proofs/meeting, proofs/joining

pub type Millimeters = Decimal(6)  // One unit is a nanometer.

// A meter each way holds any motherboard, and keeps the arithmetic on points exact.
pub type Coordinate = Int where -1_000_000_000 <= it <= 1_000_000_000
pub type Depth = Int where 0 <= it <= 1_000_000_000

pub data Point { x: Coordinate, y: Coordinate, depth: Depth }
pub Point is Ordered

pub data Segment { from: Point, to: Point }
pub Segment is Ordered

type Span = Int where -2_000_000_000 <= it <= 2_000_000_000
type DepthSpan = Int where -1_000_000_000 <= it <= 1_000_000_000
data Vector { x: Span, y: Span, depth: DepthSpan }

const origin = Point { x: 0, y: 0, depth: 0 }

fn Point.minus(self, other: Point) -> Vector {
  Vector { x: @x - other.x, y: @y - other.y, depth: @depth - other.depth }
}

fn Vector.cross(self, other: Vector) -> [Int; 3] {
  [
    @y * other.depth - @depth * other.y,
    @depth * other.x - @x * other.depth,
    @x * other.y - @y * other.x,
  ]
}

fn Vector.dot(self, other: Vector) -> Int { @x * other.x + @y * other.y + @depth * other.depth }

spec fn squared(n: Int) -> Int { n * n }

// The distance in nanometers, rounded down.
pub fn Point.distance_to(self, other: Point) -> Size {
  spec square = squared(@x - other.x) + squared(@y - other.y) + squared(@depth - other.depth)
  claim squared(result) <= square < squared(result + 1)

  gap = other.minus(self)
  (gap.x * gap.x + gap.y * gap.y + gap.depth * gap.depth).isqrt()
}

// The same segment, starting from its lesser end.
fn Segment.oriented(self) -> Segment {
  if @from <= @to { self } else { Segment { from: @to, to: @from } }
}

// One order and direction for the segments, however they were listed.
pub fn standard_listing(segments: [Segment]) -> List<Segment> {
  segments.map(segment => segment.oriented()).sorted()
}

// `flipped` is `listed` with any of its segments reversed.
pub spec fn has_same_ends(listed: [Segment], flipped: [Segment]) -> Bool {
  flipped.size == listed.size and every i in 0..listed.size {
    flipped[i] == listed[i] or (flipped[i].from == listed[i].to and flipped[i].to == listed[i].from)
  }
}

pub proof fn one_standard_listing(listed: [Segment], flipped: [Segment], shuffled: [Segment]) {
  require has_same_ends(listed, flipped), is_permutation(flipped, shuffled)

  claim standard_listing(listed) == standard_listing(shuffled)

  prove listed.map(segment => segment.oriented()) == flipped.map(segment => segment.oriented())

  permutation_map(flipped, shuffled, segment => segment.oriented())
}

// A straight stretch of copper that's as long as it can be, however many segments drew it. Along
// one line, comparing points says which comes first.
pub data Run { from: Point, to: Point }
  where from < to, from.depth == to.depth or (from.x == to.x and from.y == to.y)

// Two oriented segments lie on one line exactly when their Lines are equal.
data Line { step: Vector, moment: [Int; 3] }

fn line_through(run: Run) -> Line {
  along = run.vector()
  steps = along.x.gcd(along.y).gcd(along.depth)
  step = Vector { x: along.x / steps, y: along.y / steps, depth: along.depth / steps }
  Line { step, moment: run.from.minus(origin).cross(step) }
}

// Joins the segments that overlap or meet end to end on one line, and leaves out those with no
// length. The runs are in order of their starts.
pub fn runs_of(segments: [Segment]) -> List<Run> {
  // No copper is lost, and none is made up.
  claim every spot: Spot {
    (any run in result { run.holds(spot) }) == is_copper(spot, segments)
  } by {
    runs_are_the_copper(result, segments, spot)
  }

  claim are_apart(result) by { runs_are_apart(result, segments) }
  claim are_runs_of(result, segments)

  joined(standard_listing(segments))
}

pub spec fn is_copper(spot: Spot, segments: [Segment]) -> Bool {
  any segment in segments {
    segment.from != segment.to and spot.is_on(segment.from, segment.to)
  }
}

// The two touch, and lie along one line.
pub spec fn Run.continues(self, other: Run) -> Bool {
  @is_parallel_to(other) and any spot: Spot { @holds(spot) and other.holds(spot) }
}

// The runs go from left to right, and none could be joined to another.
pub spec fn are_apart(runs: [Run]) -> Bool {
  every j in 0..runs.size {
    every i in 0..j {
      runs[i].from.x <= runs[j].from.x and not runs[i].continues(runs[j])
    }
  }
}

fn joined(listing: [Segment]) -> List<Run> {
  proved require every j in 0..listing.size {
    every i in 0..j { listing[i].from <= listing[j].from }
  }

  claim are_runs_of(result, listing) by { unfold are_runs_of(result, listing) }

  var runs = List<Run>(), latest_on_line = Map<Line, Size>()
  for done, segment in listing {
    invariant are_in_order(runs)
    invariant knows_latest(latest_on_line, runs)
    invariant every run in runs { run.is_drawn_by(listing) }
    invariant every i in 0..done { is_covered(listing[i], runs) }
    invariant every run in runs { done > 0 and run.from <= listing[done - 1].from }

    if segment.from == segment.to { continue }

    run = Run { from: segment.from, to: segment.to }
    line = line_through(run)
    prove line == run.line() by { unfold run.line() }
    proof draws_itself(run, segment, listing)
    spec before = runs
    if latest_on_line.get(line) is some(latest) and run.from <= runs[latest].to {
      if runs[latest].to < run.to {
        proof lengthening(runs[latest], run, listing)
        runs[latest] = Run { from: runs[latest].from, to: run.to }
      }

      prove runs[latest].covers(segment)
    } else {
      latest_on_line[line] = runs.size
      runs.push(run)
      prove runs[runs.size - 1].covers(segment)
    }

    prove every i in 0..before.size {
      every one in listing {
        if before[i].covers(one) { runs[i].covers(one) }
      }
    }
  }

  runs
}

fn Run.vector(self) -> Vector { @to.minus(@from) }

pub fn Run.has(self, point: Point) -> Bool {
  claim result == @holds(Spot.at(point))

  proof has_what_it_holds(self, point)
  @from <= point <= @to and @vector().cross(point.minus(@from)) == [0, 0, 0]
}

// Less than a nanometer, in its lowest terms.
type Fraction { numerator: Int = 0, denominator: Int = 1 }
  claim 0 <= @numerator < @denominator and are_coprime(@numerator, @denominator)

spec fn divides(divisor: Int, n: Int) -> Bool { divisor > 0 and n % divisor == 0 }

spec fn are_coprime(a: Int, b: Int) -> Bool {
  a + b > 0 and every k in 2..=a + b { not (divides(k, a) and divides(k, b)) }
}

// The numerator of `floor` plus this fraction.
spec fn Fraction.scaled(self, floor: Int) -> Int { floor * @denominator + @numerator }

// An exact place, which may be between whole nanometers, as where two slanted traces cross. `point`
// is that place rounded down.
pub type Spot { pub readonly point: Point, x_excess: Fraction, y_excess: Fraction }

pub fn Spot.at(point: Point) -> Spot {
  Spot { point, x_excess: Fraction {}, y_excess: Fraction {} }
}

// Says which of two spots on one run is nearer its start. Their points alone can't, on a steep run
// or within one nanometer.
pub fn Spot.is_before(self, other: Spot) -> Bool {
  (x, other_x) = @x_excess.over_common_denominator(other.x_excess)
  (y, other_y) = @y_excess.over_common_denominator(other.y_excess)
  (@point.x, x, @point.y, y, @point.depth)
    < (other.point.x, other_x, other.point.y, other_y, other.point.depth)
}

fn Fraction.over_common_denominator(self, other: Fraction) -> (i128, i128) {
  (i128(@numerator) * other.denominator, i128(other.numerator) * @denominator)
}

// The point is in the box that has these two corners. If all three are on one run, it's on the
// stretch from one to the other.
pub spec fn Point.lies_between(self, a: Spot, b: Spot) -> Bool {
  straddle_zero(a.x_excess.scaled(a.point.x - @x), b.x_excess.scaled(b.point.x - @x))
    and straddle_zero(a.y_excess.scaled(a.point.y - @y), b.y_excess.scaled(b.point.y - @y))
    and straddle_zero(a.point.depth - @depth, b.point.depth - @depth)
}

spec fn straddle_zero(a: Int, b: Int) -> Bool { a <= 0 <= b or b <= 0 <= a }

pub fn Point.is_between(self, a: Spot, b: Spot) -> Bool {
  claim result == @lies_between(a, b)

  (a_up, b_up) = (a.rounded_up(), b.rounded_up())
  min(a_up.0, b_up.0) <= @x <= max(a.point.x, b.point.x)
    and min(a_up.1, b_up.1) <= @y <= max(a.point.y, b.point.y)
    and min(a.point.depth, b.point.depth) <= @depth <= max(a.point.depth, b.point.depth)
}

fn Spot.rounded_up(self) -> (Int, Int) {
  (@point.x + @x_excess.numerator.sign(), @point.y + @y_excess.numerator.sign())
}

// The spot is on the center line of a trace or via with these ends. The claims about copper all
// come down to this.
pub spec fn Spot.is_on(self, from: Point, to: Point) -> Bool {
  @is_in_line(from, to)
    and is_within(@point.x, @x_excess, from.x, to.x)
    and is_within(@point.y, @y_excess, from.y, to.y)
    and is_within(@point.depth, Fraction {}, from.depth, to.depth)
}

// Seen from above, the way from `from` to the spot has the same slope as the way to `to`.
spec fn Spot.is_in_line(self, from: Point, to: Point) -> Bool {
  @x_excess.scaled(@point.x - from.x) * @y_excess.denominator * (to.y - from.y)
    == @y_excess.scaled(@point.y - from.y) * @x_excess.denominator * (to.x - from.x)
}

spec fn is_within(floor: Int, excess: Fraction, a: Int, b: Int) -> Bool {
  min(a, b) <= floor and floor + excess.numerator.sign() <= max(a, b)
}

pub spec fn Run.is_parallel_to(self, other: Run) -> Bool {
  @vector().cross(other.vector()) == [0, 0, 0]
}

pub spec fn Run.holds(self, spot: Spot) -> Bool { spot.is_on(@from, @to) }

// Where two runs touch or cross. Parallel runs never do, since `runs_of` would have joined them.
pub fn Run.meeting(self, other: Run) -> Spot? {
  claim every spot: Spot {
    (result == spot) == (@holds(spot) and other.holds(spot) and not @is_parallel_to(other))
  }

  if not @is_near(other) { return none }

  along = @vector()
  between = other.from.minus(@from)
  normal = along.cross(other.vector())
  axis = try normal.find_where(size => size != 0)
  proof no_other_meeting(self, other, axis)

  // Lines can only meet if they're in one plane.
  if i128(between.x) * normal[0] + i128(between.y) * normal[1] + i128(between.depth) * normal[2]
      != 0 {
    return none
  }

  // They meet `portion / whole` of the way along this run, and `other_portion / whole` along the
  // other.
  whole = normal[axis].abs()
  portion = between.cross(other.vector())[axis] * normal[axis].sign()
  other_portion = between.cross(along)[axis] * normal[axis].sign()
  prove @crossing(other, axis) == Crossing { portion, other_portion, whole }
  if not (0 <= portion <= whole and 0 <= other_portion <= whole) { return none }

  (x, x_excess) = share(along.x, portion, whole)
  (y, y_excess) = share(along.y, portion, whole)

  // One of the two is a trace, so this one is exact.
  (depth, _depth_excess) = share(along.depth, portion, whole)
  point = Point { x: @from.x + x, y: @from.y + y, depth: @from.depth + depth }
  spot = Spot { point, x_excess, y_excess }
  proof shares_reach_the_crossing(self, other, axis, spot, _depth_excess)
  proof crossing_is_the_meeting(self, other, axis, spot)
  spot
}

// A quick test that rules out most pairs of runs.
fn Run.is_near(self, other: Run) -> Bool {
  min(@from.y, @to.y) <= max(other.from.y, other.to.y)
    and min(other.from.y, other.to.y) <= max(@from.y, @to.y)
}

// Returns `span * portion / whole`, as whole nanometers and what's left over.
fn share(span: Span, portion: Int, whole: Int) -> (Int, Fraction) {
  require 0 <= portion <= whole, whole > 0

  claim is_share(result.0, result.1, 0, span, portion, whole)

  scaled = i128(span) * portion
  left_over = Int(scaled.floor_mod(whole))
  common = left_over.gcd(whole)
  proof gcd_leaves_lowest_terms(left_over, whole)
  excess = Fraction { numerator: left_over / common, denominator: whole / common }
  (Int(scaled.floor_div(whole)), excess)
}

// Where a segment comes nearest to some point. `point` is that place rounded down. Before rounding,
// the square of the distance is exactly `square + left_over / whole`.
pub type Approach { pub readonly point: Point, square: Int, left_over: Int = 0, whole: Int = 1 }

pub fn Approach.is_nearer(self, other: Approach) -> Bool {
  (@square, i128(@left_over) * other.whole) < (other.square, i128(other.left_over) * @whole)
}

// The segment may have no length.
pub fn Segment.approach_to(self, target: Point) -> Approach {
  (along, away) = (@to.minus(@from), target.minus(@from))

  // The segment's line passes the target `portion / whole` of the way along.
  (portion, whole) = (away.dot(along), along.dot(along))
  if not (0 < portion < whole) {
    end = if portion <= 0 { @from } else { @to }
    return Approach { point: end, square: target.minus(end).dot(target.minus(end)) }
  }

  point = Point {
    x: @from.x + Int((i128(along.x) * portion).floor_div(whole)),
    y: @from.y + Int((i128(along.y) * portion).floor_div(whole)),
    depth: @from.depth + Int((i128(along.depth) * portion).floor_div(whole)),
  }

  scaled = i128(away.dot(away)) * whole - i128(portion) * portion
  Approach { point, square: Int(scaled / whole), left_over: Int(scaled % whole), whole }
}
