// Why `Run.has` and `Run.meeting` agree with `Spot.is_on`.
part of geometry

// Two fractions in their lowest terms are only equal if their terms are. This follows Euclid.
proof fn lowest_terms_are_unique(a: Int, b: Int, c: Int, d: Int) {
  require a >= 0, b >= 0, c >= 0, d >= 0, are_coprime(a, b), are_coprime(c, d), a * d == c * b
  decreases a + b

  claim a == c and b == d

  if a == 0 or b == 0 or c == 0 or d == 0 { return }
  if a >= b {
    lowest_terms_are_unique(a - b, b, c - d, d)
  } else {
    lowest_terms_are_unique(b - a, a, d - c, c)
  }
}

proof fn gcd_leaves_lowest_terms(a: Int, b: Int) {
  require 0 <= a <= Int.max_value(), 0 <= b <= Int.max_value(), a + b > 0

  spec common = a.gcd(b)
  claim are_coprime(a / common, b / common)

  prove every k in 2..=a / common + b / common {
    not (divides(k, a / common) and divides(k, b / common))
  } by {
    if divides(k, a / common) and divides(k, b / common) {
      division_is_unique(b, k * common, b / common / k, 0)
    }
  }
}

// `floor` and `excess` together are `start + span * portion / whole`.
spec fn is_share(
  floor: Int,
  excess: Fraction,
  start: Int,
  span: Int,
  portion: Int,
  whole: Int,
) -> Bool {
  excess.scaled(floor - start) * whole == span * portion * excess.denominator
}

// The spot is `portion / whole` of the way along the run's line.
spec fn Run.reaches(self, spot: Spot, portion: Int, whole: Int) -> Bool {
  whole > 0
    and is_share(spot.point.x, spot.x_excess, @from.x, @to.x - @from.x, portion, whole)
    and is_share(spot.point.y, spot.y_excess, @from.y, @to.y - @from.y, portion, whole)
    and is_share(
      spot.point.depth,
      Fraction {},
      @from.depth,
      @to.depth - @from.depth,
      portion,
      whole,
    )
}

proof fn share_is_within(n: Int, excess: Fraction, start: Int, end: Int, portion: Int, whole: Int) {
  require whole > 0, is_share(n, excess, start, end - start, portion, whole)

  claim if start == end {
    is_within(n, excess, start, end)
  } else {
    is_within(n, excess, start, end) == (0 <= portion <= whole)
  }

  (offset, span) = (excess.scaled(n - start), (end - start) * excess.denominator)

  // Multiplying through by the denominator leaves only whole numbers to compare.
  prove is_within(n, excess, start, end) == (min(0, span) <= offset <= max(0, span))
}

proof fn holds_what_it_reaches(run: Run, spot: Spot, portion: Int, whole: Int) {
  require run.reaches(spot, portion, whole)

  claim run.holds(spot) == (0 <= portion <= whole)

  share_is_within(spot.point.x, spot.x_excess, run.from.x, run.to.x, portion, whole)
  share_is_within(spot.point.y, spot.y_excess, run.from.y, run.to.y, portion, whole)
  share_is_within(spot.point.depth, Fraction {}, run.from.depth, run.to.depth, portion, whole)
}

// How far along the run's line a spot is, measured on the first axis that the run moves along.
spec fn Run.progress(self, spot: Spot) -> (Int, Int) {
  if @from.x != @to.x {
    (spot.x_excess.scaled(spot.point.x - @from.x), (@to.x - @from.x) * spot.x_excess.denominator)
  } else if @from.y != @to.y {
    (spot.y_excess.scaled(spot.point.y - @from.y), (@to.y - @from.y) * spot.y_excess.denominator)
  } else {
    (spot.point.depth - @from.depth, @to.depth - @from.depth)
  }
}

proof fn reaches_what_it_holds(run: Run, spot: Spot) {
  require run.holds(spot)

  claim run.reaches(spot, run.progress(spot).0, run.progress(spot).1) by {
    cases run.from.x != run.to.x, run.from.y != run.to.y
  }
}

proof fn share_is_unique(
  n: Int,
  excess: Fraction,
  m: Int,
  other: Fraction,
  start: Int,
  span: Int,
  portion: Int,
  whole: Int,
) {
  require whole > 0,
    is_share(n, excess, start, span, portion, whole),
    is_share(m, other, start, span, portion, whole)

  claim n == m and excess == other

  prove excess.scaled(n - start) * other.denominator == other.scaled(m - start) * excess.denominator

  lowest_terms_are_unique(excess.numerator, excess.denominator, other.numerator, other.denominator)
}

proof fn reaches_one_spot(run: Run, a: Spot, b: Spot, portion: Int, whole: Int) {
  require run.reaches(a, portion, whole), run.reaches(b, portion, whole)

  claim a == b

  share_is_unique(
    a.point.x,
    a.x_excess,
    b.point.x,
    b.x_excess,
    run.from.x,
    run.to.x - run.from.x,
    portion,
    whole,
  )
  share_is_unique(
    a.point.y,
    a.y_excess,
    b.point.y,
    b.y_excess,
    run.from.y,
    run.to.y - run.from.y,
    portion,
    whole,
  )
}

// The fractions of the way along each run at which their lines cross, as `meeting` works them out.
spec data Crossing { portion: Int, other_portion: Int, whole: Int }

spec fn Run.crossing(self, other: Run, axis: Int) -> Crossing {
  require 0 <= axis < 3

  (along, between) = (@vector(), other.from.minus(@from))
  normal = along.cross(other.vector())[axis]
  (portion, other_portion) = (between.cross(other.vector())[axis], between.cross(along)[axis])
  if normal >= 0 {
    Crossing { portion, other_portion, whole: normal }
  } else {
    Crossing { portion: -portion, other_portion: -other_portion, whole: -normal }
  }
}

spec fn Run.is_coplanar(self, other: Run) -> Bool {
  (between, normal) = (other.from.minus(@from), @vector().cross(other.vector()))
  between.x * normal[0] + between.y * normal[1] + between.depth * normal[2] == 0
}

// Going that far along each run ends up at one place.
spec fn Run.crosses_at(self, other: Run, at: Crossing) -> Bool {
  (a, b, between) = (@vector(), other.vector(), other.from.minus(@from))
  a.x * at.portion == between.x * at.whole + b.x * at.other_portion
    and a.y * at.portion == between.y * at.whole + b.y * at.other_portion
    and a.depth * at.portion == between.depth * at.whole + b.depth * at.other_portion
}

proof fn coplanar_lines_cross(run: Run, other: Run, axis: Int) {
  require 0 <= axis < 3, run.is_coplanar(other)

  claim run.crosses_at(other, run.crossing(other, axis))
}

proof fn both_reach_a_crossing(run: Run, other: Run, spot: Spot, at: Crossing) {
  require run.crosses_at(other, at), run.reaches(spot, at.portion, at.whole)

  claim other.reaches(spot, at.other_portion, at.whole)
}

// Cramer's rule.
proof fn lines_cross_once(run: Run, other: Run, axis: Int, at: Crossing) {
  require 0 <= axis < 3, at.whole > 0, run.crosses_at(other, at)

  spec found = run.crossing(other, axis)
  claim run.is_coplanar(other) and at.portion * found.whole == found.portion * at.whole

  (a, b, between) = (run.vector(), other.vector(), other.from.minus(run.from))
  cramer(a, b, between, at)
  prove at.portion * a.cross(b)[axis] == between.cross(b)[axis] * at.whole
}

proof fn cramer(a: Vector, b: Vector, between: Vector, at: Crossing) {
  require at.whole > 0
  require a.x * at.portion == between.x * at.whole + b.x * at.other_portion
  require a.y * at.portion == between.y * at.whole + b.y * at.other_portion
  require a.depth * at.portion == between.depth * at.whole + b.depth * at.other_portion

  spec normal = a.cross(b)
  claim at.portion * normal[0] == between.cross(b)[0] * at.whole
  claim at.portion * normal[1] == between.cross(b)[1] * at.whole
  claim at.portion * normal[2] == between.cross(b)[2] * at.whole
  claim between.x * normal[0] + between.y * normal[1] + between.depth * normal[2] == 0
}

proof fn shares_agree(
  n: Int,
  excess: Fraction,
  a: Int,
  a_span: Int,
  b: Int,
  b_span: Int,
  s: (Int, Int),
  t: (Int, Int),
) {
  require is_share(n, excess, a, a_span, s.0, s.1), is_share(n, excess, b, b_span, t.0, t.1)

  claim a_span * (s.0 * t.1) == (b - a) * (s.1 * t.1) + b_span * (t.0 * s.1)
}

proof fn share_rescaled(
  n: Int,
  excess: Fraction,
  start: Int,
  span: Int,
  s: (Int, Int),
  t: (Int, Int),
) {
  require s.1 > 0, is_share(n, excess, start, span, s.0, s.1), s.0 * t.1 == t.0 * s.1

  claim is_share(n, excess, start, span, t.0, t.1)
}

proof fn shared_spot_is_the_crossing(run: Run, other: Run, axis: Int, spot: Spot) {
  spec found = run.crossing(other, axis)

  require 0 <= axis < 3, found.whole > 0, run.holds(spot), other.holds(spot)

  claim run.is_coplanar(other) and run.reaches(spot, found.portion, found.whole)
  claim 0 <= found.portion <= found.whole and 0 <= found.other_portion <= found.whole

  (a, b, point) = (run.vector(), other.vector(), spot.point)
  (s, t) = (run.progress(spot), other.progress(spot))
  reaches_what_it_holds(run, spot)
  reaches_what_it_holds(other, spot)
  shares_agree(point.x, spot.x_excess, run.from.x, a.x, other.from.x, b.x, s, t)
  shares_agree(point.y, spot.y_excess, run.from.y, a.y, other.from.y, b.y, s, t)
  shares_agree(point.depth, Fraction {}, run.from.depth, a.depth, other.from.depth, b.depth, s, t)
  lines_cross_once(run, other, axis, Crossing {
    portion: s.0 * t.1,
    other_portion: t.0 * s.1,
    whole: s.1 * t.1,
  })

  prove s.0 * found.whole == found.portion * s.1
  share_rescaled(point.x, spot.x_excess, run.from.x, a.x, s, (found.portion, found.whole))
  share_rescaled(point.y, spot.y_excess, run.from.y, a.y, s, (found.portion, found.whole))

  coplanar_lines_cross(run, other, axis)
  both_reach_a_crossing(run, other, spot, found)
  holds_what_it_reaches(run, spot, found.portion, found.whole)
  holds_what_it_reaches(other, spot, found.other_portion, found.whole)
}

// All that `meeting` needs to know when it gives up on two runs that aren't parallel.
proof fn no_other_meeting(run: Run, other: Run, axis: Int) {
  spec found = run.crossing(other, axis)

  require 0 <= axis < 3, found.whole > 0

  claim every spot: Spot {
    if run.holds(spot) and other.holds(spot) {
      run.is_coplanar(other)
        and 0 <= found.portion <= found.whole
        and 0 <= found.other_portion <= found.whole
    }
  } by {
    shared_spot_is_the_crossing(run, other, axis, spot)
  }
}

proof fn crossing_is_the_meeting(run: Run, other: Run, axis: Int, spot: Spot) {
  spec found = run.crossing(other, axis)

  require 0 <= axis < 3, run.is_coplanar(other), run.reaches(spot, found.portion, found.whole)
  require 0 <= found.portion <= found.whole, 0 <= found.other_portion <= found.whole

  claim run.holds(spot) and other.holds(spot)
  claim every shared: Spot {
    if run.holds(shared) and other.holds(shared) { shared == spot }
  } by {
    shared_spot_is_the_crossing(run, other, axis, shared)
    reaches_one_spot(run, shared, spot, found.portion, found.whole)
  }

  coplanar_lines_cross(run, other, axis)
  both_reach_a_crossing(run, other, spot, found)
  holds_what_it_reaches(run, spot, found.portion, found.whole)
}

// One of the two is a trace, so they cross at its depth, with no excess.
proof fn shares_reach_the_crossing(run: Run, other: Run, axis: Int, spot: Spot, excess: Fraction) {
  spec found = run.crossing(other, axis)
  spec along = run.vector()
  spec gone = spot.point.minus(run.from)

  require 0 <= axis < 3, found.whole > 0, run.is_coplanar(other)
  require is_share(gone.x, spot.x_excess, 0, along.x, found.portion, found.whole)
  require is_share(gone.y, spot.y_excess, 0, along.y, found.portion, found.whole)
  require is_share(gone.depth, excess, 0, along.depth, found.portion, found.whole)

  claim run.reaches(spot, found.portion, found.whole)

  layer = if along.depth == 0 { 0 } else { other.from.depth - run.from.depth }
  share_is_unique(
    layer,
    Fraction {},
    gone.depth,
    excess,
    0,
    along.depth,
    found.portion,
    found.whole,
  )
}

proof fn has_what_it_holds(run: Run, point: Point) {
  claim run.holds(Spot.at(point))
    == (run.from <= point <= run.to and run.vector().cross(point.minus(run.from)) == [0, 0, 0])
}
