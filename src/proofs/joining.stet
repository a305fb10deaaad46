// Why the runs of some segments are the same copper, and why two runs on one line never touch.
part of geometry

// A number that puts spots in the same order as `<` puts points.
spec fn Spot.rank(self) -> Int {
  @point.rank() + @x_excess.numerator.sign() * (1 << 70) + @y_excess.numerator.sign() * (1 << 35)
}

spec fn Point.rank(self) -> Int { @x * (1 << 71) + @y * (1 << 36) + @depth }

spec fn Run.line(self) -> Line {
  opaque
  line_through(self)
}

spec fn Line.passes(self, spot: Spot) -> Bool {
  opaque
  (x, x_over) = (spot.x_excess.scaled(spot.point.x), spot.x_excess.denominator)
  (y, y_over) = (spot.y_excess.scaled(spot.point.y), spot.y_excess.denominator)
  y * @step.depth - spot.point.depth * y_over * @step.y == @moment[0] * y_over
    and spot.point.depth * x_over * @step.x - x * @step.depth == @moment[1] * x_over
    and x * y_over * @step.y - y * x_over * @step.x == @moment[2] * x_over * y_over
}

spec fn Run.steps(self) -> Int { @vector().x.gcd(@vector().y).gcd(@vector().depth) }

// A run is a whole number of its line's steps, and no smaller step would do.
proof fn line_has_least_step(run: Run) {
  spec step = run.line().step
  spec along = run.vector()
  spec steps = run.steps()
  claim steps > 0
    and along.x == steps * step.x
    and along.y == steps * step.y
    and along.depth == steps * step.depth
  claim if along.depth == 0 {
    step.depth == 0 and step.x >= 0 and are_coprime(step.x, step.y.abs())
  } else {
    step == Vector { x: 0, y: 0, depth: 1 }
  }

  claim run.line().moment == run.from.minus(origin).cross(step)

  if along.depth == 0 {
    common = along.x.gcd(along.y)
    prove steps == common
    prove along.x.gcd(along.y.abs()) == common
    gcd_leaves_lowest_terms(along.x, along.y.abs())
    prove step.y.abs() == along.y.abs() / common
  }
}

proof fn holds_a_stretch_of_its_line(run: Run, spot: Spot) {
  claim run.holds(spot)
    == (run.line().passes(spot) and run.from.rank() <= spot.rank() <= run.to.rank())

  (portion, whole) = run.progress(spot)
  passes_what_it_reaches(run, spot)
  if run.holds(spot) { reaches_what_it_holds(run, spot) }
  if run.reaches(spot, portion, whole) {
    holds_what_it_reaches(run, spot, portion, whole)
    rank_follows_progress(run, spot)
  }
}

proof fn passes_what_it_reaches(run: Run, spot: Spot) {
  claim run.line().passes(spot) == run.reaches(spot, run.progress(spot).0, run.progress(spot).1)

  line_has_least_step(run)
  step = run.line().step
  passing_is_relative(run.line(), run.from, spot)
  (x, y) = (
    spot.x_excess.scaled(spot.point.x - run.from.x),
    spot.y_excess.scaled(spot.point.y - run.from.y),
  )
  if run.from.depth == run.to.depth {
    scaled_slope(
      x * spot.y_excess.denominator,
      y * spot.x_excess.denominator,
      step,
      run.steps(),
      run.vector(),
    )
    reaches_along_a_trace(run, spot)
  }
}

proof fn scaled_slope(x: Int, y: Int, step: Vector, steps: Int, along: Vector) {
  require steps > 0, along.x == steps * step.x, along.y == steps * step.y

  claim (x * step.y == y * step.x) == (x * along.y == y * along.x)
}

proof fn passing_is_relative(line: Line, from: Point, spot: Spot) {
  require line.moment == from.minus(origin).cross(line.step)

  spec x = spot.x_excess.scaled(spot.point.x - from.x) * spot.y_excess.denominator
  spec y = spot.y_excess.scaled(spot.point.y - from.y) * spot.x_excess.denominator
  claim if line.step.depth == 0 and (line.step.x != 0 or line.step.y != 0) {
    line.passes(spot) == (spot.point.depth == from.depth and x * line.step.y == y * line.step.x)
  } by {
    unfold line.passes(spot)
    cases line.step.x == 0, spot.point.depth == from.depth
  }

  claim if line.step == Vector { x: 0, y: 0, depth: 1 } {
    line.passes(spot)
      == (spot.x_excess.scaled(spot.point.x - from.x) == 0
        and spot.y_excess.scaled(spot.point.y - from.y) == 0)
  } by {
    unfold line.passes(spot)
  }
}

proof fn reaches_along_a_trace(run: Run, spot: Spot) {
  require run.from.depth == run.to.depth

  claim run.reaches(spot, run.progress(spot).0, run.progress(spot).1)
      == (spot.point.depth == run.from.depth and spot.is_in_line(run.from, run.to)) by {
    cases run.from.x == run.to.x, spot.point.depth == run.from.depth
  }
}

proof fn rank_follows_progress(run: Run, spot: Spot) {
  spec portion = run.progress(spot).0
  spec whole = run.progress(spot).1

  require run.reaches(spot, portion, whole)

  claim (run.from.rank() <= spot.rank() <= run.to.rank()) == (0 <= portion <= whole)

  share_is_within(spot.point.x, spot.x_excess, run.from.x, run.to.x, portion, whole)
  share_is_within(spot.point.y, spot.y_excess, run.from.y, run.to.y, portion, whole)
  share_is_within(spot.point.depth, Fraction {}, run.from.depth, run.to.depth, portion, whole)
  if portion == whole { reaches_one_spot(run, spot, Spot.at(run.to), portion, whole) }
}

proof fn line_passes_its_ends(run: Run) {
  claim run.line().passes(Spot.at(run.from)) and run.line().passes(Spot.at(run.to))

  holds_a_stretch_of_its_line(run, Spot.at(run.to))
}

proof fn parallels_have_one_step(a: Run, b: Run) {
  require a.is_parallel_to(b)

  claim a.line().step == b.line().step

  line_has_least_step(a)
  line_has_least_step(b)
  (s, t) = (a.line().step, b.line().step)
  prove (a.vector().depth == 0) == (b.vector().depth == 0)
  if a.vector().depth == 0 {
    prove a.steps() * b.steps() * (s.x * t.y - s.y * t.x) == 0
    prove s.x * t.y == t.x * s.y
    lowest_terms_are_unique(s.x, s.y.abs(), t.x, t.y.abs())
  }
}

proof fn parallels_that_touch_have_one_line(a: Run, b: Run, spot: Spot) {
  require a.is_parallel_to(b), a.line().passes(spot), b.line().passes(spot)

  claim a.line() == b.line()

  parallels_have_one_step(a, b)
  unfold a.line().passes(spot)
  unfold b.line().passes(spot)
  prove a.line().moment[0] == b.line().moment[0]
  prove a.line().moment[1] == b.line().moment[1]
  prove a.line().moment[2] == b.line().moment[2]
}

// Two points on a run's line make a run on that same line.
proof fn two_points_fix_a_line(run: Run, from: Point, to: Point) {
  require from < to, run.line().passes(Spot.at(from)), run.line().passes(Spot.at(to))

  claim (from.depth == to.depth or (from.x == to.x and from.y == to.y))
    and Run { from, to }.line() == run.line()

  line_has_least_step(run)
  prove to.minus(from).cross(run.line().step) == [0, 0, 0]

  // So the two points are the ends of a trace or a via, as a Run's have to be.
  prove from.depth == to.depth or (from.x == to.x and from.y == to.y)
  other = Run { from, to }
  parallels_that_touch_have_one_line(other, run, Spot.at(from))
}

// ## Joining segments
// From here on, a line is just a name, and places along it are compared by rank.

spec fn Segment.low(self) -> Int { min(@from.rank(), @to.rank()) }
spec fn Segment.high(self) -> Int { max(@from.rank(), @to.rank()) }

spec fn Run.covers(self, segment: Segment) -> Bool {
  @line().passes(Spot.at(segment.from))
    and @line().passes(Spot.at(segment.to))
    and @from.rank() <= segment.low() < segment.high() <= @to.rank()
}

// A segment is there, and carries on from there unless the run ends.
spec fn Run.is_drawn_at(self, rank: Int, segments: [Segment]) -> Bool {
  any segment in segments {
    @covers(segment)
      and segment.low() <= rank
      and (rank < segment.high() or segment.high() == @to.rank())
  }
}

spec fn Run.is_drawn_by(self, segments: [Segment]) -> Bool {
  every rank in @from.rank()..=@to.rank() { @is_drawn_at(rank, segments) }
}

spec fn is_covered(segment: Segment, runs: [Run]) -> Bool {
  segment.from == segment.to or any run in runs { run.covers(segment) }
}

spec fn are_in_order(runs: [Run]) -> Bool {
  every j in 0..runs.size {
    every i in 0..j {
      runs[i].from <= runs[j].from
        and (runs[i].line() != runs[j].line() or runs[i].to < runs[j].from)
    }
  }
}

pub spec fn are_runs_of(runs: [Run], segments: [Segment]) -> Bool {
  opaque
  are_in_order(runs)
    and (every run in runs { run.is_drawn_by(segments) })
    and every segment in segments { is_covered(segment, runs) }
}

spec fn knows_latest(latest_on_line: Map<Line, Size>, runs: [Run]) -> Bool {
  (every line, i in latest_on_line { i < runs.size and runs[i].line() == line })
    and every i, run in runs {
      latest_on_line.get(run.line()) is some(latest) and i <= latest
    }
}

proof fn draws_itself(run: Run, segment: Segment, segments: [Segment]) {
  require segments.has(segment), segment.from == run.from, segment.to == run.to

  claim run.covers(segment) and run.is_drawn_by(segments)

  line_passes_its_ends(run)
}

proof fn lengthening(earlier: Run, run: Run, segments: [Segment]) {
  require earlier.line() == run.line(), earlier.from <= run.from <= earlier.to, earlier.to < run.to
  require earlier.is_drawn_by(segments), run.is_drawn_by(segments)

  spec longer = Run { from: earlier.from, to: run.to }
  claim longer.line() == run.line() and longer.is_drawn_by(segments)

  line_passes_its_ends(earlier)
  two_points_fix_a_line(run, earlier.from, run.to)
}

// ## What that means for the copper

proof fn holds_what_it_covers(run: Run, segment: Segment, spot: Spot) {
  require run.covers(segment)

  claim spot.is_on(segment.from, segment.to)
    == (run.line().passes(spot) and segment.low() <= spot.rank() <= segment.high())

  Segment { from, to } = segment.oriented()
  two_points_fix_a_line(run, from, to)
  holds_a_stretch_of_its_line(Run { from, to }, spot)
  prove spot.is_in_line(from, to) == spot.is_in_line(to, from)
}

proof fn runs_are_the_copper(runs: [Run], segments: [Segment], spot: Spot) {
  require are_runs_of(runs, segments)

  claim (any run in runs { run.holds(spot) }) == is_copper(spot, segments)

  unfold are_runs_of(runs, segments)
  prove every run in runs {
    if run.holds(spot) { is_copper(spot, segments) }
  } by {
    holds_a_stretch_of_its_line(run, spot)
    prove every segment in segments {
      if run.covers(segment) and segment.low() <= spot.rank() <= segment.high() {
        spot.is_on(segment.from, segment.to)
      }
    } by {
      holds_what_it_covers(run, segment, spot)
    }
  }

  prove every segment in segments {
    every run in runs {
      if run.covers(segment) and spot.is_on(segment.from, segment.to) { run.holds(spot) }
    }
  } by {
    holds_what_it_covers(run, segment, spot)
    holds_a_stretch_of_its_line(run, spot)
  }
}

proof fn runs_are_apart(runs: [Run], segments: [Segment]) {
  require are_runs_of(runs, segments)

  claim are_apart(runs)

  prove every j in 0..runs.size {
    every i in 0..j { not runs[i].continues(runs[j]) }
  } by {
    no_touching(runs[i], runs[j])
  }
}

proof fn no_touching(a: Run, b: Run) {
  require a.line() != b.line() or a.to < b.from

  claim not a.continues(b)

  prove every spot: Spot {
    not (a.is_parallel_to(b) and a.holds(spot) and b.holds(spot))
  } by {
    holds_a_stretch_of_its_line(a, spot)
    holds_a_stretch_of_its_line(b, spot)
    if a.is_parallel_to(b) and a.holds(spot) and b.holds(spot) {
      parallels_that_touch_have_one_line(a, b, spot)
    }
  }
}

// ## More copper only makes a run longer

pub spec fn Run.includes(self, other: Run) -> Bool {
  @line() == other.line() and @from <= other.from and other.to <= @to
}

proof fn covering_is_on_one_line(a: Run, b: Run, segment: Segment) {
  require a.covers(segment), b.covers(segment)

  claim a.line() == b.line()

  Segment { from, to } = segment.oriented()
  two_points_fix_a_line(a, from, to)
}

// One of the longer runs is on this run's line at that rank, and goes on unless this one ends.
proof fn is_still_drawn(run: Run, rank: Int, segments: [Segment], longer: [Run], more: [Segment]) {
  require run.is_drawn_at(rank, segments), are_runs_of(longer, more)
  require every segment in segments { more.has(segment) }

  claim any other in longer { other.carries_on(run, rank) }

  prove every segment in segments {
    every other in longer {
      if run.covers(segment) and other.covers(segment) { other.line() == run.line() }
    }
  } by {
    covering_is_on_one_line(run, other, segment)
  }
}

spec fn Run.carries_on(self, run: Run, rank: Int) -> Bool {
  @line() == run.line()
    and @from.rank() <= rank
    and (rank < @to.rank() or run.to.rank() <= @to.rank())
}

pub proof fn run_is_included(
  runs: [Run],
  index: Int,
  segments: [Segment],
  longer: [Run],
  more: [Segment],
) {
  require are_runs_of(runs, segments), are_runs_of(longer, more), 0 <= index < runs.size
  require every segment in segments { more.has(segment) }

  claim any other in longer { other.includes(runs[index]) }

  run = runs[index]
  is_still_drawn(run, run.from.rank(), segments, longer, more)

  // If the one that it starts on ended early, another would have to touch that one's end.
  prove every i, first in longer {
    if first.carries_on(run, run.from.rank()) { first.includes(run) }
  } by {
    if first.to < run.to {
      is_still_drawn(run, first.to.rank(), segments, longer, more)
      prove every j, next in longer { not next.carries_on(run, first.to.rank()) } by {
        cases i < j, j < i
      }
    }
  }
}

pub proof fn holds_what_it_includes(run: Run, inner: Run, spot: Spot) {
  require run.includes(inner), inner.holds(spot)

  claim run.holds(spot)

  holds_a_stretch_of_its_line(run, spot)
  holds_a_stretch_of_its_line(inner, spot)
}

pub proof fn holds_the_same_between(run: Run, inner: Run, a: Spot, b: Spot, point: Point) {
  require run.includes(inner), inner.holds(a), inner.holds(b), point.lies_between(a, b)

  claim run.holds(Spot.at(point)) == inner.holds(Spot.at(point))

  spot = Spot.at(point)
  holds_a_stretch_of_its_line(run, spot)
  holds_a_stretch_of_its_line(inner, spot)
  passes_what_it_reaches(inner, spot)
  if inner.from.depth == inner.to.depth { reaches_along_a_trace(inner, spot) }
  prove point.is_between(a, b)
}

pub proof fn a_turn_stays_a_turn(
  runs: [Run],
  segments: [Segment],
  i: Int,
  j: Int,
  spot: Spot,
  other: Run,
) {
  require are_runs_of(runs, segments), 0 <= i < runs.size, 0 <= j < runs.size, i != j
  require runs[i].holds(spot), runs[j].holds(spot)

  claim not (other.includes(runs[i]) and other.includes(runs[j]))

  holds_a_stretch_of_its_line(runs[i], spot)
  holds_a_stretch_of_its_line(runs[j], spot)
}
