import ./sketch { at }

fn piece(from: Point, to: Point) -> Segment { Segment { from, to } }
fn run(from: Point, to: Point) -> Run { Run { from, to } }

const edge = 1_000_000_000

test "distances, up to the largest" {
  expect at(1, 1).distance_to(at(4, -3)) == 5
  expect at(0, 0).distance_to(at(1000, 1000)) == 1414
  expect at(-edge, -edge).distance_to(at(edge, edge, edge)) == 3 * edge
}

test "segments on one line become one run, unless there's a gap" {
  expect runs_of([piece(at(6, 3), at(2, 1)), piece(at(0, 0), at(2, 1)), piece(at(2, 1), at(4, 2))])
    == [run(at(0, 0), at(6, 3))]
  expect runs_of([piece(at(0, 0), at(2, 0)), piece(at(3, 0), at(5, 0))]).size == 2
  expect runs_of([piece(at(0, 0), at(2, 0)), piece(at(2, 0, 1), at(5, 0, 1))]).size == 2
  expect runs_of([piece(at(7, 7), at(7, 7))]).is_empty()
}

test "stacked vias become one run" {
  expect runs_of([piece(at(1, 1, 0), at(1, 1, 2)), piece(at(1, 1, 5), at(1, 1, 2))])
    == [run(at(1, 1, 0), at(1, 1, 5))]
}

test "runs meet at a corner, a tee or a crossing, but only on one layer" {
  main = run(at(0, 0), at(10, 0))
  expect main.meeting(run(at(10, 0), at(12, 5))) == Spot.at(at(10, 0))
  expect main.meeting(run(at(4, 0), at(4, 5))) == Spot.at(at(4, 0))
  expect main.meeting(run(at(3, -1), at(5, 1))) == Spot.at(at(4, 0))
  expect main.meeting(run(at(4, 1), at(4, 5))) is none
  expect main.meeting(run(at(3, -1, 1), at(5, 1, 1))) is none
}

test "a via meets a trace on any layer that it spans" {
  via = run(at(2, 1, 1), at(2, 1, 3))
  depth = each(0..5)
  expect via.meeting(run(at(0, 0, depth), at(4, 2, depth)))
    == if 1 <= depth <= 3 { some(Spot.at(at(2, 1, depth))) } else { none }
}

test "a crossing between nanometers is exact" {
  rising = run(at(0, 0), at(1, 1))
  crossing = rising.meeting(run(at(0, 1), at(1, 0)))
  expect crossing is some(spot) and spot.point == at(0, 0) and spot != Spot.at(at(0, 0))
  expect rising.meeting(run(at(-1, 0), at(2, 1))) == crossing
}

test "the longest runs cross without overflow" {
  expect run(at(-edge, -edge), at(edge, edge)).meeting(run(at(-edge, edge), at(edge, -edge)))
    == Spot.at(at(0, 0))
}

test "two traces meet at the same spot, whichever is asked" (ends: [(Coordinate, Coordinate); 4]) {
  points = ends.map(((x, y)) => at(x, y))
  [a, b] = runs_of([piece(points[0], points[1]), piece(points[2], points[3])]) else return
  expect a.meeting(b) == b.meeting(a)
  for end in [b.from, b.to] { expect a.has(end) == (a.meeting(b) == Spot.at(end)) }
}

test "a segment comes nearest to a point at an end, or partway along a trace or via" {
  trace = piece(at(0, 0), at(10, 0))
  expect trace.approach_to(at(-3, 4)).point == at(0, 0)
  expect trace.approach_to(at(13, 4)).point == at(10, 0)
  expect trace.approach_to(at(3, 4, 5)).point == at(3, 0)
  expect piece(at(1, 1, 0), at(1, 1, 9)).approach_to(at(5, 5, 2)).point == at(1, 1, 2)
  expect piece(at(1, 1), at(1, 1)).approach_to(at(5, 5)).point == at(1, 1)
}

test "the nearest point is rounded down, on either side of zero" {
  slope = piece(at(-9, 9), at(9, -9))
  expect slope.approach_to(at(1, 0)).point == at(0, -1)
  expect slope.approach_to(at(-1, 0)).point == at(-1, 0)
}

test "which segment is nearer is decided before rounding, even for the longest" {
  corner = at(-edge, edge, edge)
  diagonal = piece(at(-edge, -edge), at(edge, edge)).approach_to(corner)
  expect diagonal.point == at(0, 0) and not diagonal.is_nearer(diagonal)

  // Both pass within a nanometer of the origin.
  near = piece(at(-edge, -edge), at(edge, edge - 1)).approach_to(at(0, 0))
  far = piece(at(-edge, -edge), at(edge, edge - 2)).approach_to(at(0, 0))
  expect near.is_nearer(far) and not far.is_nearer(near)
}
