import random
import ./sample_boards { Drawing }
import ./sketch { at, path }

fn through(corners: [Point]) -> Connection { :routed([Route { corners: copy corners }], []) }

// Leaves out the sections, which have their own tests.
fn trace_route(sender: Point, receiver: Point, segments: [Segment]) -> Connection {
  connection = trace_routes(sender, [receiver], segments)
  if connection is :routed(routes, _) { :routed(routes, []) } else { connection }
}

// Traces from (0, 0) to (10, 0).
fn across(segments: [Segment]) -> Connection { trace_route(at(0, 0), at(10, 0), segments) }

const straight: List<Segment> = path([at(0, 0), at(10, 0)])

test "a route follows its corners and vias" {
  corners = [at(0, 0), at(3, 4), at(3, 4, 2), at(10, 4, 2), at(10, 0, 2), at(10, 0)]
  expect across(path(corners)) == through(corners)
  expect Route { corners: copy corners[..] }.length_nm() == 5 + 2 + 7 + 4 + 2
}

test "dead ends aren't part of the route" {
  dead_end = each(
    path([at(4, 0), at(4, 9), at(8, 9)]),
    path([at(4, -1), at(5, 2)]),
    path([at(0, 0), at(-5, 0)]),
    path([at(7, 0), at(15, 0)]),
    path([at(10, 0), at(10, 3)]),
    path([at(5, 0), at(5, 0, 3), at(0, 0, 3)]),
  )

  expect across(straight + dead_end) == through([at(0, 0), at(10, 0)])
}

test "the unused end of a via is a dead end" {
  segments = path([at(0, 0), at(0, 0, 9)]) + path([at(0, 0, 2), at(10, 0, 2)])
  expect trace_route(at(0, 0), at(10, 0, 2), segments)
    == through([at(0, 0), at(0, 0, 2), at(10, 0, 2)])
}

test "a route turns where two traces cross" {
  expect across(path([at(0, 0), at(8, 8)]) + path([at(10, 0), at(2, 8)]))
    == through([at(0, 0), at(5, 5), at(10, 0)])
}

test "three traces through one place between nanometers aren't a loop" {
  star = path([at(0, 0), at(1, 1)]) + path([at(0, 1), at(1, 0)]) + path([at(-1, 0), at(2, 1)])
  expect trace_route(at(1, 1), at(2, 1), star) == through([at(1, 1), at(0, 0), at(2, 1)])
}

test "copper that's listed twice isn't a loop" {
  expect across(straight + straight + path([at(8, 0), at(2, 0)])) == across(straight)
}

test "a gap is reported where the sender's copper stops" {
  expect across([]) == :faulty(:gap(at(0, 0), [0]))
  expect across(path([at(1, 0), at(10, 0)])) == :faulty(:gap(at(0, 0), [0]))
  expect across(path([at(0, 0), at(4, 0)]) + path([at(5, 0), at(10, 0)]))
    == :faulty(:gap(at(4, 0), [0]))
  expect across(path([at(0, 0), at(4, 0)]) + path([at(4, 0, 1), at(10, 0, 1), at(10, 0)]))
    == :faulty(:gap(at(4, 0), [0]))
}

test "a gap is where its sides come closest, even if other copper is nearer the receiver" {
  detour = path([at(0, 0), at(0, 10), at(5, 10)]) + path([at(6, 10), at(10, 10), at(10, 0)])
  expect across(detour) == :faulty(:gap(at(5, 10), [0]))

  meander = path([at(0, 0), at(5, 0), at(5, 4)]) + path([at(5, 5), at(7, 5), at(7, 0), at(10, 0)])
  expect across(meander) == :faulty(:gap(at(5, 4), [0]))
}

test "a gap isn't reported at a dead end that happens to be nearer the receiver" {
  broken = path([at(0, 0), at(0, 10), at(5, 10)]) + path([at(6, 10), at(10, 10), at(10, 0)])
  expect across(broken + path([at(0, 3), at(6, 3)])) == :faulty(:gap(at(5, 10), [0]))
}

test "a route has no corner at a receiver that it only passes" {
  slanted = path([at(0, 0), at(2, 2), at(2, 2, 9)])
  expect trace_routes(at(0, 0), [at(2, 2, 9), at(1, 1), at(2, 2, 4)], slanted) is :routed(routes, _)
    and routes == [
      Route { corners: [at(0, 0), at(2, 2), at(2, 2, 9)] },
      Route { corners: [at(0, 0), at(1, 1)] },
      Route { corners: [at(0, 0), at(2, 2), at(2, 2, 4)] },
    ]
}

test "a gap is where its sides come closest, wherever the receivers that are reached are" {
  broken = path([at(0, 0), at(4, 0), at(4, 3)]) + path([at(4, 4), at(4, 9)])
  reached = each(at(2, 0), at(4, 0), at(4, 3))
  expect trace_routes(at(0, 0), [reached, at(4, 9)], broken) == :faulty(:gap(at(4, 3), [1]))
  expect trace_routes(at(0, 0), [at(4, 9), reached], broken) == :faulty(:gap(at(4, 3), [0]))
}

test "a gap isn't reported at a receiver that's far from the break" {
  fork = straight + path([at(2, 0), at(2, 5)])
  expect trace_routes(at(0, 0), [at(2, 5), at(11, 0)], fork) == :faulty(:gap(at(10, 0), [1]))
  expect trace_routes(at(0, 0), [at(10, 0), at(2, 7)], fork) == :faulty(:gap(at(2, 5), [1]))
}

test "loose copper is reported" {
  expect across(straight + path([at(3, 1), at(5, 1)])) == :faulty(:loose(at(3, 1)))
}

test "on a tie, a tip on the sender's side comes first, and then the least x, y and depth" {
  loose = path([at(2, 2), at(2, 3), at(7, 3)])
  expect across(straight + loose) == :faulty(:loose(at(2, 2)))
  expect across(straight + loose + path([at(6, 0), at(6, 1)])) == :faulty(:loose(at(6, 3)))

  rungs = path([at(4, 1), at(4, 5)]) + path([at(4, -1), at(4, -5)]) + path([at(5, -1), at(5, -5)])
  expect across(straight + rungs) == :faulty(:loose(at(4, -1)))

  vias = path([at(0, 0), at(0, 0, 2), at(8, 0, 2)]) + path([at(0, 0), at(8, 0)])
  expect trace_route(at(0, 0), at(4, 0, 1), vias) == :faulty(:gap(at(4, 0), [0]))
}

test "pairs that differ by under a nanometer can tie" {
  loose = path([at(3, 5, 2), at(3, 50, 2)]) + path([at(6, -5), at(6, -50)])
  long = path([at(-50, 0), at(50, 0)])
  expect across(long + loose) == :faulty(:loose(at(3, 5, 2)))
}

// The receiver is 5 from one trace, and 5.4 from the other, at a place with a lesser x.
test "a tip is only paired with its nearest point, even if another is within a nanometer of that" {
  fork = path([at(-5, 9, 2), at(-5, -9, 2), at(-5, -9), at(5, -9), at(5, 9)])
  expect trace_route(at(0, -9), at(0, 0), fork) == :faulty(:gap(at(5, 0), [0]))
}

test "a loop is reported, on the route or off it" {
  ring = each(
    path([at(2, 0), at(4, 3), at(6, 0)]),
    path([at(2, 0), at(2, 0, 1), at(6, 0, 1), at(6, 0)]),
    path([at(2, 0), at(2, 9), at(5, 5), at(0, 5)]),
    path([at(2, 5), at(2, 9), at(5, 5), at(2, 5)]),
    path([at(2, -1), at(5, 6)]) + path([at(7, -1), at(3, 6)]),
  )

  expect across(straight + ring) is :faulty(:looped(_))
}

test "a slanted branch doesn't change a slanted route" (slope: (i16, i16), branch: (i16, i16)) {
  (x, y) = (Int(slope.0), Int(slope.1))
  if x == 0 and y == 0 { return }

  (sender, receiver) = (at(0, 0), at(7 * x, 7 * y))
  halves = path([sender, at(3 * x, 3 * y), receiver])
  dead_end = path([at(2 * x, 2 * y), at(branch.0, branch.1)])
  expect trace_route(sender, receiver, halves + dead_end) == through([sender, receiver])
}

test "the order and direction of segments don't matter" (ends: List<[Tiny; 4]>, seed: u64) {
  segments = ends.map(e => Segment { from: at(e[0], e[1]), to: at(e[2], e[3]) })
  var rng = random.new(seed)
  mixed = Drawing { sender: at(0, 0), receivers: [at(3, 1)], segments }.relisted(edit rng).segments
  expect trace_route(at(0, 0), at(3, 1), mixed) == trace_route(at(0, 0), at(3, 1), segments)
}

type Tiny = Int where 0 <= it <= 4

// Puts a part of 1 ps at each place, and returns the total on the way from (0, 0) to each receiver.
fn held_up(receivers: [Point], segments: [Segment], places: [Point]) -> List<PartsDelay> {
  parts = places.map(place => Part { name: "R", at: place, delay: 1 })
  :routed(routes, _) = trace_routes(at(0, 0), receivers, segments, parts) else panic("it's sound")
  routes.map(route => route.parts_delay)
}

test "a part counts once, at a pad, a corner or anywhere in a via" {
  copper = path([at(0, 0), at(4, 4), at(4, 4, 5), at(10, 4, 5)])
  place = each(at(0, 0), at(1, 1), at(4, 4), at(4, 4, 2), at(4, 4, 5), at(10, 4, 5))
  expect held_up([at(10, 4, 5)], copper + copper, [place]) == [1]
  expect held_up([at(10, 4, 5)], copper, [place, place, place]) == [3]
}

test "a part on a dead end doesn't count, but one where it leaves the route does" {
  (joint, tip) = each(
    (at(4, 0), at(4, 1)),
    (at(0, 0), at(-1, 0)),
    (at(10, 0), at(11, 0)),
    (at(5, 0), at(5, 0, 1)),
  )

  expect held_up([at(10, 0)], straight + path([joint, tip]), [tip]) == [0]
  expect held_up([at(10, 0)], straight + path([joint, tip]), [joint]) == [1]
}

test "a part in the unused end of a via doesn't count" {
  copper = path([at(0, 0), at(0, 0, 9)]) + path([at(0, 0, 2), at(10, 0, 2)])
  expect held_up([at(10, 0, 2)], copper, [at(0, 0, 3), at(0, 0, 9)]) == [0]
}

test "a part counts only at the receivers that it's on the way to" {
  fork = straight + path([at(2, 0), at(2, 5)])
  receivers = [at(6, 0), at(10, 0), at(2, 5)]
  expect held_up(receivers, fork, [at(2, 0)]) == [1, 1, 1]
  expect held_up(receivers, fork, [at(6, 0)]) == [1, 1, 0]
  expect held_up(receivers, fork, [at(7, 0)]) == [0, 1, 0]
  expect held_up(receivers, fork, [at(2, 1)]) == [0, 0, 1]
}

// The route turns at x = 4.5 or -4.5, so its corner is rounded to one side of the turn or the
// other.
test "a turn between nanometers is exact about which parts come before it" {
  way = each(1, -1)
  copper = path([at(0, 0), at(9 * way, 0)]) + path([at(4 * way, -1), at(5 * way, 1)])
  expect held_up([at(5 * way, 1)], copper, [at(4 * way, 0)]) == [1]
  expect held_up([at(5 * way, 1)], copper, [at(5 * way, 0), at(4 * way, -1)]) == [0]
}
