// Traces a connection from its sender to its receiver.
import ./forest { Forest }
import ./geometry { Point, Run, Segment, Spot, runs_of }

// Each fault has a place for the designer to look.
pub type Fault =
  | gap(Point)     // The receiver isn't reached. Of the sender's copper, this end is nearest to it.
  | loose(Point)   // The receiver is reached, but the copper that starts here isn't.
  | looped(Point)  // This is on a loop.

// The sender, each place where the signal turns or changes layer, and the receiver. A branch that
// the signal only passes adds no corner, so it can't even change how a length is rounded.
pub data Route { corners: List<Point> }

pub fn Route.legs(self) -> List<Segment> {
  List.filled_by(@corners.size - 1, i => Segment { from: @corners[i], to: @corners[i + 1] })
}

pub fn Route.length_nm(self) -> Int { @legs().sum(leg => leg.from.distance_to(leg.to)) }

pub type Connection = routed(Route) | faulty(Fault)

pub fn trace_route(sender: Point, receiver: Point, segments: [Segment]) -> Connection {
  :routed(route_along(runs_of(segments), sender, receiver) catch fault { return :faulty(fault) })
}

// Reversing any of the segments, and then putting them in any order, gives the same route, or the
// same fault at the same place.
pub proof fn listing_is_ignored(
  sender: Point,
  receiver: Point,
  listed: [Segment],
  flipped: [Segment],
  shuffled: [Segment],
) {
  require geometry.has_same_ends(listed, flipped), is_permutation(flipped, shuffled)

  claim if trace_route(sender, receiver, listed) returns connection {
    trace_route(sender, receiver, shuffled) == connection
  }

  geometry.one_standard_listing(listed, flipped, shuffled)
}

fn route_along(runs: [Run], sender: Point, receiver: Point) -> Route {
  var wiring = Wiring.of(runs)
  start = wiring.attach_pad(sender, runs)
  goal = wiring.attach_pad(receiver, runs)

  node_count = runs.size + wiring.spots.size
  is_reached = wiring.forest.joined_to(start, node_count)
  if not is_reached[goal] {
    fail Fault.gap(nearest_end(runs, is_reached, receiver) else sender)
  }

  for index, run in runs {
    if not is_reached[index] { fail Fault.loose(run.from) }
  }

  // With no loops, that's the only path there is.
  nodes = wiring.forest.trail(start, goal, node_count)
  spots = wiring.spots.keys()
  Route {
    corners: nodes.filter(node => node >= runs.size).map(node => spots[node - runs.size].point),
  }
}

fn nearest_end(runs: [Run], is_reached: [Bool], receiver: Point) -> Point? {
  var ends = List<Point>()
  for index, run in runs {
    if is_reached[index] { ends.extend([run.from, run.to]) }
  }

  ends.min_by(end => end.distance_to(receiver))
}

// A graph with no cycles, which links each run to the spots where it meets a pad or another run.
// The runs are its first nodes, and the spots come after them.
type Wiring { run_count: Size, spots: Map<Spot, Size> = Map(), forest: Forest = Forest.new() }

// This fails at the first loop, so a dense mesh never has all of its crossings worked out.
fn Wiring.of(runs: [Run]) -> Wiring {
  var wiring = Wiring { run_count: runs.size }
  for index, run in runs {
    for later in index + 1..runs.size {
      if runs[later].from.x > run.to.x { break }  // The rest start further right still.

      spot = run.meeting(runs[later]) else continue
      wiring.link(index, spot)
      wiring.link(later, spot)
    }
  }

  wiring
}

// Returns the pad's node. A pad can be anywhere along a run.
fn Wiring.attach_pad(edit self, pad: Point, runs: [Run]) -> Size {
  for index, run in runs {
    if run.has(pad) { @link(index, Spot.at(pad)) }
  }

  @node_at(Spot.at(pad))
}

fn Wiring.node_at(edit self, spot: Spot) -> Size {
  next = @run_count + @spots.size
  @spots.get_or_insert(spot, next)
}

fn Wiring.link(edit self, run: Size, spot: Spot) {
  node = @node_at(spot)
  if not @forest.link(run, node) { fail Fault.looped(spot.point) }
}
