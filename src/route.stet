// Traces a connection from its sender to its receiver.
part proofs/wiring, proofs/dead_ends

import ./forest { Forest }
import ./geometry { Point, Run, Segment, Spot, runs_of }
import ./ways { Stop, Way, are_joined, has_loop, is_all_joined, pad }

// Each fault has a place for the designer to look.
pub type Fault =
  | gap(Point)     // The receiver isn't reached. The sender's copper stops here.
  | loose(Point)   // The receiver is reached, but the copper that starts here isn't.
  | looped(Point)  // This is on a loop.

// The sender, each place where the signal turns or changes layer, and the receiver. A branch that
// the signal only passes adds no corner, so it can't even change how a length is rounded.
pub data Route { corners: List<Point> }

pub fn Route.legs(self) -> List<Segment> {
  List.filled_by(@corners.size - 1, i => Segment { from: @corners[i], to: @corners[i + 1] })
}

pub fn Route.length_nm(self) -> Int { @legs().sum(leg => leg.from.distance_to(leg.to)) }

pub type Connection = routed(Route) | faulty(Fault)

// Just one of these cases can be true of any copper.
pub spec fn Connection.is_true_of(self, runs: [Run], sender: Point, receiver: Point) -> Bool {
  is_through = are_joined(runs, pad(sender), pad(receiver))
  match self {
    :faulty(:looped(_)) => has_loop(runs)
    :faulty(:gap(_)) => not has_loop(runs) and not is_through
    :faulty(:loose(_)) => not has_loop(runs) and is_through and not is_all_joined(runs, pad(sender))
    :routed(route) => not has_loop(runs)
      and is_through
      and is_all_joined(runs, pad(sender))
      and every way: Way {
        if ways.leads(runs, way.stops, pad(sender), pad(receiver)) {
          route.corners == ways.corners_of(way.stops)
        }
      }
  }
}

pub fn trace_route(sender: Point, receiver: Point, segments: [Segment]) -> Connection {
  // Every loop and gap is found, and none is reported that isn't there.
  claim runs_of(segments) returns _ and result.is_true_of(runs_of(segments), sender, receiver)

  :routed(route_along(runs_of(segments), sender, receiver) catch fault { return :faulty(fault) })
}

// Reversing any of the segments, and then putting them in any order, gives the same route, or the
// same fault at the same place.
pub proof fn listing_is_ignored(
  sender: Point,
  receiver: Point,
  listed: [Segment],
  flipped: [Segment],
  shuffled: [Segment],
) {
  require geometry.has_same_ends(listed, flipped), is_permutation(flipped, shuffled)

  claim if trace_route(sender, receiver, listed) returns connection {
    trace_route(sender, receiver, shuffled) == connection
  }

  geometry.one_standard_listing(listed, flipped, shuffled)
}

// Whatever copper is added to a sound connection, its route stays exactly as it was, unless there's
// now a loop or loose copper. A dead end is neither, so it never adds to the delay.
pub proof fn dead_ends_are_ignored(
  sender: Point,
  receiver: Point,
  segments: [Segment],
  more: [Segment],
) {
  require every segment in segments { more.has(segment) }

  claim if trace_route(sender, receiver, segments) returns :routed(route)
      and trace_route(sender, receiver, more) returns connection {
    connection == :routed(route)
      or has_loop(runs_of(more))
      or not is_all_joined(runs_of(more), pad(sender))
  }

  if trace_route(sender, receiver, segments) returns :routed(route)
      and trace_route(sender, receiver, more) returns _ {
    route_survives(route, sender, receiver, runs_of(segments), segments, runs_of(more), more)
  }
}

fn route_along(runs: [Run], sender: Point, receiver: Point) -> Route {
  proved require geometry.are_apart(runs)

  claim if succeeds { Connection.routed(result).is_true_of(runs, sender, receiver) }
  claim if fails fault { Connection.faulty(fault).is_true_of(runs, sender, receiver) }

  var wiring = Wiring.of(runs)
  start = wiring.attach_pad(sender, runs)
  goal = wiring.attach_pad(receiver, runs)
  proof finished_wiring_tells_all(wiring, pad(sender), pad(receiver))

  node_count = runs.size + wiring.spots.size
  is_reached = wiring.forest.joined_to(start, node_count)
  if not is_reached[goal] {
    fail Fault.gap(wiring.tip_at_gap(runs, is_reached, receiver) else sender)
  }

  for index, run in runs {
    invariant every i in 0..index { is_reached[i] }

    if not is_reached[index] { fail Fault.loose(run.from) }
  }

  // With no loops, that's the only path there is.
  nodes = wiring.forest.trail(start, goal, node_count)
  proof trail_is_the_only_way(wiring, nodes, pad(sender), pad(receiver))
  Route { corners: wiring.corners_on(nodes) }
}

// A graph with no cycles, which links each run to the spots where it meets a pad or another run.
// The runs are its first nodes, and the spots come after them.
type Wiring {
  runs: ProofOnly<List<Run>>,
  run_count: Size,
  spots: Map<Spot, Size> = Map(),
  forest: Forest = Forest.new(),
}
  claim @run_count == @runs.size
  claim every i, entry in @spots.entry_list() { entry.value == @run_count + i }
  claim every link in @forest.links {
    0 <= link.0 < @run_count <= link.1 < @run_count + @spots.size
      and @runs[link.0].holds(@spots.entry_list()[link.1 - @run_count].key)
  }

// This fails at the first loop, so a dense mesh never has all of its crossings worked out.
fn Wiring.of(runs: [Run]) -> Wiring {
  proved require geometry.are_apart(runs)

  claim if succeeds { result.runs == runs and result.has_all_meetings() }
  claim if fails fault { fault is :looped(_) and has_loop(runs) }

  var wiring = Wiring { runs: proof_only(runs), run_count: runs.size }
  for index in 0..runs.size {
    invariant wiring.runs == runs
    invariant every i in 0..index {
      every j in i + 1..runs.size { wiring.has_meeting(i, j) }
    }

    spec before = wiring
    wiring.link_to_later_runs(index, runs)
    prove every i in 0..index {
      every j in i + 1..runs.size { wiring.has_meeting(i, j) }
    } by {
      prove before.has_meeting(i, j)
    }
  }

  wiring
}

fn Wiring.link_to_later_runs(edit self, index: Size, runs: [Run]) {
  proved require @runs == runs, geometry.are_apart(runs), index < runs.size

  claim if succeeds {
    @extends(old self) and every j in index + 1..runs.size { @has_meeting(index, j) }
  }

  claim if fails fault { fault is :looped(_) and has_loop(runs) }

  run = runs[index]
  for later in index + 1..runs.size {
    invariant @extends(old self)
    invariant every j in index + 1..later { @has_meeting(index, j) }

    // The rest start further right still.
    if runs[later].from.x > run.to.x {
      prove every j in later..runs.size { @has_meeting(index, j) } by {
        prove runs[j].from.x > run.to.x
      }

      break
    }

    prove not run.continues(runs[later])
    spot = run.meeting(runs[later]) else continue
    spec before = self
    @link(index, spot)
    @link(later, spot)
    prove @extends(before)
    prove every j in index + 1..later { @has_meeting(index, j) } by {
      prove before.has_meeting(index, j)
    }

    prove @has_meeting(index, later)
  }
}

// Returns the pad's node. A pad can be anywhere along a run.
fn Wiring.attach_pad(edit self, point: Point, runs: [Run]) -> Size {
  proved require @runs == runs

  claim if succeeds {
    @extends(old self) and @is_end(pad(point)) and result == @node_of(pad(point))
  }

  claim if fails fault { fault is :looped(_) and has_loop(runs) }

  for index, run in runs {
    invariant @extends(old self)
    invariant every i in 0..index {
      if runs[i].holds(Spot.at(point)) { @has_link(i, Spot.at(point)) }
    }

    if run.has(point) { @link(index, Spot.at(point)) }
  }

  @node_at(Spot.at(point))
}

fn Wiring.node_at(edit self, spot: Spot) -> Size {
  claim @extends(old self) and @spots.get(spot) == result

  next = @run_count + @spots.size
  @spots.get_or_insert(spot, next)
}

fn Wiring.link(edit self, run: Size, spot: Spot) {
  proved require ways.lies_on(@runs, :spot(spot), :run(run))

  claim if succeeds { @extends(old self) and @has_link(run, spot) }
  claim if fails fault { fault is :looped(_) and has_loop(old @runs) }

  node = @node_at(spot)
  spec before = self
  if not @forest.link(run, node) {
    proof refused_link_is_a_loop(before, run, spot)
    fail Fault.looped(spot.point)
  }
}

// The tip of the sender's copper that's nearest to the receiver or to an end of the copper that's
// cut off. It's none if the sender has no copper.
fn Wiring.tip_at_gap(self, runs: [Run], is_reached: [Bool], receiver: Point) -> Point? {
  var tips = List<Point>(), cut_off = Set<Point>()
  for index, run in runs {
    for end in [run.from, run.to] {
      if not is_reached[index] {
        cut_off.add(end)
      } else if not @spots.has(Spot.at(end)) {
        tips.push(end)  // Neither a pad nor another run meets it.
      }
    }
  }

  tips.min_by(tip => {
    var width = tip.distance_to(receiver)
    for end in cut_off { width = min(width, tip.distance_to(end)) }
    width
  })
}

fn Wiring.corners_on(self, nodes: [Int]) -> List<Point> {
  claim result == ways.corners_of(nodes.map(node => @stop_at(node)))

  spots = @spots.keys()
  var corners = List<Point>()
  for node in nodes {
    if node >= @run_count { corners.push(spots[node - @run_count].point) }
  }

  corners
}
