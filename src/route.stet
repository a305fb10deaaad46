// Traces a connection from its sender to each of its receivers.
part proofs/wiring, proofs/dead_ends

import ./board { Part, Picoseconds }
import ./breaks { locate_break }
import ./forest { Forest }
import ./geometry { Point, Run, Segment, Spot, runs_of }
import ./sections { Section, sections_of }
import ./ways { Stop, Way, are_joined, has_loop, is_all_joined, pad }

// Each fault has a place for the designer to look.
pub type Fault =
  | gap(Point, List<Size>)  // The sender's copper stops here, short of these receivers, by index.
  | loose(Point)            // The receivers are reached, but the copper here isn't.
  | looped(Point)           // This is on a loop.

// The sender, each place where the signal turns or changes layer, and the receiver. A branch that
// the signal only passes adds no corner, so it can't even change how a length is rounded. Nor
// does a part, and `parts_delay` is the total for those that the route passes.
pub data Route { corners: List<Point>, parts_delay: PartsDelay = 0 }
pub type PartsDelay = Picoseconds where 0 <= it

pub fn Route.legs(self) -> List<Segment> {
  List.filled_by(@corners.size - 1, i => Segment { from: @corners[i], to: @corners[i + 1] })
}

pub fn Route.length_nm(self) -> Int { @legs().sum(leg => leg.from.distance_to(leg.to)) }

// A sound connection has a route to each receiver, in the order that they were given.
pub type Connection = routed(List<Route>, List<Section>) | faulty(Fault)

// Just one of these cases can be true of any copper.
pub spec fn Connection.is_true_of(
  self,
  runs: [Run],
  sender: Point,
  receivers: [Point],
  parts: [Part],
) -> Bool {
  is_through = every receiver in receivers { are_joined(runs, pad(sender), pad(receiver)) }
  match self {
    :faulty(:looped(_)) => has_loop(runs)
    :faulty(:gap(_, missed)) =>
      not has_loop(runs) and not is_through and are_the_cut_off(missed, runs, sender, receivers)
    :faulty(:loose(_)) => not has_loop(runs) and is_through and not is_all_joined(runs, pad(sender))
    :routed(routes, _) => not has_loop(runs)
      and is_through
      and is_all_joined(runs, pad(sender))
      and routes.size == receivers.size
      and every i, route in routes { route.is_only_way(runs, sender, receivers[i], parts) }
  }
}

// `missed` has each receiver that isn't joined to the sender, in their order, and no other.
pub spec fn are_the_cut_off(
  missed: [Size],
  runs: [Run],
  sender: Point,
  receivers: [Point],
) -> Bool {
  (every i in 1..missed.size { missed[i - 1] < missed[i] })
    and (every index in missed { index < receivers.size })
    and every index, receiver in receivers {
      missed.has(index) == not are_joined(runs, pad(sender), pad(receiver))
    }
}

pub spec fn Route.is_only_way(
  self,
  runs: [Run],
  sender: Point,
  receiver: Point,
  parts: [Part],
) -> Bool {
  every way: Way {
    if ways.leads(runs, way.stops, pad(sender), pad(receiver)) {
      @corners == ways.corners_of(way.stops)
        and @parts_delay.units == ways.delay_of_parts(runs, way.stops, parts)
    }
  }
}

pub fn trace_routes(
  sender: Point,
  receivers: [Point],
  segments: [Segment],
  parts: [Part] = [],
) -> Connection {
  // Every loop and gap is found, and none is reported that isn't there.
  claim runs_of(segments) returns _
    and result.is_true_of(runs_of(segments), sender, receivers, parts)

  runs = runs_of(segments)
  found = trails_along(runs, sender, receivers) catch fault { return :faulty(fault) }
  places = places_on(runs, parts)
  :routed(found.trails.map(nodes => found.wiring.route_on(nodes, parts, places)), found.sections)
}

// Reversing any of the segments, and then putting them in any order, gives the same routes, or the
// same fault at the same place.
pub proof fn listing_is_ignored(
  sender: Point,
  receivers: [Point],
  listed: [Segment],
  flipped: [Segment],
  shuffled: [Segment],
  parts: [Part],
) {
  require geometry.has_same_ends(listed, flipped), is_permutation(flipped, shuffled)

  claim if trace_routes(sender, receivers, listed, parts) returns connection {
    trace_routes(sender, receivers, shuffled, parts) == connection
  }

  geometry.one_standard_listing(listed, flipped, shuffled)
}

// Other parts, or none, give the same fault, or the same corners and sections. The same parts in
// another order change nothing at all.
pub proof fn parts_only_add_delay(
  sender: Point,
  receivers: [Point],
  segments: [Segment],
  parts: [Part],
  others: [Part],
) {
  claim if trace_routes(sender, receivers, segments, parts) returns a
      and trace_routes(sender, receivers, segments, others) returns b {
    a.has_the_shape_of(b) and if is_permutation(parts, others) { a == b }
  }
}

pub spec fn Connection.has_the_shape_of(self, other: Connection) -> Bool {
  match self {
    :faulty(_) => self == other
    :routed(routes, sections) => other is :routed(other_routes, other_sections)
      and other_sections == sections
      and other_routes.size == routes.size
      and every i, route in routes { route.corners == other_routes[i].corners }
  }
}

// Whatever copper is added to a sound connection, and whatever parts are put on the new copper, its
// routes stay exactly as they were, unless there's now a loop or loose copper. A dead end is
// neither, so it never adds to a delay.
pub proof fn dead_ends_are_ignored(
  sender: Point,
  receivers: [Point],
  segments: [Segment],
  more: [Segment],
  parts: [Part],
  added: [Part],
  all_parts: [Part],
) {
  require every segment in segments { more.has(segment) }
  require all_parts == parts + added
  require every part in added { not geometry.is_copper(Spot.at(part.at), segments) }

  claim if trace_routes(sender, receivers, segments, parts) returns :routed(routes, _)
      and trace_routes(sender, receivers, more, all_parts) returns connection {
    (connection is :routed(after, _) and after == routes)
      or has_loop(runs_of(more))
      or not is_all_joined(runs_of(more), pad(sender))
  }

  if trace_routes(sender, receivers, segments, parts) returns :routed(routes, _)
      and trace_routes(sender, receivers, more, all_parts) returns _ {
    (runs, longer) = (runs_of(segments), runs_of(more))
    prove every i, route in routes { route.is_a_way(longer, sender, receivers[i], all_parts) } by {
      route_survives(route, sender, receivers[i], runs, segments, longer, more, parts, added)
    }
  }
}

// A sound connection's route to a receiver is what it would be if that were its only receiver.
pub proof fn other_receivers_are_ignored(
  sender: Point,
  receivers: [Point],
  index: Size,
  segments: [Segment],
  parts: [Part],
) {
  require index < receivers.size

  claim if trace_routes(sender, receivers, segments, parts) returns :routed(routes, _)
      and trace_routes(sender, [receivers[index]], segments, parts) returns alone {
    alone is :routed(only, _) and only == [routes[index]]
  }
}

// The one trail through the wiring to each receiver. Parts play no role in finding it.
data Tracing { wiring: Wiring, trails: List<List<Int>>, sections: List<Section> }

fn trails_along(runs: [Run], sender: Point, receivers: [Point]) -> Tracing {
  proved require geometry.are_apart(runs)

  claim if succeeds {
    not has_loop(runs)
      and is_all_joined(runs, pad(sender))
      and result.wiring.runs == runs
      and result.trails.size == receivers.size
      and every i, receiver in receivers {
        are_joined(runs, pad(sender), pad(receiver))
          and result.wiring.is_only_trail(result.trails[i], sender, receiver)
      }
  }

  claim if fails fault {
    Connection.faulty(fault).is_true_of(runs, sender, receivers, [])
  }

  var wiring = Wiring.of(runs)
  start = wiring.attach_pad(sender, runs)
  goals = wiring.attach_pads(receivers, runs)
  proof finished_wiring_tells_all(wiring, pad(sender), pad(sender))
  prove every i, receiver in receivers {
    are_joined(runs, pad(sender), pad(receiver))
      == forest.are_joined(wiring.forest.links, start, goals[i])
  } by {
    joined_alike(wiring, pad(sender), pad(receiver))
  }

  is_reached = wiring.forest.joined_to(start, wiring.node_count())
  missed = unreached(goals, is_reached)
  prove are_the_cut_off(missed, runs, sender, receivers)
  prove is_all_joined(runs, pad(sender)) == not is_reached[..runs.size].has(false)

  if not missed.is_empty() or is_reached[..runs.size].has(false) {
    pads = missed.map(index => receivers[index])
    place = locate_break(runs, is_reached, wiring.junctions(), sender, pads)
    if missed.is_empty() { fail Fault.loose(place) }
    fail Fault.gap(place, missed)
  }

  // With no loops, those are the only paths there are.
  trails = wiring.forest.trails(start, goals, wiring.node_count())
  prove every i, nodes in trails { wiring.is_only_trail(nodes, sender, receivers[i]) } by {
    trail_is_the_only_way(wiring, nodes, pad(sender), pad(receivers[i]))
  }

  sections = sections_of(trails, node => wiring.spot_at(node))
  Tracing { wiring, trails, sections }
}

// The index of each of these nodes that isn't reached.
fn unreached(nodes: [Size], is_reached: [Bool]) -> List<Size> {
  require every node in nodes { node < is_reached.size }

  claim every i in 1..result.size { result[i - 1] < result[i] }
  claim every index in result { index < nodes.size }
  claim every index, node in nodes { result.has(index) == not is_reached[node] }

  var found = List<Size>()
  for index, node in nodes {
    if not is_reached[node] { found.push(index) }
  }

  found
}

// A graph with no cycles, which links each run to the spots where it meets a pad or another run.
// The runs are its first nodes, and the spots come after them.
type Wiring {
  runs: ProofOnly<List<Run>>,
  run_count: Size,
  spots: Map<Spot, Size> = Map(),
  forest: Forest = Forest.new(),
}
  claim @run_count == @runs.size
  claim every i, entry in @spots.entry_list() { entry.value == @run_count + i }
  claim every link in @forest.links {
    0 <= link.0 < @run_count <= link.1 < @run_count + @spots.size
      and @runs[link.0].holds(@spots.entry_list()[link.1 - @run_count].key)
  }

fn Wiring.node_count(self) -> Size { @run_count + @spots.size }

fn Wiring.spot_at(self, node: Int) -> Spot { @spots.key_at(node - @run_count) }

// This fails at the first loop, so a dense mesh never has all of its crossings worked out.
fn Wiring.of(runs: [Run]) -> Wiring {
  proved require geometry.are_apart(runs)

  claim if succeeds { result.runs == runs and result.has_all_meetings() }
  claim if fails fault { fault is :looped(_) and has_loop(runs) }

  var wiring = Wiring { runs: proof_only(runs), run_count: runs.size }
  for index in 0..runs.size {
    invariant wiring.runs == runs
    invariant every i in 0..index {
      every j in i + 1..runs.size { wiring.has_meeting(i, j) }
    }

    spec before = wiring
    wiring.link_to_later_runs(index, runs)
    prove every i in 0..index {
      every j in i + 1..runs.size { wiring.has_meeting(i, j) }
    } by {
      prove before.has_meeting(i, j)
    }
  }

  wiring
}

fn Wiring.link_to_later_runs(edit self, index: Size, runs: [Run]) {
  proved require @runs == runs, geometry.are_apart(runs), index < runs.size

  claim if succeeds {
    @extends(old self) and every j in index + 1..runs.size { @has_meeting(index, j) }
  }

  claim if fails fault { fault is :looped(_) and has_loop(runs) }

  run = runs[index]
  for later in index + 1..runs.size {
    invariant @extends(old self)
    invariant every j in index + 1..later { @has_meeting(index, j) }

    // The rest start further right still.
    if runs[later].from.x > run.to.x {
      prove every j in later..runs.size { @has_meeting(index, j) } by {
        prove runs[j].from.x > run.to.x
      }

      break
    }

    prove not run.continues(runs[later])
    spot = run.meeting(runs[later]) else continue
    spec before = self
    @link(index, spot)
    @link(later, spot)
    prove @extends(before)
    prove every j in index + 1..later { @has_meeting(index, j) } by {
      prove before.has_meeting(index, j)
    }

    prove @has_meeting(index, later)
  }
}

// Returns the pad's node. A pad can be anywhere along a run.
fn Wiring.attach_pad(edit self, point: Point, runs: [Run]) -> Size {
  proved require @runs == runs

  claim if succeeds {
    @extends(old self) and @is_end(pad(point)) and result == @node_of(pad(point))
  }

  claim if fails fault { fault is :looped(_) and has_loop(runs) }

  for index, run in runs {
    invariant @extends(old self)
    invariant every i in 0..index {
      if runs[i].holds(Spot.at(point)) { @has_link(i, Spot.at(point)) }
    }

    if run.has(point) { @link(index, Spot.at(point)) }
  }

  @node_at(Spot.at(point))
}

fn Wiring.attach_pads(edit self, points: [Point], runs: [Run]) -> List<Size> {
  proved require @runs == runs

  claim if succeeds {
    @extends(old self)
      and result.size == points.size
      and every i, point in points { @is_end(pad(point)) and result[i] == @node_of(pad(point)) }
  }

  claim if fails fault { fault is :looped(_) and has_loop(runs) }

  var nodes = List<Size>()
  for point in points { nodes.push(@attach_pad(point, runs)) }
  nodes
}

fn Wiring.node_at(edit self, spot: Spot) -> Size {
  claim @extends(old self) and @spots.get(spot) == result

  next = @node_count()
  @spots.get_or_insert(spot, next)
}

fn Wiring.link(edit self, run: Size, spot: Spot) {
  proved require ways.lies_on(@runs, :spot(spot), :run(run))

  claim if succeeds { @extends(old self) and @has_link(run, spot) }
  claim if fails fault { fault is :looped(_) and has_loop(old @runs) }

  node = @node_at(spot)
  spec before = self
  if not @forest.link(run, node) {
    proof refused_link_is_a_loop(before, run, spot)
    fail Fault.looped(spot.point)
  }
}

// The spots where two or more runs meet.
fn Wiring.junctions(self) -> Set<Spot> {
  var run_counts = List.filled(@node_count(), 0)
  for (_, node) in @forest.links { run_counts[node] += 1 }

  var found = Set<Spot>()
  for spot, node in @spots {
    if run_counts[node] > 1 { found.add(spot) }
  }

  found
}

fn Wiring.route_on(self, nodes: [Int], parts: [Part], places: [List<Point>]) -> Route {
  proved require are_places_of(places, @runs, parts)

  spec stops = nodes.map(node => @stop_at(node))
  claim result.corners == ways.corners_of(stops)
  claim result.parts_delay.units == ways.delay_of_parts(@runs, stops, parts)

  passed = @places_passed(nodes, places)
  prove every part in parts { passed.has(part.at) == ways.passes(@runs, stops, part.at) }

  units = parts.sum(part => if passed.has(part.at) { part.delay.units } else { 0 })
  Route { corners: @corners_on(nodes), parts_delay: Picoseconds.units(units) }
}

fn Wiring.corners_on(self, nodes: [Int]) -> List<Point> {
  claim result == ways.corners_of(nodes.map(node => @stop_at(node)))

  var corners = List<Point>()
  for node in nodes {
    if node >= @run_count { corners.push(@spot_at(node).point) }
  }

  corners
}

// For each run, the places on it that have a part.
fn places_on(runs: [Run], parts: [Part]) -> List<List<Point>> {
  claim are_places_of(result, runs, parts)

  places = parts.map(part => part.at)
  runs.map(run => places.filter(place => run.has(place)))
}

// A route only uses a run from the spot where it enters to the one where it leaves. Those are
// exact, and its corners aren't.
fn Wiring.places_passed(self, nodes: [Int], places: [List<Point>]) -> Set<Point> {
  claim every point: Point {
    result.has(point) == any i in 0..nodes.size { @finds_at(nodes, places, i, point) }
  }

  var passed = Set<Point>()
  for i in 1..nodes.size - 1 {
    invariant every point: Point {
      passed.has(point) == any j in 0..i { @finds_at(nodes, places, j, point) }
    }

    if nodes[i] >= @run_count { continue }
    spec before = passed
    for done, place in places[nodes[i]] {
      invariant every point: Point {
        passed.has(point)
          == (before.has(point)
            or (places[nodes[i]][..done].has(point) and @finds_at(nodes, places, i, point)))
      }

      if place.is_between(@spot_at(nodes[i - 1]), @spot_at(nodes[i + 1])) { passed.add(place) }
    }
  }

  passed
}
