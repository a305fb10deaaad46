// Traces a connection from its sender to each of its receivers.
part proofs/dead_ends

import ./board { Part }
import ./breaks { locate_break }
import ./geometry { Point, Run, Segment, Spot, runs_of }
import ./part_delays { PartsDelay, delay_along, places_on }
import ./sections { Section, sections_of }
import ./ways { Stop, Way, are_joined, are_the_cut_off, has_loop, is_all_joined, pad }
import ./wiring { Reach, Wiring }

// Each fault has a place for the designer to look.
pub type Fault =
  | gap(Point, List<Size>)  // The sender's copper stops here, short of these receivers, by index.
  | loose(Point)            // The receivers are reached, but the copper here isn't.
  | looped(Point)           // This is on a loop.

// The sender, each place where the signal turns or changes layer, and the receiver. A branch that
// the signal only passes adds no corner, so it can't even change how a length is rounded. Nor
// does a part, and `parts_delay` is the total for those that the route passes.
pub data Route { corners: List<Point>, parts_delay: PartsDelay = 0 }

pub fn Route.legs(self) -> List<Segment> {
  List.filled_by(@corners.size - 1, i => Segment { from: @corners[i], to: @corners[i + 1] })
}

pub fn Route.length_nm(self) -> Int { @legs().sum(leg => leg.from.distance_to(leg.to)) }

// A sound connection has a route to each receiver, in the order that they were given.
pub type Connection = routed(List<Route>, List<Section>) | faulty(Fault)

// Just one of these cases can be true of any copper.
pub spec fn Connection.is_true_of(
  self,
  runs: [Run],
  sender: Point,
  receivers: [Point],
  parts: [Part],
) -> Bool {
  is_through = every receiver in receivers { are_joined(runs, pad(sender), pad(receiver)) }
  match self {
    :faulty(:looped(_)) => has_loop(runs)
    :faulty(:gap(_, missed)) =>
      not has_loop(runs) and not is_through and are_the_cut_off(missed, runs, sender, receivers)
    :faulty(:loose(_)) => not has_loop(runs) and is_through and not is_all_joined(runs, pad(sender))
    :routed(routes, _) => not has_loop(runs)
      and is_through
      and is_all_joined(runs, pad(sender))
      and routes.size == receivers.size
      and every i, route in routes { route.is_only_way(runs, sender, receivers[i], parts) }
  }
}

pub spec fn Route.is_only_way(
  self,
  runs: [Run],
  sender: Point,
  receiver: Point,
  parts: [Part],
) -> Bool {
  every way: Way {
    if ways.leads(runs, way.stops, pad(sender), pad(receiver)) {
      @corners == ways.corners_of(way.stops)
        and @parts_delay.units == ways.delay_of_parts(runs, way.stops, parts)
    }
  }
}

pub fn trace_routes(
  sender: Point,
  receivers: [Point],
  segments: [Segment],
  parts: [Part] = [],
) -> Connection {
  // Every loop and gap is found, and none is reported that isn't there.
  claim runs_of(segments) returns _
    and result.is_true_of(runs_of(segments), sender, receivers, parts)

  runs = runs_of(segments)
  wiring = Wiring.of(runs, sender, receivers) catch e { return :faulty(:looped(e.through)) }
  if break_in(wiring, runs, sender, receivers) is some(fault) { return :faulty(fault) }

  trails = wiring.trails(sender, receivers)
  places = places_on(runs, parts)
  routes = trails.map(trail => Route {
    corners: wiring.corners_on(trail),
    parts_delay: delay_along(wiring, trail, parts, places),
  })

  :routed(routes, sections_of(trails, node => wiring.spot_at(node)))
}

// A gap is reported ahead of loose copper.
fn break_in(wiring: Wiring, runs: [Run], sender: Point, receivers: [Point]) -> Fault? {
  proved require wiring.runs == runs, wiring.is_finished(sender, receivers), not has_loop(runs)

  claim if result is some(fault) {
    Connection.faulty(fault).is_true_of(runs, sender, receivers, [])
  } else {
    is_all_joined(runs, pad(sender))
      and every receiver in receivers { are_joined(runs, pad(sender), pad(receiver)) }
  }

  Reach { is_joined, missed } = wiring.reach(sender, receivers)
  if missed.is_empty() and not is_joined.has(false) { return none }

  pads = missed.map(index => receivers[index])
  place = locate_break(runs, is_joined, wiring.junctions(), sender, pads)
  if missed.is_empty() { :loose(place) } else { :gap(place, missed) }
}

// Reversing any of the segments, and then putting them in any order, gives the same routes, or the
// same fault at the same place.
pub proof fn listing_is_ignored(
  sender: Point,
  receivers: [Point],
  listed: [Segment],
  flipped: [Segment],
  shuffled: [Segment],
  parts: [Part],
) {
  require geometry.has_same_ends(listed, flipped), is_permutation(flipped, shuffled)

  claim if trace_routes(sender, receivers, listed, parts) returns connection {
    trace_routes(sender, receivers, shuffled, parts) == connection
  }

  geometry.one_standard_listing(listed, flipped, shuffled)
}

// Other parts, or none, give the same fault, or the same corners and sections. The same parts in
// another order change nothing at all.
pub proof fn parts_only_add_delay(
  sender: Point,
  receivers: [Point],
  segments: [Segment],
  parts: [Part],
  others: [Part],
) {
  claim if trace_routes(sender, receivers, segments, parts) returns a
      and trace_routes(sender, receivers, segments, others) returns b {
    a.has_the_shape_of(b) and if is_permutation(parts, others) { a == b }
  }
}

pub spec fn Connection.has_the_shape_of(self, other: Connection) -> Bool {
  match self {
    :faulty(_) => self == other
    :routed(routes, sections) => other is :routed(other_routes, other_sections)
      and other_sections == sections
      and other_routes.size == routes.size
      and every i, route in routes { route.corners == other_routes[i].corners }
  }
}

// Whatever copper is added to a sound connection, and whatever parts are put on the new copper, its
// routes stay exactly as they were, unless there's now a loop or loose copper. A dead end is
// neither, so it never adds to a delay.
pub proof fn dead_ends_are_ignored(
  sender: Point,
  receivers: [Point],
  segments: [Segment],
  more: [Segment],
  parts: [Part],
  added: [Part],
  all_parts: [Part],
) {
  require every segment in segments { more.has(segment) }
  require all_parts == parts + added
  require every part in added { not geometry.is_copper(Spot.at(part.at), segments) }

  claim if trace_routes(sender, receivers, segments, parts) returns :routed(routes, _)
      and trace_routes(sender, receivers, more, all_parts) returns connection {
    (connection is :routed(after, _) and after == routes)
      or has_loop(runs_of(more))
      or not is_all_joined(runs_of(more), pad(sender))
  }

  if trace_routes(sender, receivers, segments, parts) returns :routed(routes, _)
      and trace_routes(sender, receivers, more, all_parts) returns _ {
    (runs, longer) = (runs_of(segments), runs_of(more))
    prove every i, route in routes { route.is_a_way(longer, sender, receivers[i], all_parts) } by {
      route_survives(route, sender, receivers[i], runs, segments, longer, more, parts, added)
    }
  }
}

// A sound connection's route to a receiver is what it would be if that were its only receiver.
pub proof fn other_receivers_are_ignored(
  sender: Point,
  receivers: [Point],
  index: Size,
  segments: [Segment],
  parts: [Part],
) {
  require index < receivers.size

  claim if trace_routes(sender, receivers, segments, parts) returns :routed(routes, _)
      and trace_routes(sender, [receivers[index]], segments, parts) returns alone {
    alone is :routed(only, _) and only == [routes[index]]
  }
}
