// Why the trails through a Wiring are the ways along its copper.
part of wiring

pub spec fn Wiring.stop_at(self, node: Int) -> Stop {
  if @spots.entry_list().get(node - @run_count) is some(entry) {
    :spot(entry.key)
  } else {
    :run(node)
  }
}

spec fn Wiring.node_of(self, stop: Stop) -> Int {
  match stop {
    :run(index) => index
    :spot(spot) => @spots.get(spot) else -1
  }
}

spec fn Wiring.has_stop(self, stop: Stop) -> Bool {
  match stop {
    :run(index) => 0 <= index < @run_count
    :spot(spot) => @spots.has(spot)
  }
}

spec fn Wiring.has_link(self, index: Int, spot: Spot) -> Bool {
  @spots.get(spot) is some(node) and @forest.links.has((index, node))
}

spec fn Wiring.extends(self, earlier: Wiring) -> Bool {
  @runs == earlier.runs
    and (every spot, node in earlier.spots { @spots.get(spot) == node })
    and every link in earlier.forest.links { @forest.links.has(link) }
}

spec fn Wiring.has_meeting(self, i: Int, j: Int) -> Bool {
  0 <= i < j < @runs.size and every spot: Spot {
    if @runs[i].holds(spot) and @runs[j].holds(spot) { @has_link(i, spot) and @has_link(j, spot) }
  }
}

spec fn Wiring.has_all_meetings(self) -> Bool {
  every j in 0..@runs.size {
    every i in 0..j { @has_meeting(i, j) }
  }
}

// The stop is a node, with a link for all that it touches.
spec fn Wiring.is_end(self, stop: Stop) -> Bool {
  @has_stop(stop)
    and (if stop is :spot(spot) {
      every i, run in @runs {
        if run.holds(spot) { @has_link(i, spot) }
      }
    })
}

// Every meeting of two runs has been linked, and so has every pad.
pub spec fn Wiring.is_finished(self, sender: Point, receivers: [Point]) -> Bool {
  @has_all_meetings()
    and @is_end(pad(sender))
    and every receiver in receivers { @is_end(pad(receiver)) }
}

proof fn trail_is_a_way(wiring: Wiring, nodes: [Int]) {
  require forest.is_trail(wiring.forest.links, nodes)

  claim ways.is_way(wiring.runs, nodes.map(node => wiring.stop_at(node)))
}

// A spot in the middle of a way is where two runs meet, so it's a node.
proof fn spot_is_linked(wiring: Wiring, stops: [Stop], at: Int, beside: Int) {
  require wiring.has_all_meetings(), ways.is_way(wiring.runs, stops)
  require wiring.is_end(stops[0]), wiring.is_end(stops[stops.size - 1])
  require 0 <= at < stops.size, 0 <= beside < stops.size, (at - beside).abs() == 1
  require ways.lies_on(wiring.runs, stops[at], stops[beside])

  claim stops[at] is :spot(spot) and stops[beside] is :run(index) and wiring.has_link(index, spot)
}

proof fn way_is_a_trail(wiring: Wiring, stops: [Stop], from: Stop, to: Stop) {
  require wiring.has_all_meetings(),
    ways.leads(wiring.runs, stops, from, to),
    wiring.is_end(from),
    wiring.is_end(to)

  spec nodes = stops.map(stop => wiring.node_of(stop))
  claim forest.leads(wiring.forest.links, nodes, wiring.node_of(from), wiring.node_of(to))
  claim nodes.map(node => wiring.stop_at(node)) == stops

  prove every i in 1..stops.size {
    wiring.has_stop(stops[i]) and forest.are_linked(wiring.forest.links, nodes[i - 1], nodes[i])
  } by {
    if ways.lies_on(wiring.runs, stops[i], stops[i - 1]) {
      spot_is_linked(wiring, stops, i, i - 1)
    } else {
      spot_is_linked(wiring, stops, i - 1, i)
    }
  }
}

proof fn joined_alike(wiring: Wiring, from: Stop, to: Stop) {
  require wiring.has_all_meetings(), wiring.is_end(from), wiring.is_end(to)

  spec start = wiring.node_of(from)
  spec goal = wiring.node_of(to)
  claim ways.are_joined(wiring.runs, from, to)
    == forest.are_joined(wiring.forest.links, start, goal)

  prove every way: Way {
    if ways.leads(wiring.runs, way.stops, from, to) {
      forest.are_joined(wiring.forest.links, start, goal)
    }
  } by {
    way_is_a_trail(wiring, way.stops, from, to)
  }

  prove every trail: forest.Trail {
    if forest.leads(wiring.forest.links, trail.nodes, start, goal) {
      ways.are_joined(wiring.runs, from, to)
    }
  } by {
    trail_is_a_way(wiring, trail.nodes)
  }
}

proof fn refused_link_is_a_loop(wiring: Wiring, index: Int, spot: Spot) {
  spec node = wiring.node_of(:spot(spot))

  require ways.lies_on(wiring.runs, :spot(spot), :run(index)), wiring.spots.has(spot)
  require not wiring.has_link(index, spot), forest.are_joined(wiring.forest.links, index, node)

  claim ways.has_loop(wiring.runs)

  prove every trail: forest.Trail {
    if forest.leads(wiring.forest.links, trail.nodes, index, node) { ways.has_loop(wiring.runs) }
  } by {
    nodes = trail.nodes
    trail_is_a_way(wiring, nodes)
    stops = nodes.map(one => wiring.stop_at(one))
    way = Way { stops: stops + [:run(index)] }
    prove ways.is_way(wiring.runs, way.stops)
  }
}

proof fn finished_wiring_has_no_loop(wiring: Wiring) {
  require wiring.has_all_meetings()

  claim not ways.has_loop(wiring.runs)

  prove every way: Way { not ways.is_loop(wiring.runs, way.stops) } by {
    way_is_a_trail(wiring, way.stops, way.stops[0], way.stops[0])
    forest.trail_is_no_loop(wiring.forest.links, way.stops.map(stop => wiring.node_of(stop)))
  }
}

proof fn trail_is_the_only_way(wiring: Wiring, nodes: [Int], from: Stop, to: Stop) {
  require wiring.has_all_meetings(), wiring.is_end(from), wiring.is_end(to)
  require forest.leads(wiring.forest.links, nodes, wiring.node_of(from), wiring.node_of(to))

  claim every way: Way {
    if ways.leads(wiring.runs, way.stops, from, to) {
      way.stops == nodes.map(node => wiring.stop_at(node))
    }
  } by {
    way_is_a_trail(wiring, way.stops, from, to)
    forest.only_one_trail(
      wiring.forest.links,
      nodes,
      way.stops.map(stop => wiring.node_of(stop)),
      wiring.node_of(from),
      wiring.node_of(to),
    )
  }
}

pub spec fn Wiring.is_only_trail(self, nodes: [Int], sender: Point, receiver: Point) -> Bool {
  every way: Way {
    if ways.leads(@runs, way.stops, pad(sender), pad(receiver)) {
      way.stops == nodes.map(node => @stop_at(node))
    }
  }
}
