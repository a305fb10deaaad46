// Why a way along some copper is still there, with the same corners, when more is added.
part of route

spec fn moved(stop: Stop, runs: [Run], longer: [Run]) -> Stop {
  if stop is :run(index) and runs.get(index) is some(run) {
    :run(longer.find_where(other => other.includes(run)) else -1)
  } else {
    stop
  }
}

// Each of the runs is moved to one of `longer` that includes it.
spec fn are_kept_in(runs: [Run], longer: [Run]) -> Bool {
  every index, run in runs {
    moved(:run(index), runs, longer) is :run(at)
      and 0 <= at < longer.size
      and longer[at].includes(run)
  }
}

proof fn runs_are_kept(runs: [Run], segments: [Segment], longer: [Run], more: [Segment]) {
  require geometry.are_runs_of(runs, segments), geometry.are_runs_of(longer, more)
  require every segment in segments { more.has(segment) }

  claim are_kept_in(runs, longer)

  prove every index, run in runs {
    any other in longer { other.includes(run) }
  } by {
    geometry.run_is_included(runs, index, segments, longer, more)
  }
}

proof fn way_survives(
  stops: [Stop],
  runs: [Run],
  segments: [Segment],
  longer: [Run],
  more: [Segment],
) {
  require geometry.are_runs_of(runs, segments), geometry.are_runs_of(longer, more)
  require (every segment in segments { more.has(segment) }), ways.is_way(runs, stops)

  spec after = stops.map(stop => moved(stop, runs, longer))
  claim ways.is_way(longer, after)

  runs_are_kept(runs, segments, longer, more)

  prove every i in 1..stops.size {
    ways.lies_on(longer, after[i - 1], after[i]) or ways.lies_on(longer, after[i], after[i - 1])
  } by {
    still_lies_on(stops[i - 1], stops[i], runs, longer)
  }

  prove every i in 2..stops.size { after[i - 2] != after[i] } by {
    if stops[i - 2] is :run(a)
        and stops[i - 1] is :spot(spot)
        and stops[i] is :run(b)
        and after[i] is :run(at) {
      geometry.a_turn_stays_a_turn(runs, segments, a, b, spot, longer[at])
    }
  }
}

proof fn still_lies_on(a: Stop, b: Stop, runs: [Run], longer: [Run]) {
  require are_kept_in(runs, longer)

  claim if ways.lies_on(runs, a, b) {
    ways.lies_on(longer, moved(a, runs, longer), moved(b, runs, longer))
  }

  if ways.lies_on(runs, a, b)
      and a is :spot(spot)
      and b is :run(index)
      and moved(b, runs, longer) is :run(at) {
    geometry.holds_what_it_includes(longer[at], runs[index], spot)
  }
}

proof fn corners_stay(stops: [Stop], runs: [Run], longer: [Run]) {
  claim ways.corners_of(stops.map(stop => moved(stop, runs, longer))) == ways.corners_of(stops)
}

proof fn passes_the_same(stops: [Stop], runs: [Run], longer: [Run], i: Int, point: Point) {
  require ways.is_way(runs, stops)
  require are_kept_in(runs, longer)

  claim ways.passes_at(longer, stops.map(stop => moved(stop, runs, longer)), i, point)
    == ways.passes_at(runs, stops, i, point)

  if 0 < i < stops.size - 1
      and stops[i - 1] is :spot(from)
      and stops[i] is :run(index)
      and stops[i + 1] is :spot(to)
      and moved(stops[i], runs, longer) is :run(at)
      and point.lies_between(from, to) {
    geometry.holds_the_same_between(longer[at], runs[index], from, to, point)
  }
}

proof fn parts_stay(
  stops: [Stop],
  runs: [Run],
  segments: [Segment],
  longer: [Run],
  more: [Segment],
  parts: [Part],
  added: [Part],
) {
  require geometry.are_runs_of(runs, segments), geometry.are_runs_of(longer, more)
  require (every segment in segments { more.has(segment) }), ways.is_way(runs, stops)
  require every part in added {
    every run in runs { not run.holds(Spot.at(part.at)) }
  }

  spec after = stops.map(stop => moved(stop, runs, longer))
  claim ways.delay_of_parts(longer, after, parts + added) == ways.delay_of_parts(runs, stops, parts)

  runs_are_kept(runs, segments, longer, more)

  prove every point: Point {
    ways.passes(longer, after, point) == ways.passes(runs, stops, point)
  } by {
    prove every i in 0..stops.size {
      ways.passes_at(longer, after, i, point) == ways.passes_at(runs, stops, i, point)
    } by {
      passes_the_same(stops, runs, longer, i, point)
    }
  }

  // So the old parts count as they did, and the way passes none of the new ones.
  prove ways.delay_of_parts(longer, after, parts) == ways.delay_of_parts(runs, stops, parts)
  prove ways.delay_of_parts(longer, after, added) == 0
}

spec fn Route.is_a_way(self, runs: [Run], sender: Point, receiver: Point, parts: [Part]) -> Bool {
  any way: Way {
    ways.leads(runs, way.stops, pad(sender), pad(receiver))
      and ways.corners_of(way.stops) == @corners
      and ways.delay_of_parts(runs, way.stops, parts) == @parts_delay.units
  }
}

proof fn route_survives(
  route: Route,
  sender: Point,
  receiver: Point,
  runs: [Run],
  segments: [Segment],
  longer: [Run],
  more: [Segment],
  parts: [Part],
  added: [Part],
) {
  require geometry.are_runs_of(runs, segments), geometry.are_runs_of(longer, more)
  require every segment in segments { more.has(segment) }
  require every part in added {
    every run in runs { not run.holds(Spot.at(part.at)) }
  }

  require are_joined(runs, pad(sender), pad(receiver)),
    route.is_only_way(runs, sender, receiver, parts)

  spec is_kept = route.is_a_way(longer, sender, receiver, parts + added)
  claim is_kept

  prove every first: Way {
    if ways.leads(runs, first.stops, pad(sender), pad(receiver)) { is_kept }
  } by {
    way_survives(first.stops, runs, segments, longer, more)
    corners_stay(first.stops, runs, longer)
    parts_stay(first.stops, runs, segments, longer, more, parts, added)
  }
}
