// Decides which signals of a group arrive together.
import ./board { Group, Invalid, Signal }
import ./delays { Delay, Delays, exactly }
import ./geometry
import ./route { Fault, Route, trace_routes }

pub data Timing { route: Route, delay: Delay }
pub type Arrival = timed(Timing) | faulty(Fault)

// `lead` is how long before the group's latest signal this one arrives.
pub type Verdict = on_time(Timing, lead: Delay) | early(Timing, lead: Delay) | faulty(Fault)

pub fn Verdict.passes(self) -> Bool {
  claim result == not (self is :early(_, _) | :faulty(_))

  self is :on_time(_, _)
}

pub fn is_matched(verdicts: [Verdict]) -> Bool {
  claim result == every verdict in verdicts { verdict is :on_time(_, _) }

  verdicts.all(verdict => verdict.passes())
}

spec fn Verdict.arrival(self) -> Arrival {
  match self {
    :on_time(timing, _) | :early(timing, _) => :timed(timing)
    :faulty(fault) => :faulty(fault)
  }
}

// Returns a verdict for each of the group's signals.
pub fn check_group(group: Group, delays: Delays) -> List<Verdict> {
  // It only fails if a route lacks a delay, or is too long to add up.
  claim succeeds == every signal in group.signals { can_be_timed(signal, delays) }

  // A broken or looped connection is reported as that, and its group isn't matched.
  claim if succeeds {
    result.size == group.signals.size and every i, signal in group.signals {
      if trace_routes(signal.sender, [signal.receiver], signal.segments) is :faulty(fault) {
        result[i] == :faulty(fault) and not result[i].passes() and not is_matched(result)
      }
    }
  }

  // Every other signal is given its own route, and the sum of the user's delays along that route.
  claim if succeeds {
    every i, signal in group.signals {
      trace_routes(signal.sender, [signal.receiver], signal.segments) returns _
        and is_arrival_of(result[i].arrival(), signal, delays)
    }
  }

  // A signal passes just if its lead on the latest is within this group's own tolerance.
  spec tolerance = group.tolerance.units * 1_000_000
  claim if succeeds {
    every verdict in result {
      if verdict is :on_time(timing, lead) | :early(timing, lead) {
        is_latest(timing.delay.units + lead.units, result.map(one => one.arrival()))
          and verdict.passes() == (lead.units <= tolerance)
      }
    }
  }

  // Two signals that pass never arrive further apart than that.
  claim if succeeds {
    every a in result {
      every b in result {
        if a is :on_time(one, _) and b is :on_time(other, _) {
          one.delay.units - other.delay.units <= tolerance
        }
      }
    }
  }

  var arrivals = List<Arrival>()
  for done, signal in group.signals {
    invariant every one in group.signals[..done] {
      trace_routes(one.sender, [one.receiver], one.segments) returns _
    }

    invariant every i in 0..done { is_arrival_of(arrivals[i], group.signals[i], delays) }

    arrivals.push(arrival_of(signal, delays))
  }

  judge(arrivals, exactly(group.tolerance))
}

pub proof fn listing_is_ignored(group: Group, other: Group, delays: Delays) {
  require group.is_relisted_as(other)

  claim if check_group(group, delays) returns verdicts
      and check_group(other, delays) returns others {
    verdicts == others
  }

  if check_group(group, delays) returns verdicts and check_group(other, delays) returns others {
    prove every i in 0..verdicts.size { verdicts[i].arrival() == others[i].arrival() } by {
      one_arrival(
        group.signals[i],
        other.signals[i],
        verdicts[i].arrival(),
        others[i].arrival(),
        delays,
      )
    }

    prove verdicts.map(one => one.arrival()) == others.map(one => one.arrival())
  }
}

proof fn one_arrival(signal: Signal, other: Signal, a: Arrival, b: Arrival, delays: Delays) {
  require signal.is_relisted_as(other),
    trace_routes(signal.sender, [signal.receiver], signal.segments) returns _
  require is_arrival_of(a, signal, delays), is_arrival_of(b, other, delays)

  claim a == b

  prove every flipped: List<geometry.Segment> {
    if geometry.has_same_ends(signal.segments, flipped)
        and is_permutation(flipped, other.segments) {
      geometry.standard_listing(signal.segments) == geometry.standard_listing(other.segments)
    }
  } by {
    geometry.one_standard_listing(signal.segments, flipped, other.segments)
  }
}

// Some signal arrives at this time, and none after it.
spec fn is_latest(units: Int, arrivals: [Arrival]) -> Bool {
  (any arrival in arrivals { arrival is :timed(timing) and timing.delay.units == units })
    and every arrival in arrivals {
      if arrival is :timed(timing) { timing.delay.units <= units }
    }
}

pub spec fn can_be_timed(signal: Signal, delays: Delays) -> Bool {
  match trace_routes(signal.sender, [signal.receiver], signal.segments) {
    :faulty(_) => true
    :routed(routes) => every route in routes {
      delays.cover(route.corners) and delays.total(route.corners) <= Int.max_value()
    }
  }
}

spec fn is_arrival_of(arrival: Arrival, signal: Signal, delays: Delays) -> Bool {
  match trace_routes(signal.sender, [signal.receiver], signal.segments) {
    :faulty(fault) => arrival == :faulty(fault)
    :routed(routes) => arrival is :timed(timing)
      and routes == [timing.route]
      and timing.delay.units == delays.total(timing.route.corners)
  }
}

fn arrival_of(signal: Signal, delays: Delays) -> Arrival {
  claim succeeds == can_be_timed(signal, delays)
  claim trace_routes(signal.sender, [signal.receiver], signal.segments) returns _
  claim if succeeds { is_arrival_of(result, signal, delays) }

  match trace_routes(signal.sender, [signal.receiver], signal.segments) {
    :faulty(fault) => :faulty(fault)
    :routed(routes) => {
      route = routes[0]
      delay = delays.along(route) catch e {
        fail Invalid { message: "signal {signal.name}: {e.message}" }
      }

      :timed(Timing { route, delay })
    }
  }
}

fn judge(arrivals: [Arrival], tolerance: Delay) -> List<Verdict> {
  claim result.size == arrivals.size

  // Each verdict is about its own signal, and a lead that equals the tolerance passes.
  claim every i, arrival in arrivals {
    match result[i] {
      :faulty(fault) => arrival == :faulty(fault)
      :on_time(timing, lead) => arrival == :timed(timing) and lead <= tolerance
      :early(timing, lead) => arrival == :timed(timing) and lead > tolerance
    }
  }

  // No signal arrives more than the tolerance after one that passes.
  claim every verdict in result {
    if verdict is :on_time(timing, _) {
      every other in arrivals {
        if other is :timed(later) { later.delay - timing.delay <= tolerance }
      }
    }
  }

  // A signal is only called early if another one really does arrive that much later.
  claim every verdict in result {
    if verdict is :early(timing, lead) {
      any other in arrivals {
        other is :timed(later) and later.delay - timing.delay == lead
      }
    }
  }

  // A lead is measured from the latest arrival.
  claim result.map(verdict => verdict.arrival()) == arrivals
  claim every verdict in result {
    if verdict is :on_time(timing, lead) | :early(timing, lead) {
      is_latest(timing.delay.units + lead.units, arrivals)
    }
  }

  latest = latest_delay(arrivals)
  arrivals.map(arrival => verdict_on(arrival, latest, tolerance))
}

// Zero if every connection is faulty.
fn latest_delay(arrivals: [Arrival]) -> Delay {
  claim if arrivals.any(arrival => arrival is :timed(_)) { is_latest(result.units, arrivals) }

  var latest: Delay = 0
  for done, arrival in arrivals {
    invariant if arrivals[..done].any(one => one is :timed(_)) {
      is_latest(latest.units, arrivals[..done])
    } else {
      latest == 0
    }

    if arrival is :timed(timing) { latest = max(latest, timing.delay) }
  }

  latest
}

fn verdict_on(arrival: Arrival, latest: Delay, tolerance: Delay) -> Verdict {
  match arrival {
    :faulty(fault) => :faulty(fault)
    :timed(timing) => {
      lead = latest - timing.delay
      if lead <= tolerance { :on_time(timing, lead) } else { :early(timing, lead) }
    }
  }
}
