// Decides which signals of a group arrive together.
import ./board { Group, Invalid, Signal }
import ./delays { Delay, Delays, exactly }
import ./route { Fault, Route, trace_route }

pub data Timing { route: Route, delay: Delay }
pub type Arrival = timed(Timing) | faulty(Fault)

// `lead` is how long before the group's latest signal this one arrives.
pub type Verdict = on_time(Timing, lead: Delay) | early(Timing, lead: Delay) | faulty(Fault)

pub fn Verdict.passes(self) -> Bool {
  claim result == not (self is :early(_, _) | :faulty(_))

  self is :on_time(_, _)
}

pub fn is_matched(verdicts: [Verdict]) -> Bool { verdicts.all(verdict => verdict.passes()) }

// Returns a verdict for each of the group's signals.
pub fn check_group(group: Group, delays: Delays) -> List<Verdict> {
  // A broken or looped connection is reported as that, and its group isn't matched.
  claim if succeeds {
    result.size == group.signals.size and every i, signal in group.signals {
      if trace_route(signal.sender, signal.receiver, signal.segments) is :faulty(fault) {
        result[i] == :faulty(fault) and not result[i].passes() and not is_matched(result)
      }
    }
  }

  var arrivals = List<Arrival>()
  for done, signal in group.signals {
    invariant every i in 0..done { is_arrival_of(arrivals[i], group.signals[i]) }

    arrivals.push(arrival_of(signal, delays))
  }

  judge(arrivals, exactly(group.tolerance))
}

spec fn is_arrival_of(arrival: Arrival, signal: Signal) -> Bool {
  match trace_route(signal.sender, signal.receiver, signal.segments) {
    :faulty(fault) => arrival == :faulty(fault)
    :routed(route) => arrival is :timed(timing) and timing.route == route
  }
}

fn arrival_of(signal: Signal, delays: Delays) -> Arrival {
  claim if succeeds { is_arrival_of(result, signal) }

  match trace_route(signal.sender, signal.receiver, signal.segments) {
    :faulty(fault) => :faulty(fault)
    :routed(route) => {
      delay = delays.along(route) catch e {
        fail Invalid { message: "signal {signal.name}: {e.message}" }
      }

      :timed(Timing { route, delay })
    }
  }
}

fn judge(arrivals: [Arrival], tolerance: Delay) -> List<Verdict> {
  claim result.size == arrivals.size

  // Each verdict is about its own signal, and a lead that equals the tolerance passes.
  claim every i, arrival in arrivals {
    match result[i] {
      :faulty(fault) => arrival == :faulty(fault)
      :on_time(timing, lead) => arrival == :timed(timing) and lead <= tolerance
      :early(timing, lead) => arrival == :timed(timing) and lead > tolerance
    }
  }

  // No signal arrives more than the tolerance after one that passes.
  claim every verdict in result {
    if verdict is :on_time(timing, _) {
      every other in arrivals {
        if other is :timed(later) { later.delay - timing.delay <= tolerance }
      }
    }
  }

  // A signal is only called early if another one really does arrive that much later.
  claim every verdict in result {
    if verdict is :early(timing, lead) {
      any other in arrivals {
        other is :timed(later) and later.delay - timing.delay == lead
      }
    }
  }

  latest = latest_delay(arrivals)
  arrivals.map(arrival => verdict_on(arrival, latest, tolerance))
}

// Zero if every connection is faulty.
fn latest_delay(arrivals: [Arrival]) -> Delay {
  var latest: Delay = 0
  for arrival in arrivals {
    if arrival is :timed(timing) { latest = max(latest, timing.delay) }
  }

  latest
}

fn verdict_on(arrival: Arrival, latest: Delay, tolerance: Delay) -> Verdict {
  match arrival {
    :faulty(fault) => :faulty(fault)
    :timed(timing) => {
      lead = latest - timing.delay
      if lead <= tolerance { :on_time(timing, lead) } else { :early(timing, lead) }
    }
  }
}
