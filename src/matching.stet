// Decides which signals of a group arrive together at each receiver.
import ./board { Group, Invalid, Name, Signal }
import ./delays { Delay, Delays, exactly }
import ./geometry
import ./route { Connection, Fault, Route, trace_routes }
import ./sections { Section }

// How a signal gets to one of its receivers.
pub data Timing { receiver: Name?, route: Route, delay: Delay }
pub type Arrival = timed(List<Timing>, List<Section>) | faulty(Fault)

// `lead` is how long before the group's latest signal at that receiver this one arrives.
pub data Standing { timing: Timing, lead: Delay, is_early: Bool }

// A sound signal has a standing at each of its receivers, as they're listed.
pub type Verdict = timed(List<Standing>, List<Section>) | faulty(Fault)

pub fn Verdict.passes(self) -> Bool {
  claim result == (self is :timed(standings, _) and every one in standings { not one.is_early })

  self is :timed(standings, _) and not standings.any(standing => standing.is_early)
}

pub fn is_matched(verdicts: [Verdict]) -> Bool {
  claim result == every verdict in verdicts { verdict.passes() }

  verdicts.all(verdict => verdict.passes())
}

spec fn Verdict.standings(self) -> [Standing] {
  if self is :timed(standings, _) { standings } else { [] }
}

spec fn Verdict.arrival(self) -> Arrival {
  match self {
    :timed(standings, sections) => :timed(standings.map(standing => standing.timing), sections)
    :faulty(fault) => :faulty(fault)
  }
}

fn connection_of(signal: Signal) -> Connection {
  // The claims below rest on this, so it mustn't leave out a receiver, a part or any copper.
  spec pads = signal.receivers.map(receiver => receiver.at)
  claim result.is_true_of(geometry.runs_of(signal.segments), signal.sender, pads, signal.parts)

  trace_routes(
    signal.sender,
    signal.receivers.map(receiver => receiver.at),
    signal.segments,
    signal.parts,
  )
}

// Returns a verdict for each of the group's signals.
pub fn check_group(group: Group, delays: Delays) -> List<Verdict> {
  // It only fails if a route lacks a delay, or is too long to add up.
  claim succeeds == every signal in group.signals { can_be_timed(signal, delays) }

  // A broken or looped connection is reported as that, and its group isn't matched.
  claim if succeeds {
    result.size == group.signals.size and every i, signal in group.signals {
      if connection_of(signal) is :faulty(fault) {
        result[i] == :faulty(fault) and not result[i].passes() and not is_matched(result)
      }
    }
  }

  // Every other signal is given its own route to each receiver, and the sum of the user's delays
  // along that route.
  claim if succeeds {
    every i, signal in group.signals {
      connection_of(signal) returns _ and is_arrival_of(result[i].arrival(), signal, delays)
    }
  }

  // A signal is early at a receiver just if its lead on the latest there is over this group's own
  // tolerance.
  spec tolerance = group.tolerance.units * 1_000_000
  claim if succeeds {
    every verdict in result {
      every standing in verdict.standings() {
        standing.is_judged_among(result.map(one => one.arrival()), tolerance)
      }
    }
  }

  // Two signals that pass never arrive further apart than that at a receiver that both have.
  claim if succeeds {
    every a in result {
      every b in result {
        if a.passes() and b.passes() { are_within(a.standings(), b.standings(), tolerance) }
      }
    }
  }

  var arrivals = List<Arrival>()
  for done, signal in group.signals {
    invariant every one in group.signals[..done] { connection_of(one) returns _ }
    invariant every i in 0..done { is_arrival_of(arrivals[i], group.signals[i], delays) }

    arrivals.push(arrival_of(signal, delays))
  }

  judge(arrivals, exactly(group.tolerance))
}

pub proof fn listing_is_ignored(group: Group, other: Group, delays: Delays) {
  require group.is_relisted_as(other)

  claim if check_group(group, delays) returns verdicts
      and check_group(other, delays) returns others {
    verdicts == others
  }

  if check_group(group, delays) returns verdicts and check_group(other, delays) returns others {
    prove every i in 0..verdicts.size { verdicts[i].arrival() == others[i].arrival() } by {
      one_arrival(
        group.signals[i],
        other.signals[i],
        verdicts[i].arrival(),
        others[i].arrival(),
        delays,
      )
    }

    prove verdicts.map(one => one.arrival()) == others.map(one => one.arrival())
  }
}

proof fn one_arrival(signal: Signal, other: Signal, a: Arrival, b: Arrival, delays: Delays) {
  require signal.is_relisted_as(other),
    connection_of(signal) returns _,
    connection_of(other) returns _
  require is_arrival_of(a, signal, delays), is_arrival_of(b, other, delays)

  claim a == b

  prove every flipped: List<geometry.Segment> {
    if geometry.has_same_ends(signal.segments, flipped)
        and is_permutation(flipped, other.segments) {
      geometry.standard_listing(signal.segments) == geometry.standard_listing(other.segments)
    }
  } by {
    geometry.one_standard_listing(signal.segments, flipped, other.segments)
  }

  pads = signal.receivers.map(receiver => receiver.at)
  route.parts_only_add_delay(signal.sender, pads, signal.segments, signal.parts, other.parts)
}

spec fn are_within(standings: [Standing], others: [Standing], tolerance: Int) -> Bool {
  every one in standings {
    every other in others {
      if one.timing.receiver == other.timing.receiver {
        one.timing.delay.units - other.timing.delay.units <= tolerance
      }
    }
  }
}

spec fn Standing.is_judged_among(self, arrivals: [Arrival], tolerance: Int) -> Bool {
  is_latest(@timing.delay.units + @lead.units, @timing.receiver, arrivals)
    and @is_early == (@lead.units > tolerance)
}

spec fn Arrival.timings(self) -> [Timing] {
  if self is :timed(timings, _) { timings } else { [] }
}

spec fn is_reached_at(units: Int, receiver: Name?, arrivals: [Arrival]) -> Bool {
  any arrival in arrivals {
    any timing in arrival.timings() { timing.receiver == receiver and timing.delay.units == units }
  }
}

// Some signal arrives at the receiver at this time, and none after it.
spec fn is_latest(units: Int, receiver: Name?, arrivals: [Arrival]) -> Bool {
  is_reached_at(units, receiver, arrivals) and every arrival in arrivals {
    every timing in arrival.timings() {
      if timing.receiver == receiver { timing.delay.units <= units }
    }
  }
}

pub spec fn can_be_timed(signal: Signal, delays: Delays) -> Bool {
  match connection_of(signal) {
    :faulty(_) => true
    :routed(routes, _) => every route in routes {
      delays.cover(route.corners) and delays.total(route) <= Int.max_value()
    }
  }
}

spec fn is_arrival_of(arrival: Arrival, signal: Signal, delays: Delays) -> Bool {
  match connection_of(signal) {
    :faulty(fault) => arrival == :faulty(fault)
    :routed(routes, sections) => arrival is :timed(timings, own_sections)
      and own_sections == sections
      and timings.size == routes.size == signal.receivers.size
      and every i, timing in timings {
        timing.receiver == signal.receivers[i].name
          and timing.route == routes[i]
          and timing.delay.units == delays.total(routes[i])
      }
  }
}

fn arrival_of(signal: Signal, delays: Delays) -> Arrival {
  claim succeeds == can_be_timed(signal, delays)
  claim connection_of(signal) returns _
  claim if succeeds { is_arrival_of(result, signal, delays) }

  match connection_of(signal) {
    :faulty(fault) => :faulty(fault)
    :routed(routes, sections) => {
      var timings = List<Timing>()
      for i, route in routes {
        delay = delays.along(route) catch e {
          fail Invalid { message: "signal {signal.name}: {e.message}" }
        }

        timings.push(Timing { receiver: signal.receivers[i].name, route, delay })
      }

      :timed(timings, sections)
    }
  }
}

fn judge(arrivals: [Arrival], tolerance: Delay) -> List<Verdict> {
  // Each verdict is about its own signal.
  claim result.map(verdict => verdict.arrival()) == arrivals

  // A lead is measured from the latest arrival at that receiver, so a signal is only called early
  // if another one really does arrive that much later. A lead that equals the tolerance passes.
  claim every verdict in result {
    every standing in verdict.standings() { standing.is_judged_among(arrivals, tolerance.units) }
  }

  latest = latest_delays(arrivals)
  arrivals.map(arrival => verdict_on(arrival, latest, tolerance))
}

// Has each receiver that a sound signal has.
fn latest_delays(arrivals: [Arrival]) -> Map<Name?, Delay> {
  claim every arrival in arrivals {
    every timing in arrival.timings() {
      result.get(timing.receiver) is some(latest)
        and is_latest(latest.units, timing.receiver, arrivals)
    }
  }

  var latest = Map<Name?, Delay>()
  for done, arrival in arrivals {
    :timed(timings, _) = arrival else continue
    for seen, timing in timings {
      invariant every one in arrivals[..done] { are_no_later(one.timings(), latest) }
      invariant are_no_later(timings[..seen], latest)
      invariant every receiver, delay in latest { is_reached_at(delay.units, receiver, arrivals) }

      if latest.get(timing.receiver) is some(so_far) and so_far >= timing.delay { continue }
      latest[timing.receiver] = timing.delay
    }
  }

  latest
}

spec fn are_no_later(timings: [Timing], latest: Map<Name?, Delay>) -> Bool {
  every timing in timings {
    latest.get(timing.receiver) is some(delay) and timing.delay <= delay
  }
}

fn verdict_on(arrival: Arrival, latest: Map<Name?, Delay>, tolerance: Delay) -> Verdict {
  match arrival {
    :faulty(fault) => :faulty(fault)
    :timed(timings, sections) => {
      standings = timings.map(timing => {
        lead = latest[timing.receiver] - timing.delay
        Standing { timing, lead, is_early: lead > tolerance }
      })

      :timed(standings, sections)
    }
  }
}
