import ./geometry { Point }

fn at(receiver: Name?, delay: Delay) -> Timing {
  Timing { receiver, route: Route { corners: [] }, delay }
}

fn reaching(timings: List<Timing>) -> Arrival { :timed(timings, []) }

fn after(delay: Delay) -> Arrival { reaching([at(none, delay)]) }

const broken: Arrival = :faulty(:gap(Point { x: 0, y: 0, depth: 0 }, [0]))

fn passing(arrivals: [Arrival], tolerance: Delay) -> List<Bool> {
  judge(arrivals, tolerance).map(verdict => verdict.passes())
}

test "a lead of exactly the tolerance passes, and the least bit more doesn't" {
  expect passing([after(97), after(100), after(96.999999999)], 3) == [true, true, false]
  expect passing([after(5), after(5)], 0) == [true, true]
}

test "signals are compared with the latest, and not with their neighbors" {
  verdicts = judge([after(10), after(12), after(14)], 3)
  expect verdicts[0] is :timed([only], _) and only.is_early and only.lead == 4
  expect verdicts[1].passes() and not is_matched(verdicts)
}

test "a fault spoils its group, however wide the tolerance" {
  expect passing([after(0), broken], 1_000_000) == [true, false]
  expect not is_matched(judge([after(0), broken], 1_000_000))
  expect not is_matched(judge([broken, broken], 1_000_000))
  expect is_matched(judge([after(7)], 0))
}

test "a signal passes only if it passes at every receiver, in whatever order they're listed" {
  clock = reaching([at("U1", 100), at("U2", 200)])
  expect passing([clock, reaching([at("U2", 197), at("U1", 97)])], 3) == [true, true]
  expect passing([clock, reaching([at("U2", 196), at("U1", 100)])], 3) == [true, false]
  expect passing([clock, reaching([at("U2", 204), at("U1", 96)])], 3) == [false, false]
}

test "a signal is compared only with the sound ones that have the same receiver" {
  expect passing([reaching([at("U1", 100)]), reaching([at("U2", 200)]), broken], 0)
    == [true, true, false]
}
