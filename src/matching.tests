import ./geometry { Point }

fn after(delay: Delay) -> Arrival { :timed(Timing { route: Route { corners: [] }, delay }) }

const broken: Arrival = :faulty(:gap(Point { x: 0, y: 0, depth: 0 }))

fn passing(arrivals: [Arrival], tolerance: Delay) -> List<Bool> {
  judge(arrivals, tolerance).map(verdict => verdict.passes())
}

test "a lead of exactly the tolerance passes, and the least bit more doesn't" {
  expect passing([after(97), after(100), after(96.999999999)], 3) == [true, true, false]
  expect passing([after(5), after(5)], 0) == [true, true]
}

test "signals are compared with the latest, and not with their neighbors" {
  verdicts = judge([after(10), after(12), after(14)], 3)
  expect verdicts[0] is :early(_, lead) and lead == 4
  expect verdicts[1].passes() and not is_matched(verdicts)
}

test "a fault spoils its group, however wide the tolerance" {
  expect passing([after(0), broken], 1_000_000) == [true, false]
  expect not is_matched(judge([after(0), broken], 1_000_000))
  expect not is_matched(judge([broken, broken], 1_000_000))
  expect is_matched(judge([after(7)], 0))
}
