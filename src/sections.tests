import ./geometry { Coordinate, Point, Segment }
import ./route { trace_routes }
import ./sketch { at, path }

// The sender is at (0, 0).
fn divided(receivers: [Point], segments: [Segment]) -> List<(List<Size>, Depth?)> {
  :routed(_, found) = trace_routes(at(0, 0), receivers, segments) else panic("it's sound")
  found.map(section => (section.receivers, section.layer))
}

test "routes divide at a receiver that's on the way to another" {
  expect divided([at(9, 0), at(4, 0)], path([at(0, 0), at(9, 0)])) == [([0, 1], 0), ([0], 0)]
}

test "routes that leave the sender in opposite directions share nothing" {
  expect divided([at(9, 0), at(-4, 0)], path([at(-4, 0), at(9, 0)])) == [([0], 0), ([1], 0)]
}

test "routes can part inside a via, and a section with only vias has no layer" {
  copper = path([at(0, 0), at(0, 0, 9)]) + path([at(0, 0, 2), at(5, 0, 2)])
  expect divided([at(0, 0, 9), at(5, 0, 2)], copper) == [([0, 1], none), ([0], none), ([1], 2)]
}

test "a section's layer has the most trace in all, and is the shallowest on a tie" {
  (end, layer): (Coordinate, Depth) = each((9, 7), (10, 0), (11, 0))
  copper = path([at(0, 0), at(2, 0), at(2, 0, 7), at(7, 0, 7), at(7, 0), at(end, 0)])
  dead_end = path([at(1, 0), at(1, 50)])
  expect divided([at(end, 0)], copper + dead_end) == [([0], layer)]
}

// The first branch crosses the steep trace at x = 0.65, and the second at x = 0.25.
test "routes part in the right order between nanometers" {
  trunk = path([at(0, 0), at(1, -100)])
  branches = path([at(-1, -65), at(5, -65)]) + path([at(-1, -25), at(5, -25)])
  expect divided([at(1, -100), at(5, -65), at(5, -25)], trunk + branches)
    == [([0, 1, 2], 0), ([0, 1], 0), ([0], 0), ([1], 0), ([2], 0)]
}
