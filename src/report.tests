// The report's figures and words, as the whole command prints them.
import random
import server/scenarios
import ./geometry { Segment }
import ./main { check }
import ./sample_boards { Drawing, Plane, SampleGroup, board_file, straight }

// The cells of the first signal's row, when it's matched against a trace of 10 mm.
fn row_of(length: Millimeters) -> Text {
  group = SampleGroup { tolerance_ps: 0.59, signals: [straight(length), straight(10)] }
  check(board_file([group])).stdout.lines()[2].words().list().join(" ")
}

test "early ps is rounded up, so a signal that fails never looks within tolerance" with scenarios {
  expect row_of(9.9) == "g0s0 9.900 pass 9.900 58.410 0.590 pass"
  expect row_of(9.899999) == "g0s0 9.900 pass 9.900 58.410 0.591 EARLY"
  expect row_of(9.999999) == "g0s0 10.000 pass 10.000 59.000 0.001 pass"
}

test "lengths and delays are rounded to the nearest, and a half goes up" with scenarios {
  expect row_of(9.900001) == "g0s0 9.900 pass 9.900 58.410 0.590 pass"
  expect row_of(9.9005) == "g0s0 9.901 pass 9.901 58.413 0.588 pass"
  expect row_of(9.915) == "g0s0 9.915 pass 9.915 58.499 0.502 pass"
}

test "the old checker passes a total that's exactly its tolerance short" with scenarios {
  expect row_of(9.5) == "g0s0 9.500 pass 9.500 56.050 2.950 EARLY"
  expect row_of(9.499999) == "g0s0 9.500 fail 9.500 56.050 2.951 EARLY"
}

// A micrometer takes 0.0059 ps, so no whole number of them makes up half a micrometer's lead.
test "a length that would make the signal the late one isn't advised" with scenarios {
  group = SampleGroup { tolerance_ps: 0, signals: [straight(9), straight(10.0005)] }
  expect check(board_file([group])).stdout
    .contains("g0s0 needs another 1.001 mm (just under) on top\n")

  too_long = SampleGroup { ..group, signals: [straight(10.001), straight(10.0005)] }
  expect check(board_file([too_long])).stdout.contains("g0s1 needs")
}

// Each receiver has its own branch off one trunk. They're listed in any order, and any of them may
// be on the wrong layer, or have a branch that's short at either end.
test "a gap's line ends with just the receivers that are cut off, as they're listed" (seed: u64)
    with scenarios {
  var rng = random.new(seed), drawing = Drawing { ..straight(10), receivers: [] }
  var chips = List.filled_by(1 + rng.below(6), i => i), cut_off = List<Text>()
  rng.shuffle(edit chips)
  for chip in chips {
    var root = Point { x: (chip + 1) * 1_000_000, y: 0, depth: 0 }
    var tip = Point { ..root, y: 5_000_000 }, pad = tip
    slip = rng.below(6)
    match slip {
      0 => root.y += 1
      1 => tip.y -= 1
      2 => pad.depth = Plane.bottom.depth
      else => {}
    }

    if slip < 3 { cut_off.push("U{chip}") }
    drawing.names.push("U{chip}")
    drawing.receivers.push(pad)
    drawing.segments.push(Segment { from: root, to: tip })
  }

  report = check(board_file([SampleGroup { tolerance_ps: 1, signals: [drawing] }])).stdout
  endings = report.lines().filter_map(line => line.cut_text(" on top, short of ").1)
  expect endings == if cut_off.is_empty() { [] } else { [cut_off.join(", ")] }
}
