import random
import ./board_reader { read_board }
import ./geometry { Coordinate, Point, Segment }
import ./sample_boards { Drawing, Plane, SampleGroup, board_file, straight }

const matched: [u8] = embed "../boards/matched.json"

fn totals() -> Map<Text, CopperTotal> { copper_totals(read_board(matched), matched) }

test "the Python checker adds up traces and vias" {
  expect totals().values() == [
    CopperTotal { name: "D_P", copper_nm: 23_671_068, passes: true },
    CopperTotal { name: "D_N", copper_nm: 23_771_068, passes: true },
  ]
}

test "an exception in Python is a failure" {
  expect copper_totals(read_board(matched), "[]") fails CheckerFailed { .. }
}

test "an answer about other signals is refused" {
  names: List<Text> = each([], ["D_P"], ["D_P", "D_P"], ["D_P", "D_N", "X"])
  OldChecker.check.answer_next(names.map(name => CopperTotal { name, copper_nm: 1, passes: true }))
  expect totals() fails CheckerFailed { message: "its signals aren't the board's" }
}

fn total_of(drawing: Drawing) -> Int {
  source = board_file([SampleGroup { tolerance_ps: 0, signals: [drawing] }])
  copper_totals(read_board(source), source).values()[0].copper_nm
}

// The report rounds a total to a micrometer, which could hide a difference that changes a verdict.
test "a total is right to the nanometer, however the copper is listed" (
  traces: List<[Coordinate; 4]>,
  vias: List<(Plane, Plane)>,
  seed: u64,
) {
  flat = traces.map(([a, b, c, d]) => Segment {
    from: Point { x: a, y: b, depth: 0 },
    to: Point { x: c, y: d, depth: 0 },
  })

  upright = vias.map(((from, to)) => Segment {
    from: Point { x: 0, y: 0, depth: from.depth },
    to: Point { x: 0, y: 0, depth: to.depth },
  })

  drawing = Drawing { ..straight(1), segments: flat + upright }

  // The old checker rounds each trace to the nearest nanometer, and `distance_to` rounds down.
  total = total_of(drawing)
  expect 0 <= total - drawing.segments.sum(one => one.from.distance_to(one.to)) <= traces.size

  var rng = random.new(seed)
  expect total_of(drawing.relisted(edit rng)) == total
}
