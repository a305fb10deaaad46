// Runs the whole command on generated boards, and again with their copper and parts listed in
// another way.
import random { Rng }
import server/scenarios
import ./any_angle_model
import ./board
import ./geometry { Point, Segment }
import ./main { check }
import ./sample_boards { Drawing, Plane, SampleGroup, board_file, straight }

// Enlarges a model's drawing to about a millimeter a step, and folds it onto the board's layers.
// Its parts move to the ends of segments, so that they're on the copper.
fn on_board(drawing: Drawing) -> Drawing {
  segments =
    drawing.segments.map(one => Segment { from: board_point(one.from), to: board_point(one.to) })
  ends = segments.filter(one => one.from != one.to).map(one => one.to)
  Drawing {
    sender: board_point(drawing.sender),
    receivers: drawing.receivers.map(board_point),
    segments,
    parts: List.filled_by(min(ends.size, drawing.parts.size), i => {
      board.Part { ..drawing.parts[i], at: ends[i] }
    }),
  }
}

fn board_point(point: Point) -> Point {
  Point { x: point.x * 1_000_003, y: point.y * 700_001, depth: Plane.all[point.depth % 3].depth }
}

fn generated_group(edit rng: Rng) -> SampleGroup {
  drawings = List.filled_by(6, _ => on_board(any_angle_model.draw(edit rng)))
  signals = drawings.filter(drawing => drawing.sender != drawing.receivers[0]) + [straight(5)]
  SampleGroup { tolerance_ps: board.Picoseconds.units(rng.below(60_000)), signals }
}

// Each drawing's receivers are named U0, U1 and so on. The last two signals have all of those.
fn generated_bus(edit rng: Rng) -> SampleGroup {
  group = generated_group(edit rng)
  line = Drawing {
    ..straight(4),
    receivers: List.filled_by(4, i => Point { x: (i + 1) * 1_000_000, y: 0, depth: 0 }),
  }

  signals = (group.signals + [line, line]).map(drawing => {
    pads = Set.of(drawing.receivers).keys().filter(pad => pad != drawing.sender)
    Drawing { ..drawing, receivers: pads, names: List.filled_by(pads.size, i => "U{i}") }
  })

  SampleGroup { ..group, signals }
}

// The proofs can't see the file's reader or the Python checker, and this runs both.
test "the whole result ignores the order and direction of copper, with one receiver or several" (
  seed: u64,
) with scenarios {
  var rng = random.new(seed)
  groups = List.filled_by(3, _ => generated_group(edit rng)) + [generated_bus(edit rng)]
  relisted = groups.map(group => SampleGroup {
    ..group,
    signals: group.signals.map(signal => signal.relisted(edit rng)),
  })

  outcome = check(board_file(groups))
  expect outcome.stderr == "" and outcome.stdout.contains("pass both checks")
  expect outcome.stdout.contains("U3")
  expect check(board_file(relisted)) == outcome
}
