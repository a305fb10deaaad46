// These tests run the real main on a simulated machine, with the made-up boards.
import random { Rng }
import sim
import server/scenarios { CommandResult, run_command, write_file }
import ./any_angle_model
import ./geometry { Millimeters, Point, Segment }
import ./old_checker { CopperTotal, OldChecker }
import ./sample_boards { Drawing, Plane, SampleGroup, board_file, straight }

const memory: Str = embed "../boards/memory.json"
const faults: Str = embed "../boards/faults.json"
const matched: Str = embed "../boards/matched.json"
const address: Str = embed "../boards/address.json"
const sample_delays: Str = embed "../boards/delays.json"

const memory_report: Str = embed "../test/memory.out"
const faults_report: Str = embed "../test/faults.out"
const address_report: Str = embed "../test/address.out"
const matched_report: Str = embed "../test/matched.out"

pub fn check(board_json: Str, delays_json: Str = sample_delays) -> CommandResult {
  var outcome = CommandResult {}
  scenarios.run(main, autostart: false, () => {
    write_file("board", board_json)
    write_file("delays", delays_json)
    outcome = run_command("board delays")
  })

  outcome
}

// The lines of the report, without the spaces that line up its tables.
pub fn single_spaced(outcome: CommandResult) -> List<Text> {
  outcome.stdout.lines().map(line => line.words().list().join(" "))
}

test "a matched board exits with 0" with scenarios {
  expect check(matched) == CommandResult { stdout: matched_report }
}

test "dead ends and slow layers are found, with the length to add" with scenarios {
  expect check(memory) == CommandResult { exit_code: 1, stdout: memory_report }
}

test "broken and looped connections are reported" with scenarios {
  expect check(faults) == CommandResult { exit_code: 1, stdout: faults_report }
}

test "a line that's short before its first chip is told so once" with scenarios {
  expect check(address) == CommandResult { exit_code: 1, stdout: address_report }
}

// DQ1 is advised to add 5.492 to 6.000 mm. This moves its receiver and the end of its trace.
test "following the advice matches the group, and a micrometer less doesn't" with scenarios {
  (end, heading) =
    each(("39.491", "data: NOT MATCHED"), ("39.492", "data: matched"), ("40", "data: matched"))

  expect check(memory.replace("[34, 2]", "[{end}, 2]")).stdout.starts_with(heading)
}

test "the advice covers each layer that the route uses" with scenarios {
  strict = matched.replace(`"tolerance_ps": 1`, `"tolerance_ps": 0`)
  slow_bottom = sample_delays.replace(`"bottom": 5.9`, `"bottom": 6`)
  expect check(strict, slow_bottom).stdout.contains(
    "D_P needs another 0.119 mm (just under) on top, or 0.117 mm (just under) on bottom\n"
  )
}

pub fn refusal(message: Str) -> CommandResult {
  CommandResult { exit_code: 2, stderr: "trace-delay: {message}\n" }
}

test "a mistake in a file exits with 2, and prints no report" with scenarios {
  expect check(memory.replace("CK_N", "CK_P")) == refusal("board: two signals are named CK_P")
  expect check(memory, `{"layers_ps_per_mm": {}}`)
    == refusal("delays: there's no delay for layer top")
  expect check(memory, `{"layers_ps_per_mm": {"top": 6, "inner": 7, "bottom": 6}}`)
    == refusal("delays: signal DQS_P: there's no delay for the passage between top and inner")
}

// Between them, these have every field that takes a name. The board has no layer named spare.
const named_board = """
  \{"layer_depths_mm": \{"top": 0, "bottom": 1.6}, "groups": [
    \{"name": "bus", "tolerance_mm": 0, "tolerance_ps": 0, "signals": [\{
      "name": "A0",
      "sender": \{"layer": "top", "at": [0, 0]},
      "receivers": [\{"name": "U1", "layer": "bottom", "at": [2, 0]}],
      "traces": [\{"layer": "top", "from": [0, 0], "to": [2, 0]}],
      "vias": [\{"at": [2, 0], "from": "top", "to": "bottom"}],
      "parts": [\{"name": "R1", "layer": "top", "at": [1, 0], "ps": 9}]
    }]},
    \{"name": "clock", "tolerance_mm": 0, "tolerance_ps": 0, "signals": [\{
      "name": "CK",
      "sender": \{"layer": "top", "at": [0, 0]},
      "receiver": \{"layer": "top", "at": [2, 0]}
    }]}
  ]}
  """

const named_delays = """
  \{"layers_ps_per_mm": \{"top": 6, "bottom": 6, "spare": 7},
  "passages": [\{"between": ["top", "bottom"], "ps": 11}, \{"between": ["spare", "top"], "ps": 2}]}
  """

table kind_of_name(word: Str) -> Text? {
  "top" or "bottom" or "spare" => "layer"
  "bus" or "clock"             => "group"
  "A0" or "CK"                 => "signal"
  "U1"                         => "receiver"
  "R1"                         => "part"
  else                         => none
}

test "a space at either end of a name is refused, wherever in either file the name is"
    with scenarios {
  var files = [named_board, named_delays].map(file => file.split('"').map(word => "{word}"))
  edit words = files[each(0..2)]
  edit name = words[each(0..words.size)]
  kind = kind_of_name(name) else return
  name = each(" {name}", "{name} ")
  message = "the {kind} name \"{name}\" begins or ends with a space\n"

  outcome = check(files[0].join("\""), files[1].join("\""))
  expect outcome.exit_code == 2 and outcome.stdout == "" and outcome.stderr.ends_with(message)
}

// Each receiver has its own branch off one trunk. They're listed in any order, and any of them may
// be on the wrong layer, or have a branch that's short at either end.
test "a gap's line ends with just the receivers that are cut off, as they're listed" (seed: u64)
    with scenarios {
  var rng = random.new(seed), drawing = Drawing { ..straight(10), receivers: [] }
  var chips = List.filled_by(1 + rng.below(6), i => i), cut_off = List<Text>()
  rng.shuffle(edit chips)
  for chip in chips {
    var root = Point { x: (chip + 1) * 1_000_000, y: 0, depth: 0 }
    var tip = Point { ..root, y: 5_000_000 }, pad = tip
    slip = rng.below(6)
    match slip {
      0 => root.y += 1
      1 => tip.y -= 1
      2 => pad.depth = Plane.bottom.depth
      else => {}
    }

    if slip < 3 { cut_off.push("U{chip}") }
    drawing.names.push("U{chip}")
    drawing.receivers.push(pad)
    drawing.segments.push(Segment { from: root, to: tip })
  }

  report = check(board_file([SampleGroup { tolerance_ps: 1, signals: [drawing] }])).stdout
  endings = report.lines().filter_map(line => line.cut_text(" on top, short of ").1)
  expect endings == if cut_off.is_empty() { [] } else { [cut_off.join(", ")] }
}

test "a missing file or argument exits with 2" with scenarios {
  scenarios.run(main, autostart: false, () => {
    expect run_command("x y") == refusal("x: no such file or folder")
    expect run_command("x").exit_code == 2
    expect run_command("--help").stdout.contains("usage")
  })
}

test "the old checker's verdicts never decide the exit code" with scenarios {
  rejected = check(matched.replace(`"tolerance_mm": 0.15`, `"tolerance_mm": 0`))
  expect rejected.exit_code == 0 and rejected.stdout.contains("only the timing check (1): D_P\n")

  accepted = check(memory.replace(`"tolerance_mm": 0.5`, `"tolerance_mm": 1000`))
  expect accepted.exit_code == 1 and accepted.stdout.contains("old check (2): DQ1, DQS_N\n")
}

test "a signal can fail both checks" with scenarios {
  expect check(memory.replace("[34, 2]", "[30, 2]")).stdout.ends_with("fail both checks (1): DQ1\n")
}

test "a byte-order mark is skipped by both checks" with scenarios {
  expect check("\u{feff}" + matched) == CommandResult { stdout: matched_report }
}

test "if the old checker fails, there's no report" with scenarios {
  OldChecker.check.answer_next([])
  expect check(matched) == CommandResult {
    exit_code: 3,
    stderr: "trace-delay: the old checker failed: its signals aren't the board's\n",
  }
}

// When Python's process dies, the call to it panics.
type DyingChecker {}

DyingChecker is OldChecker {
  fn check(self, _board_json: [u8]) -> List<CopperTotal> { panic("the library's process ended") }
}

test "if the old checker's process dies, there's no report"
    with scenarios, OldChecker = DyingChecker {} {
  sim.allow_panics(1)
  expect check(matched) == CommandResult {
    exit_code: 3,
    stderr: "trace-delay: the old checker failed: it stopped without an answer\n",
  }
}

test "both checks read a number that's in quotes" with scenarios {
  number = each("20.1", "1.6", "0.15")
  expect check(matched.replace(number, "\"{number}\"")) == CommandResult { stdout: matched_report }
}

test "one bad signal exits with 1, whichever group it's in and wherever it is there"
    with scenarios {
  (group, signal) = (each(0..3), each(0..3))
  spoiled = each(straight(9), Drawing { ..straight(10), segments: [] })

  sound = SampleGroup { tolerance_ps: 1, signals: List.filled(3, straight(10)) }
  var groups = List.filled(3, sound)
  groups[group].signals[signal] = spoiled

  outcome = check(board_file(groups))
  expect outcome.exit_code == 1
  expect outcome.stdout.contains("g{group}: NOT MATCHED") and outcome.stdout.count(": matched") == 2
}

test "each group has its own tolerance and its own latest signal" with scenarios {
  wide = SampleGroup { tolerance_ps: 5.9, signals: [straight(10), straight(11)] }
  narrow = SampleGroup { tolerance_ps: 0.59, signals: [straight(50), straight(50.1)] }
  expect check(board_file([wide, narrow])).exit_code == 0
  expect check(board_file([narrow, wide])).exit_code == 0
  expect check(board_file([wide, SampleGroup { ..wide, tolerance_ps: 5.899 }])).exit_code == 1
}

// The cells of the first signal's row, when it's matched against a trace of 10 mm.
fn row_of(length: Millimeters) -> Text {
  group = SampleGroup { tolerance_ps: 0.59, signals: [straight(length), straight(10)] }
  check(board_file([group])).stdout.lines()[2].words().list().join(" ")
}

test "early ps is rounded up, so a signal that fails never looks within tolerance" with scenarios {
  expect row_of(9.9) == "g0s0 9.900 pass 9.900 58.410 0.590 pass"
  expect row_of(9.899999) == "g0s0 9.900 pass 9.900 58.410 0.591 EARLY"
  expect row_of(9.999999) == "g0s0 10.000 pass 10.000 59.000 0.001 pass"
}

test "lengths and delays are rounded to the nearest, and a half goes up" with scenarios {
  expect row_of(9.900001) == "g0s0 9.900 pass 9.900 58.410 0.590 pass"
  expect row_of(9.9005) == "g0s0 9.901 pass 9.901 58.413 0.588 pass"
  expect row_of(9.915) == "g0s0 9.915 pass 9.915 58.499 0.502 pass"
}

test "the old checker passes a total that's exactly its tolerance short" with scenarios {
  expect row_of(9.5) == "g0s0 9.500 pass 9.500 56.050 2.950 EARLY"
  expect row_of(9.499999) == "g0s0 9.500 fail 9.500 56.050 2.951 EARLY"
}

// Enlarges a model's drawing to about a millimeter a step, and folds it onto the board's layers.
// Its parts move to the ends of segments, so that they're on the copper.
fn on_board(drawing: Drawing) -> Drawing {
  segments = drawing.segments.map(one => Segment { from: enlarged(one.from), to: enlarged(one.to) })
  ends = segments.filter(one => one.from != one.to).map(one => one.to)
  Drawing {
    sender: enlarged(drawing.sender),
    receivers: drawing.receivers.map(enlarged),
    segments,
    parts: List.filled_by(min(ends.size, drawing.parts.size), i => {
      board.Part { ..drawing.parts[i], at: ends[i] }
    }),
  }
}

fn enlarged(point: Point) -> Point {
  Point { x: point.x * 1_000_003, y: point.y * 700_001, depth: Plane.all[point.depth % 3].depth }
}

fn generated_group(edit rng: Rng) -> SampleGroup {
  drawings = List.filled_by(6, _ => on_board(any_angle_model.draw(edit rng)))
  signals = drawings.filter(drawing => drawing.sender != drawing.receivers[0]) + [straight(5)]
  SampleGroup { tolerance_ps: board.Picoseconds.units(rng.below(60_000)), signals }
}

// The proofs can't see the file's reader or the Python checker, and this runs both.
test "the whole result ignores the order and direction of traces and vias" (seed: u64)
    with scenarios {
  var rng = random.new(seed)
  groups = List.filled_by(3, _ => generated_group(edit rng))
  relisted = groups.map(group => SampleGroup {
    ..group,
    signals: group.signals.map(signal => signal.relisted(edit rng)),
  })

  outcome = check(board_file(groups))
  expect outcome.stderr == "" and outcome.stdout.contains("pass both checks")
  expect check(board_file(relisted)) == outcome
}

// Each drawing's receivers are named U0, U1 and so on. The last two signals have all of those.
fn generated_bus(edit rng: Rng) -> SampleGroup {
  group = generated_group(edit rng)
  line = Drawing {
    ..straight(4),
    receivers: List.filled_by(4, i => Point { x: (i + 1) * 1_000_000, y: 0, depth: 0 }),
  }

  signals = (group.signals + [line, line]).map(drawing => {
    pads = Set.of(drawing.receivers).keys().filter(pad => pad != drawing.sender)
    Drawing { ..drawing, receivers: pads, names: List.filled_by(pads.size, i => "U{i}") }
  })

  SampleGroup { ..group, signals }
}

test "order and direction are ignored with several receivers too" (seed: u64) with scenarios {
  var rng = random.new(seed)
  group = generated_bus(edit rng)
  relisted = SampleGroup {
    ..group,
    signals: group.signals.map(signal => signal.relisted(edit rng)),
  }

  outcome = check(board_file([group]))
  expect outcome.stderr == "" and outcome.stdout.contains("U3")
  expect check(board_file([relisted])) == outcome
}

// A micrometer takes 0.0059 ps, so no whole number of them makes up half a micrometer's lead.
test "a length that would make the signal the late one isn't advised" with scenarios {
  group = SampleGroup { tolerance_ps: 0, signals: [straight(9), straight(10.0005)] }
  expect check(board_file([group])).stdout
    .contains("g0s0 needs another 1.001 mm (just under) on top\n")

  too_long = SampleGroup { ..group, signals: [straight(10.001), straight(10.0005)] }
  expect check(board_file([too_long])).stdout.contains("g0s1 needs")
}
