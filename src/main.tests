// These tests run the real main on a simulated machine, with the made-up boards. The other tests of
// the whole command use its `check`.
import sim
import server/scenarios { CommandResult, run_command, write_file }
import ./old_checker { CopperTotal, OldChecker }
import ./sample_boards { Drawing, SampleGroup, board_file, straight }

const memory: Str = embed "../boards/memory.json"
const faults: Str = embed "../boards/faults.json"
const matched: Str = embed "../boards/matched.json"
const address: Str = embed "../boards/address.json"
const sample_delays: Str = embed "../boards/delays.json"

const memory_report: Str = embed "../test/memory.out"
const faults_report: Str = embed "../test/faults.out"
const address_report: Str = embed "../test/address.out"
const matched_report: Str = embed "../test/matched.out"

pub fn check(board_json: Str, delays_json: Str = sample_delays) -> CommandResult {
  var outcome = CommandResult {}
  scenarios.run(main, autostart: false, () => {
    write_file("board", board_json)
    write_file("delays", delays_json)
    outcome = run_command("board delays")
  })

  outcome
}

// The lines of the report, without the spaces that line up its tables.
pub fn single_spaced(outcome: CommandResult) -> List<Text> {
  outcome.stdout.lines().map(line => line.words().list().join(" "))
}

const readme: Str = embed "../README.md"
const dead_end: Str = embed "../boards/dead_end.json"

test "README.md shows its example's two files, and the whole report" with scenarios {
  outcome = check(dead_end)
  expect outcome.exit_code == 1
  for shown in [dead_end, sample_delays, outcome.stdout] { expect readme.contains("\n{shown}```") }
}

test "a matched board exits with 0" with scenarios {
  expect check(matched) == CommandResult { stdout: matched_report }
}

test "dead ends and slow layers are found, with the length to add" with scenarios {
  expect check(memory) == CommandResult { exit_code: 1, stdout: memory_report }
}

test "broken and looped connections are reported" with scenarios {
  expect check(faults) == CommandResult { exit_code: 1, stdout: faults_report }
}

test "a line that's short before its first chip is told so once" with scenarios {
  expect check(address) == CommandResult { exit_code: 1, stdout: address_report }
}

// DQ1 is advised to add 5.492 to 6.000 mm. This moves its receiver and the end of its trace.
test "following the advice matches the group, and a micrometer less doesn't" with scenarios {
  (end, heading) =
    each(("39.491", "data: NOT MATCHED"), ("39.492", "data: matched"), ("40", "data: matched"))

  expect check(memory.replace("[34, 2]", "[{end}, 2]")).stdout.starts_with(heading)
}

test "the advice covers each layer that the route uses" with scenarios {
  strict = matched.replace(`"tolerance_ps": 1`, `"tolerance_ps": 0`)
  slow_bottom = sample_delays.replace(`"bottom": 5.9`, `"bottom": 6`)
  expect check(strict, slow_bottom).stdout.contains(
    "D_P needs another 0.119 mm (just under) on top, or 0.117 mm (just under) on bottom\n"
  )
}

pub fn refusal(message: Str) -> CommandResult {
  CommandResult { exit_code: 2, stderr: "trace-delay: {message}\n" }
}

test "a mistake in a file exits with 2, and prints no report" with scenarios {
  expect check(memory.replace("CK_N", "CK_P")) == refusal("board: two signals are named CK_P")
  expect check(memory, `{"layers_ps_per_mm": {}}`)
    == refusal("delays: there's no delay for layer top")
  expect check(memory, `{"layers_ps_per_mm": {"top": 6, "inner": 7, "bottom": 6}}`)
    == refusal("delays: signal DQS_P: there's no delay for the passage between top and inner")
}

test "a missing file or argument exits with 2" with scenarios {
  scenarios.run(main, autostart: false, () => {
    expect run_command("x y") == refusal("x: no such file or folder")
    expect run_command("x").exit_code == 2
    expect run_command("--help").stdout.contains("usage")
  })
}

test "the old checker's verdicts never decide the exit code" with scenarios {
  rejected = check(matched.replace(`"tolerance_mm": 0.15`, `"tolerance_mm": 0`))
  expect rejected.exit_code == 0 and rejected.stdout.contains("only the timing check (1): D_P\n")

  accepted = check(memory.replace(`"tolerance_mm": 0.5`, `"tolerance_mm": 1000`))
  expect accepted.exit_code == 1 and accepted.stdout.contains("old check (2): DQ1, DQS_N\n")
}

test "a signal can fail both checks" with scenarios {
  expect check(memory.replace("[34, 2]", "[30, 2]")).stdout.ends_with("fail both checks (1): DQ1\n")
}

test "a byte-order mark is skipped by both checks" with scenarios {
  expect check("\u{feff}" + matched) == CommandResult { stdout: matched_report }
}

test "if the old checker fails, there's no report" with scenarios {
  OldChecker.check.answer_next([])
  expect check(matched) == CommandResult {
    exit_code: 3,
    stderr: "trace-delay: the old checker failed: its signals aren't the board's\n",
  }
}

// When Python's process dies, the call to it panics.
type DyingChecker {}

DyingChecker is OldChecker {
  fn check(self, _board_json: [u8]) -> List<CopperTotal> { panic("the library's process ended") }
}

test "if the old checker's process dies, there's no report"
    with scenarios, OldChecker = DyingChecker {} {
  sim.allow_panics(1)
  expect check(matched) == CommandResult {
    exit_code: 3,
    stderr: "trace-delay: the old checker failed: it stopped without an answer\n",
  }
}

test "both checks read a number that's in quotes" with scenarios {
  number = each("20.1", "1.6", "0.15")
  expect check(matched.replace(number, "\"{number}\"")) == CommandResult { stdout: matched_report }
}

test "one bad signal exits with 1, whichever group it's in and wherever it is there"
    with scenarios {
  (group, signal) = (each(0..3), each(0..3))
  spoiled = each(straight(9), Drawing { ..straight(10), segments: [] })

  sound = SampleGroup { tolerance_ps: 1, signals: List.filled(3, straight(10)) }
  var groups = List.filled(3, sound)
  groups[group].signals[signal] = spoiled

  outcome = check(board_file(groups))
  expect outcome.exit_code == 1
  expect outcome.stdout.contains("g{group}: NOT MATCHED") and outcome.stdout.count(": matched") == 2
}

test "each group has its own tolerance and its own latest signal" with scenarios {
  wide = SampleGroup { tolerance_ps: 5.9, signals: [straight(10), straight(11)] }
  narrow = SampleGroup { tolerance_ps: 0.59, signals: [straight(50), straight(50.1)] }
  expect check(board_file([wide, narrow])).exit_code == 0
  expect check(board_file([narrow, wide])).exit_code == 0
  expect check(board_file([wide, SampleGroup { ..wide, tolerance_ps: 5.899 }])).exit_code == 1
}
