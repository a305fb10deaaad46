// Compares the whole report with a plain model, on signals that have one receiver. It finds the
// advised lengths by adding a micrometer at a time.
import random { Rng }
import server/scenarios
import ./board
import ./geometry { Point }
import ./main { check, single_spaced }
import ./sample_boards { Drawing, Plane, SampleGroup, board_file, parts_at, thousandths }
import ./sketch { path }

// A signal that goes along the top and then along another layer, with a dead end at the sender. Its
// lengths are in micrometers. It may have a resistor at its via, in thousandths of a picosecond,
// and then has another at the tip of any dead end.
data Hop { on_top: Int, plane: Plane, below: Int, dead_end: Int, resistor: Int }

fn Hop.drawing(self) -> Drawing {
  sender = Point { x: 0, y: 0, depth: 0 }
  via = Point { ..sender, x: @on_top * 1000 }
  receiver = Point { ..via, y: @below * 1000, depth: @plane.depth }
  tip = Point { ..sender, y: @dead_end * 1000 }
  segments = path([tip, sender, via, Point { ..via, depth: @plane.depth }, receiver])
  places = [via, tip].filter(place => @resistor > 0 and place != sender)
  parts = parts_at(places.map(place => (place, @resistor)))
  Drawing { sender, receivers: [receiver], segments, parts }
}

fn Hop.path(self) -> Int { @on_top + @plane.depth / 1000 + @below }

// In millionths of a picosecond, by the figures in boards/delays.json.
fn Hop.delay(self) -> Int {
  @resistor * 1000 + match @plane {
    :top => (@on_top + @below) * 5900
    :inner => @on_top * 5900 + 1_500_000 + @below * 6900
    :bottom => @on_top * 5900 + 11_500_000 + @below * 5900
  }
}

// Tries the lengths one by one.
fn Hop.advice(self, plane: Plane, latest: Int, tolerance: Int) -> Text {
  var fitting = List<Int>(), longer = self, added = 0
  while longer.delay() <= latest {
    if latest - longer.delay() <= tolerance { fitting.push(added) }
    if plane == :top { longer.on_top += 1 } else { longer.below += 1 }
    added += 1
  }

  length = match fitting {
    [] => "{thousandths(added)} mm (just under)"
    [only] => "{thousandths(only)} mm"
    else => "{thousandths(fitting[0])} to {thousandths(added - 1)} mm"
  }

  "{length} on {plane.name}"
}

// Adds the group's lines with single spaces, and each name to one of the four pass lists. Returns
// true if it's matched.
fn model_group(
  name: Str,
  hops: [Hop],
  tolerance_fs: Int,
  edit lines: List<Text>,
  edit lists: [List<Text>],
) -> Bool {
  latest = hops.map(hop => hop.delay()).max() else 0
  longest = hops.map(hop => hop.path() + hop.dead_end).max() else 0
  tolerance = tolerance_fs * 1000
  is_matched = hops.all(hop => latest - hop.delay() <= tolerance)
  lines.push(
    "{name}: {if is_matched { "matched" } else { "NOT MATCHED" }} within {thousandths(tolerance_fs)} ps"
  )
  lines.push("signal copper mm old check path mm delay ps early ps timing")

  var advice = List<Text>()
  for i, hop in hops {
    (copper, lead) = (hop.path() + hop.dead_end, latest - hop.delay())
    (by_copper, by_timing) = (longest - copper <= 500, lead <= tolerance)
    figures =
      [hop.path(), (hop.delay() + 500) / 1000, (lead + 999) / 1000].map(thousandths).join(" ")
    old_word = if by_copper { "pass" } else { "fail" }
    new_word = if by_timing { "pass" } else { "EARLY" }
    lines.push("{name}s{i} {thousandths(copper)} {old_word} {figures} {new_word}")
    lists[(if by_copper { 0 } else { 2 }) + (if by_timing { 0 } else { 1 })].push("{name}s{i}")

    if not by_timing {
      planes = Plane.all.filter(plane => plane == :top or plane == hop.plane)
      choices = planes.map(plane => hop.advice(plane, latest, tolerance))
      advice.push("{name}s{i} needs another {choices.join(", or ")}")
    }
  }

  lines.append(advice + [""])
  is_matched
}

fn generated_hop(edit rng: Rng) -> Hop {
  Hop {
    on_top: 5000 + rng.below(600),
    plane: Plane.all[rng.below(3)],
    below: 1 + rng.below(300),
    dead_end: 500 * rng.below(4),
    resistor: rng.below(2) * rng.below(4000),
  }
}

test "the report and the exit code agree with a plain model" (seed: u64) with scenarios {
  var rng = random.new(seed), groups = List<SampleGroup>(), all_matched = true
  var lines = List<Text>(), lists = List.filled(4, List<Text>())
  for index in 0..1 + rng.below(4) {
    hops = List.filled_by(1 + rng.below(4), _ => generated_hop(edit rng))
    tolerance_fs = [0, 6, 3000, 20_000][rng.below(4)]
    tolerance_ps = board.Picoseconds.units(tolerance_fs)
    groups.push(SampleGroup { tolerance_ps, signals: hops.map(hop => hop.drawing()) })
    if not model_group("g{index}", hops, tolerance_fs, edit lines, edit lists) {
      all_matched = false
    }
  }

  titles = [
    "pass both checks",
    "pass only the old check",
    "pass only the timing check",
    "fail both checks",
  ]
  for i, names in lists {
    lines.push(
      "{titles[i]} ({names.size}){if names.is_empty() { "" } else { ": " }}{names.join(", ")}"
    )
  }

  outcome = check(board_file(groups))
  expect single_spaced(outcome) == lines
  expect outcome.exit_code == if all_matched { 0 } else { 1 }
}
