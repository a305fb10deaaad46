// Words the results for the designer.
import decimal
import unicode
import ./advice { ExtraLength, Plan, extra_length, plan_for }
import ./board { Layer, Name, name_at }
import ./delays { Delay, Delays, exactly }
import ./findings { Row, GroupFindings }
import ./geometry { Depth, Millimeters, Point }
import ./matching { Standing }
import ./route { Fault, Route }

pub fn text_of(groups: [GroupFindings], layers: [Layer], delays: Delays) -> Text {
  var parts = groups.map(group => group_text(group, layers, delays))
  parts.push(pass_lists(groups.flat_map(group => group.rows)))
  parts.join("\n")
}

// A heading, a table, and then what to do about each signal that fails.
fn group_text(group: GroupFindings, layers: [Layer], delays: Delays) -> Text {
  GroupFindings { name, tolerance, rows } = group
  outcome = if group.is_matched() { "matched" } else { "NOT MATCHED" }
  var lines: List<Text> = ["{name}: {outcome} within {tolerance} ps"]
  for line in table_of(rows).lines() { lines.push("  {line}") }

  for row in rows {
    for remedy in remedies(row, exactly(tolerance), layers, delays) {
      lines.push("  {row.name} {remedy}")
    }
  }

  lines.join("\n") + "\n"
}

// Each of these follows the signal's name.
fn remedies(row: Row, tolerance: Delay, layers: [Layer], delays: Delays) -> List<Text> {
  if row.verdict.passes() { return [] }

  match row.verdict {
    :faulty(fault) => ["is {describe_fault(fault, row.receivers, layers)}"]
    :timed(standings, sections) if row.names_its_receivers() => {
      plan = plan_for(standings.map(standing => standing.lead), sections, tolerance, delays)
      describe_plan(plan, row.receivers.filter_map(name => name), layers)
    }
    :timed(standings, _) => {
      choices = depths_visited(standings[0].timing.route).map(depth => {
        extra = extra_length(standings[0].lead, tolerance, delays.rate_at(depth))
        "{describe_length(extra)} on {name_at(layers, depth)}"
      })

      ["needs another {choices.join(", or ")}"]
    }
  }
}

fn describe_plan(plan: Plan, receivers: [Name], layers: [Layer]) -> List<Text> {
  var lines: List<Text> = plan.additions.map(addition => {
    length = "{decimal.text(addition.micrometers, 3)} mm on {name_at(layers, addition.layer)}"
    "needs another {length}, in the section for {addition.receivers.map(i => receivers[i]).join(", ")}"
  })

  for i, lead in plan.still_early {
    lines.push(
      "would still be {picoseconds(lead else continue, :ceiling)} ps early at {receivers[i]}"
    )
  }

  lines
}

// Sets the older checker's pass list beside this one's.
fn pass_lists(rows: [Row]) -> Text {
  lists = [
    pass_list("pass both checks", rows, by_copper: true, by_timing: true),
    pass_list("pass only the old check", rows, by_copper: true, by_timing: false),
    pass_list("pass only the timing check", rows, by_copper: false, by_timing: true),
    pass_list("fail both checks", rows, by_copper: false, by_timing: false),
  ]

  lists.join("")
}

fn pass_list(title: Str, rows: [Row], by_copper: Bool, by_timing: Bool) -> Text {
  names = rows
    .filter(row => row.copper.passes == by_copper and row.verdict.passes() == by_timing)
    .map(row => row.name)

  if names.is_empty() { "{title} (0)\n" } else { "{title} ({names.size}): {names.join(", ")}\n" }
}

// Has a line for each signal and receiver. A group that gives `receiver` has no column for it.
fn table_of(rows: [Row]) -> Text {
  var cells: List<List<Text>> = [
    ["signal", "receiver", "copper mm", "old check", "path mm", "delay ps", "early ps", "timing"],
  ]

  for row in rows {
    old_word: Text = if row.copper.passes { "pass" } else { "fail" }
    for i, receiver in row.receivers {
      timing: List<Text> = match row.verdict {
        :timed(standings, _) => timing_cells(standings[i])
        :faulty(fault) => ["-", "-", "-", fault_word(fault)]
      }

      cells.push([row.name, receiver else "", millimeters(row.copper.copper_nm), old_word] + timing)
    }
  }

  var alignments: List<unicode.Align> = [:left, :left, :right, :left, :right, :right, :right, :left]
  if not rows.any(row => row.names_its_receivers()) {
    for edit line in cells { _ = line.remove(1) }
    _ = alignments.remove(1)
  }

  unicode.format_table(cells, alignments)
}

// A lead is rounded up, so that one that fails never looks equal to the tolerance.
fn timing_cells(standing: Standing) -> List<Text> {
  [
    millimeters(standing.timing.route.length_nm()),
    picoseconds(standing.timing.delay, :half_up),
    picoseconds(standing.lead, :ceiling),
    if standing.is_early { "EARLY" } else { "pass" },
  ]
}

table fault_word(fault: Fault) -> Text {
  :gap(_, _) => "BROKEN"
  :loose(_)  => "BROKEN"
  :looped(_) => "LOOPED"
}

fn describe_fault(fault: Fault, receivers: [Name?], layers: [Layer]) -> Text {
  match fault {
    :gap(end, missed) => {
      stop = "broken: the copper from its sender stops at {place(end, layers)}"
      names = missed.filter_map(index => receivers[index])
      if names.is_empty() { stop } else { "{stop}, short of {names.join(", ")}" }
    }
    :loose(start) => "broken: the copper at {place(start, layers)} isn't joined to its route"
    :looped(point) => "looped: there's a loop through {place(point, layers)}"
  }
}

fn depths_visited(route: Route) -> List<Depth> {
  Set.of(route.corners.map(corner => corner.depth)).keys().sorted()
}

fn describe_length(extra: ExtraLength) -> Text {
  least = decimal.text(extra.least, 3)
  if extra.least < extra.most { return "{least} to {decimal.text(extra.most, 3)} mm" }
  if extra.least == extra.most { return "{least} mm" }

  // The whole of `least` would make the signal the late one.
  "{least} mm (just under)"
}

fn place(point: Point, layers: [Layer]) -> Text {
  x = Millimeters.units(point.x).text().without_trailing_zeros()
  y = Millimeters.units(point.y).text().without_trailing_zeros()
  "({x}, {y}) on {name_at(layers, point.depth)}"
}

fn millimeters(nanometers: Int) -> Text { thousandths(nanometers, 1000, :half_up) }

fn picoseconds(delay: Delay, rounding: Round) -> Text {
  thousandths(delay.units, 1_000_000, rounding)
}

fn thousandths(units: Int, units_each: Int, rounding: Round) -> Text {
  decimal.text(i128(units).div_round(units_each, rounding) else panic("the divisor isn't zero"), 3)
}
