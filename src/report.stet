// Words the results for the designer.
import decimal
import unicode
import ./advice { ExtraLength, Plan, extra_length, plan_for }
import ./board { Layer, Name, name_at }
import ./delays { Delay, Delays, exactly }
import ./findings { Row, GroupFindings }
import ./geometry { Depth, Millimeters, Point }
import ./matching { Standing }
import ./route { Fault, Route }

pub fn text_of(groups: [GroupFindings], layers: [Layer], delays: Delays) -> Text {
  var paragraphs = groups.map(group => group_text(group, layers, delays))
  paragraphs.push(pass_lists(groups.flat_map(group => group.rows)))
  paragraphs.join("\n")
}

// A heading, a table, and then what to do about each signal that fails.
fn group_text(group: GroupFindings, layers: [Layer], delays: Delays) -> Text {
  GroupFindings { name, tolerance, rows } = group
  outcome = if group.is_matched() { "matched" } else { "NOT MATCHED" }
  body = if group.names_its_receivers() {
    table_for_several(rows)
      + remedy_lines(rows, row => remedies_for_several(row, exactly(tolerance), layers, delays))
  } else {
    table_for_one(rows)
      + remedy_lines(rows, row => [remedy_for_one(row, exactly(tolerance), layers, delays)])
  }

  "{name}: {outcome} within {tolerance} ps\n{body}"
}

// Each remedy follows its signal's name.
fn remedy_lines(rows: [Row], remedies: fn(Row) -> List<Text>) -> Text {
  var lines = ""
  for row in rows {
    if row.verdict.passes() { continue }
    for remedy in remedies(row) { lines.add("  {row.name} {remedy}\n") }
  }

  lines
}

// A group that gives `receiver` has a line for each signal.
fn table_for_one(rows: [Row]) -> Text {
  table_lines(["signal"], rows.map(row => [row.name] + result_cells(row, 0)))
}

fn remedy_for_one(row: Row, tolerance: Delay, layers: [Layer], delays: Delays) -> Text {
  match row.verdict {
    :faulty(fault) => describe_fault(fault, layers)
    :timed([standing], _) => describe_choices(standing, tolerance, layers, delays)
    :timed(_, _) => panic("a signal that gives `receiver` has just one")
  }
}

// The length may be added on any layer that the route visits.
fn describe_choices(standing: Standing, tolerance: Delay, layers: [Layer], delays: Delays) -> Text {
  choices = depths_visited(standing.timing.route).map(depth => {
    extra = extra_length(standing.lead, tolerance, delays.rate_at(depth))
    "{describe_length(extra)} on {name_at(layers, depth)}"
  })

  "needs another {choices.join(", or ")}"
}

// A group that gives `receivers` has a line for each signal and receiver.
fn table_for_several(rows: [Row]) -> Text {
  var cells = List<List<Text>>()
  for row in rows {
    for i, receiver in take receiver_names(row) {
      cells.push([row.name, receiver] + result_cells(row, i))
    }
  }

  table_lines(["signal", "receiver"], cells)
}

fn remedies_for_several(row: Row, tolerance: Delay, layers: [Layer], delays: Delays) -> List<Text> {
  receivers = receiver_names(row)
  match row.verdict {
    :faulty(fault) if fault is :gap(_, missed) => [
      "{describe_fault(fault, layers)}, short of {names_at(missed, receivers)}",
    ]
    :faulty(fault) => [describe_fault(fault, layers)]
    :timed(standings, sections) => {
      plan = plan_for(standings.map(standing => standing.lead), sections, tolerance, delays)
      describe_plan(plan, receivers, layers)
    }
  }
}

fn receiver_names(row: Row) -> List<Name> {
  row.receivers.map(name => name else panic("a group has one form"))
}

fn names_at(indexes: [Size], names: [Name]) -> Text { indexes.map(i => names[i]).join(", ") }

fn describe_plan(plan: Plan, receivers: [Name], layers: [Layer]) -> List<Text> {
  var lines: List<Text> = plan.additions.map(addition => {
    length = "{decimal.text(addition.micrometers, 3)} mm on {name_at(layers, addition.layer)}"
    "needs another {length}, in the section for {names_at(addition.receivers, receivers)}"
  })

  for i, lead in plan.still_early {
    lines.push(
      "would still be {picoseconds(lead else continue, :ceiling)} ps early at {receivers[i]}"
    )
  }

  lines
}

// Sets the older checker's pass list beside this one's.
fn pass_lists(rows: [Row]) -> Text {
  lists = [
    pass_list("pass both checks", rows, by_copper: true, by_timing: true),
    pass_list("pass only the old check", rows, by_copper: true, by_timing: false),
    pass_list("pass only the timing check", rows, by_copper: false, by_timing: true),
    pass_list("fail both checks", rows, by_copper: false, by_timing: false),
  ]

  lists.join("")
}

fn pass_list(title: Str, rows: [Row], by_copper: Bool, by_timing: Bool) -> Text {
  names = rows
    .filter(row => row.copper.passes == by_copper and row.verdict.passes() == by_timing)
    .map(row => row.name)

  if names.is_empty() { "{title} (0)\n" } else { "{title} ({names.size}): {names.join(", ")}\n" }
}

const result_titles: List<Text> = [
  "copper mm", "old check", "path mm", "delay ps", "early ps", "timing",
]

const result_alignments: List<unicode.Align> = [:right, :left, :right, :right, :right, :left]

// Each line of `cells` has a name for each of `name_titles`, and then its results.
fn table_lines(name_titles: [Text], take cells: List<List<Text>>) -> Text {
  cells.insert(0, name_titles + result_titles)
  alignments = List.filled(name_titles.size, unicode.Align.left) + result_alignments
  var lines = ""
  for line in unicode.format_table(cells, alignments).lines() { lines.add("  {line}\n") }
  lines
}

// What the two checks say about the signal at one of its receivers.
fn result_cells(row: Row, receiver: Size) -> List<Text> {
  old_word: Text = if row.copper.passes { "pass" } else { "fail" }
  timing: List<Text> = match row.verdict {
    :timed(standings, _) => timing_cells(standings[receiver])
    :faulty(fault) => ["-", "-", "-", fault_word(fault)]
  }

  [millimeters(row.copper.copper_nm), old_word] + timing
}

// A lead is rounded up, so that one that fails never looks equal to the tolerance.
fn timing_cells(standing: Standing) -> List<Text> {
  [
    millimeters(standing.timing.route.length_nm()),
    picoseconds(standing.timing.delay, :half_up),
    picoseconds(standing.lead, :ceiling),
    if standing.is_early { "EARLY" } else { "pass" },
  ]
}

table fault_word(fault: Fault) -> Text {
  :gap(_, _) => "BROKEN"
  :loose(_)  => "BROKEN"
  :looped(_) => "LOOPED"
}

fn describe_fault(fault: Fault, layers: [Layer]) -> Text {
  match fault {
    :gap(end, _) => "is broken: the copper from its sender stops at {place(end, layers)}"
    :loose(start) => "is broken: the copper at {place(start, layers)} isn't joined to its route"
    :looped(point) => "is looped: there's a loop through {place(point, layers)}"
  }
}

fn depths_visited(route: Route) -> List<Depth> {
  Set.of(route.corners.map(corner => corner.depth)).keys().sorted()
}

fn describe_length(extra: ExtraLength) -> Text {
  least = decimal.text(extra.least, 3)
  if extra.least < extra.most { return "{least} to {decimal.text(extra.most, 3)} mm" }
  if extra.least == extra.most { return "{least} mm" }

  // The whole of `least` would make the signal the late one.
  "{least} mm (just under)"
}

fn place(point: Point, layers: [Layer]) -> Text {
  x = Millimeters.units(point.x).text().without_trailing_zeros()
  y = Millimeters.units(point.y).text().without_trailing_zeros()
  "({x}, {y}) on {name_at(layers, point.depth)}"
}

fn millimeters(nanometers: Int) -> Text { thousandths(nanometers, 1000, :half_up) }

fn picoseconds(delay: Delay, rounding: Round) -> Text {
  thousandths(delay.units, 1_000_000, rounding)
}

fn thousandths(units: Int, units_each: Int, rounding: Round) -> Text {
  decimal.text(i128(units).div_round(units_each, rounding) else panic("the divisor isn't zero"), 3)
}
