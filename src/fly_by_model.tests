// A plain model of the report on signals that visit several chips. Its sections come from how each
// signal was made, and it finds their lengths by adding a micrometer at a time.
import random { Rng }
import server/scenarios { CommandResult }
import ./board
import ./geometry { Point }
import ./main { check, single_spaced }
import ./sample_boards { Drawing, Plane, SampleGroup, board_file, parts_at, thousandths }
import ./sketch { path }

// The way from one chip's branch to the next's: along the top, and then along `plane` and back up.
// The chip is at the end of a stub, or right on the line. Lengths are in micrometers. There may be
// a resistor on the line and another at the end of the stub, in thousandths of a picosecond.
data Visit {
  chip: Text,
  on_top: Int,
  plane: Plane,
  below: Int,
  stub: Int,
  line_resistor: Int,
  stub_resistor: Int,
}

// `listed` has each visit's index, in the order that the file gives their chips.
data FlyBy { visits: List<Visit>, listed: List<Int> }

fn FlyBy.drawing(self) -> Drawing {
  sender = Point { x: 0, y: 0, depth: 0 }
  var here = sender, pads = List<Point>(), segments = List<geometry.Segment>()
  var resistors = List<(Point, Int)>()
  for visit in @visits {
    down = Point { ..here, x: here.x + visit.on_top * 1000 }
    up = Point { ..down, x: down.x + visit.below * 1000 }
    pad = Point { ..up, y: visit.stub * 1000 }
    depth = visit.plane.depth
    segments.append(path([here, down, Point { ..down, depth }, Point { ..up, depth }, up, pad]))
    pads.push(pad)
    resistors.push((Point { ..down, depth }, visit.line_resistor))
    if visit.stub > 0 { resistors.push((pad, visit.stub_resistor)) }
    here = up
  }

  parts = parts_at(resistors.filter(resistor => resistor.1 > 0))
  Drawing { sender, receivers: @listed.map(i => pads[i]), names: @chips(), segments, parts }
}

fn FlyBy.chips(self) -> List<Text> { @listed.map(i => @visits[i].chip) }

fn FlyBy.path(self, index: Int) -> Int {
  @visits[..=index].sum(one => one.on_top + 2 * one.plane.depth / 1000 + one.below)
    + @visits[index].stub
}

// In millionths of a picosecond, by the figures in boards/delays.json.
fn FlyBy.delay(self, index: Int) -> Int {
  own = @visits[index]
  on_stub = if own.stub > 0 { own.stub * 5900 + own.stub_resistor * 1000 } else { 0 }
  on_stub + @visits[..=index].sum(
    one => one.line_resistor * 1000 + one.on_top * 5900 + match one.plane {
      :top => one.below * 5900
      :inner => 2 * 1_500_000 + one.below * 6900
      :bottom => 2 * 11_500_000 + one.below * 5900
    }
  )
}

fn FlyBy.lead(self, index: Int, group: [FlyBy]) -> Int {
  var latest = 0
  for other in group {
    at = other.visits.find_where(visit => visit.chip == @visits[index].chip) else continue
    latest = max(latest, other.delay(at))
  }

  latest - @delay(index)
}

// A section is the way to a visit's branch, or its stub. The last stub doesn't branch.
data Section { visit: Int, is_stub: Bool, leads_to: List<Int> }

fn FlyBy.sections(self) -> List<Section> {
  var sections = List<Section>()
  for visit, one in @visits {
    sections.push(Section { visit, is_stub: false, leads_to: @listed.filter(i => i >= visit) })
    if one.stub > 0 and visit < @visits.size - 1 {
      sections.push(Section { visit, is_stub: true, leads_to: [visit] })
    }
  }

  sections.sorted_by(
    section => (-section.leads_to.size, @listed.find(section.leads_to[0]) else panic("it's listed"))
  )
}

fn FlyBy.plane_of(self, section: Section) -> Plane {
  visit = @visits[section.visit]
  on_top = visit.on_top + if section.visit == @visits.size - 1 { visit.stub } else { 0 }
  if section.is_stub or on_top >= visit.below { :top } else { visit.plane }
}

fn FlyBy.lengthened(self, section: Section, plane: Plane, added: Int) -> FlyBy {
  var longer = self
  edit visit = longer.visits[section.visit]
  if section.is_stub {
    visit.stub += added
  } else if plane == :top {
    visit.on_top += added
  } else {
    visit.below += added
  }

  longer
}

// Returns the advice, without the signal's name, and the signal once that has been followed.
fn FlyBy.advised(self, group: [FlyBy], tolerance: Int) -> (List<Text>, FlyBy) {
  var lines = List<Text>(), now = self
  for section in @sections() {
    plane = @plane_of(section)
    var added = 0, longer = now
    loop {
      next = longer.lengthened(section, plane, 1)
      if section.leads_to.any(i => next.lead(i, group) < 0) { break }
      (added, longer) = (added + 1, next)
    }

    early = section.leads_to.filter(i => now.lead(i, group) > tolerance)
    if added > 0
        and (early == section.leads_to or early.any(i => longer.lead(i, group) <= tolerance)) {
      chips = section.leads_to.map(i => @visits[i].chip).join(", ")
      lines.push(
        "needs another {thousandths(added)} mm on {plane.name}, in the section for {chips}"
      )
      now = longer
    }
  }

  for i in @listed.filter(one => now.lead(one, group) > tolerance) {
    lines.push(
      "would still be {thousandths((now.lead(i, group) + 999) / 1000)} ps early at {@visits[i].chip}"
    )
  }

  (lines, now)
}

fn FlyBy.copper(self) -> Int {
  last = @visits.size - 1
  @path(last) + @visits[..last].sum(visit => visit.stub)
}

fn FlyBy.passes(self, group: [FlyBy], tolerance: Int) -> Bool {
  @listed.all(i => @lead(i, group) <= tolerance)
}

// The signal's rows of the table, with single spaces and without its name.
fn FlyBy.rows(self, group: [FlyBy], tolerance: Int) -> List<Text> {
  old_word = if group.all(other => other.copper() - @copper() <= 500) { "pass" } else { "fail" }
  @listed.map(i => {
    lead = @lead(i, group)
    figures = [@path(i), (@delay(i) + 500) / 1000, (lead + 999) / 1000].map(thousandths).join(" ")
    new_word = if lead <= tolerance { "pass" } else { "EARLY" }
    "{@visits[i].chip} {thousandths(@copper())} {old_word} {figures} {new_word}"
  })
}

// The signals are near copies of one line. Any after the first two may stop short of the last
// chips. About half the groups have resistors.
fn generated_fly_bys(edit rng: Rng) -> List<FlyBy> {
  planes = List.filled_by(1 + rng.below(4), _ => Plane.all[rng.below(3)])
  most_fs = 600 * rng.below(2)
  List.filled_by(2 + rng.below(3), signal => {
    count = if signal < 2 { planes.size } else { 1 + rng.below(planes.size) }
    visits = List.filled_by(count, i => Visit {
      chip: "U{i}",
      on_top: 100 + 50 * rng.below(6),
      plane: planes[i],
      below: 100 + 50 * rng.below(6),
      stub: rng.below(2) * rng.below(200),
      line_resistor: rng.below(2) * rng.below(most_fs + 1),
      stub_resistor: rng.below(2) * rng.below(most_fs + 1),
    })

    var listed = List.filled_by(count, i => i)
    rng.shuffle(edit listed)
    FlyBy { visits, listed }
  })
}

test "the generated signals get plenty of each kind of advice" {
  var rng = random.new(1), advice = List<Text>()
  for _ in 0..400 {
    group = generated_fly_bys(edit rng)
    advice.append(group.map(signal => signal.advised(group, 590_000).0.join("\n")))
  }

  expect advice.count(lines => lines.is_empty()) >= 50
  expect advice.count(lines => lines.count("needs") > 1) >= 50
  for words in ["on top", "on inner", "on bottom", "would still be"] {
    expect advice.count(lines => lines.contains(words)) >= 50
  }
}

fn check_fly_bys(signals: [FlyBy], tolerance_fs: Int) -> CommandResult {
  tolerance_ps = board.Picoseconds.units(tolerance_fs)
  check(board_file([SampleGroup { tolerance_ps, signals: signals.map(one => one.drawing()) }]))
}

const tolerances_fs = [0, 6, 295, 590, 1500]

test "the table and the advice for several receivers agree with a plain model" (seed: u64)
    with scenarios {
  var rng = random.new(seed), rows = List<Text>(), advice = List<Text>()
  group = generated_fly_bys(edit rng)
  tolerance_fs = tolerances_fs[rng.below(5)]
  tolerance = tolerance_fs * 1000
  for i, signal in group {
    rows.append(signal.rows(group, tolerance).map(row => "g0s{i} {row}"))
    advice.append(signal.advised(group, tolerance).0.map(line => "g0s{i} {line}"))
  }

  outcome = check_fly_bys(group, tolerance_fs)
  lines = single_spaced(outcome)
  expect lines[2..lines.size - 5] == rows + advice
  expect outcome.exit_code == if group.all(one => one.passes(group, tolerance)) { 0 } else { 1 }
}

// The lengthened signals are checked beside the old ones, so each is measured from the old latest.
test "following all the advice makes nothing late, and leaves early just what it said" (seed: u64)
    with scenarios {
  var rng = random.new(seed)
  group = generated_fly_bys(edit rng)
  tolerance_fs = tolerances_fs[rng.below(5)]
  lengthened = group.map(signal => signal.advised(group, tolerance_fs * 1000).1)
  before = single_spaced(check_fly_bys(group, tolerance_fs))
  after = single_spaced(check_fly_bys(group + lengthened, tolerance_fs))

  for i, signal in group {
    for chip in signal.chips() {
      expect timing_in(after, "g0s{i} {chip} ") == timing_in(before, "g0s{i} {chip} ")

      (lead, word) = timing_in(after, "g0s{group.size + i} {chip} ")
      said = before.filter(line => line.starts_with("g0s{i} would") and line.ends_with(chip))
      expect said.join("")
        == if word == "pass" { "" } else { "g0s{i} would still be {lead} ps early at {chip}" }
    }
  }
}

// The last two cells of the row that starts this way.
fn timing_in(lines: [Text], start: Str) -> (Text, Text) {
  row = lines.first_where(line => line.starts_with(start)) else panic("there's no such row")
  cells = row.words().list()
  (cells[6], cells[7])
}
