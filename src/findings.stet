// Gathers what the two checks say about a board. The report and the exit code come from this alone.
import ./board { Board, GivenDelay, Group }
import ./delays { Delays }
import ./matching { Verdict, check_group, is_matched }
import ./old_checker { CopperTotal }
import ./report

// What the two checks say about one signal.
pub data Row { name: Text, verdict: Verdict, copper: CopperTotal }

// This holds no segments, so the report can't depend on how they were listed.
pub data Section { name: Text, tolerance: GivenDelay, rows: List<Row> }

pub fn Section.is_matched(self) -> Bool {
  claim result == every row in @rows { row.verdict is :on_time(_, _) }

  is_matched(@rows.map(row => row.verdict))
}

// Returns a section for each group.
pub fn check_board(layout: Board, delays: Delays, copper: Map<Text, CopperTotal>) -> List<Section> {
  claim if fails {
    any group in layout.groups { check_group(group, delays) fails _ }
  }

  claim succeeds == every group in layout.groups {
    every signal in group.signals { matching.can_be_timed(signal, delays) }
  }

  // Whatever the old checker said, each verdict is the timing check's.
  claim if succeeds {
    result.size == layout.groups.size and every i, group in layout.groups {
      check_group(group, delays) returns _
        and is_section_of(result[i], group, check_group(group, delays), copper)
    }
  }

  layout.groups.map(group => section_of(group, check_group(group, delays), copper))
}

pub spec fn is_section_of(
  section: Section,
  group: Group,
  verdicts: [Verdict],
  copper: Map<Text, CopperTotal>,
) -> Bool {
  section.name == group.name
    and section.tolerance == group.tolerance
    and section.rows.size == group.signals.size == verdicts.size
    and every i, row in section.rows {
      row.name == group.signals[i].name
        and row.verdict == verdicts[i]
        and copper.get(row.name) == row.copper
    }
}

fn section_of(group: Group, verdicts: [Verdict], copper: Map<Text, CopperTotal>) -> Section {
  require verdicts.size == group.signals.size

  claim is_section_of(result, group, verdicts, copper)

  var rows = List<Row>()
  for i, signal in group.signals {
    total = copper.get(signal.name) else panic("every signal has a total")
    rows.push(Row { name: signal.name, verdict: verdicts[i], copper: total })
  }

  Section { name: group.name, tolerance: group.tolerance, rows }
}

// Reordering or reversing any signal's segments changes no finding, and so neither the report, its
// pass lists nor the exit code. That's given the same totals from the old checker, which is Python
// and can only be tested.
pub proof fn listing_is_ignored(
  layout: Board,
  other: Board,
  delays: Delays,
  copper: Map<Text, CopperTotal>,
) {
  require layout.is_relisted_as(other)

  claim if check_board(layout, delays, copper) returns sections
      and check_board(other, delays, copper) returns others {
    sections == others
      and report.text_of(sections, layout.layers, delays)
        == report.text_of(others, other.layers, delays)
  }

  if check_board(layout, delays, copper) returns sections
      and check_board(other, delays, copper) returns others {
    prove every i in 0..sections.size { sections[i] == others[i] } by {
      one_section(layout.groups[i], other.groups[i], sections[i], others[i], delays, copper)
    }
  }
}

proof fn one_section(
  group: Group,
  other: Group,
  a: Section,
  b: Section,
  delays: Delays,
  copper: Map<Text, CopperTotal>,
) {
  require group.is_relisted_as(other)
  require check_group(group, delays) returns _
    and is_section_of(a, group, check_group(group, delays), copper)
  require check_group(other, delays) returns _
    and is_section_of(b, other, check_group(other, delays), copper)

  claim a == b

  matching.listing_is_ignored(group, other, delays)
}
