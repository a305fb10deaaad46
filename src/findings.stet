// Gathers what the two checks say about a board. The report and the exit code come from this alone.
import ./board { Board, GivenDelay, Group }
import ./delays { Delays }
import ./matching { Verdict, check_group, is_matched }
import ./old_checker { CopperTotal }

// What the two checks say about one signal.
pub data Row { name: Text, verdict: Verdict, copper: CopperTotal }

// This holds no segments, so the report can't depend on how they were listed.
pub data Section { name: Text, tolerance: GivenDelay, rows: List<Row> }

pub fn Section.is_matched(self) -> Bool {
  claim result == every row in @rows { row.verdict is :on_time(_, _) }

  is_matched(@rows.map(row => row.verdict))
}

// Returns a section for each group.
pub fn check_board(layout: Board, delays: Delays, copper: Map<Text, CopperTotal>) -> List<Section> {
  // Whatever the old checker said, each verdict is the timing check's.
  claim if succeeds {
    result.size == layout.groups.size and every i, group in layout.groups {
      check_group(group, delays) returns verdicts
        and is_section_of(result[i], group, verdicts, copper)
    }
  }

  layout.groups.map(group => section_of(group, check_group(group, delays), copper))
}

pub spec fn is_section_of(
  section: Section,
  group: Group,
  verdicts: [Verdict],
  copper: Map<Text, CopperTotal>,
) -> Bool {
  section.name == group.name
    and section.tolerance == group.tolerance
    and section.rows.size == group.signals.size == verdicts.size
    and every i, row in section.rows {
      row.name == group.signals[i].name
        and row.verdict == verdicts[i]
        and copper.get(row.name) == row.copper
    }
}

fn section_of(group: Group, verdicts: [Verdict], copper: Map<Text, CopperTotal>) -> Section {
  require verdicts.size == group.signals.size

  claim is_section_of(result, group, verdicts, copper)

  var rows = List<Row>()
  for i, signal in group.signals {
    total = copper.get(signal.name) else panic("every signal has a total")
    rows.push(Row { name: signal.name, verdict: verdicts[i], copper: total })
  }

  Section { name: group.name, tolerance: group.tolerance, rows }
}
