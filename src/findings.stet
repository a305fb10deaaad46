// Gathers what the two checks say about a board. The report and the exit code come from this alone.
import ./board { Board, GivenDelay, Group, Name }
import ./delays { Delays }
import ./matching { Verdict, check_group, is_matched }
import ./old_checker { CopperTotal }
import ./report

// What the two checks say about one signal.
pub data Row { name: Text, receivers: List<Name?>, verdict: Verdict, copper: CopperTotal }

// This holds no segments, so the report can't depend on how they were listed.
pub data GroupFindings { name: Text, tolerance: GivenDelay, rows: List<Row> }

// A group gives `receivers` for all of its signals, or `receiver` for all of them.
pub fn GroupFindings.names_its_receivers(self) -> Bool {
  @rows.any(row => row.receivers.any(name => name is not none))
}

pub fn GroupFindings.is_matched(self) -> Bool {
  claim result == every row in @rows { row.verdict.passes() }

  is_matched(@rows.map(row => row.verdict))
}

// Returns the findings for each group.
pub fn check_board(
  layout: Board,
  delays: Delays,
  copper: Map<Text, CopperTotal>,
) -> List<GroupFindings> {
  claim if fails {
    any group in layout.groups { check_group(group, delays) fails _ }
  }

  claim succeeds == every group in layout.groups {
    every signal in group.signals { matching.can_be_timed(signal, delays) }
  }

  // Whatever the old checker said, each verdict is the timing check's.
  claim if succeeds {
    result.size == layout.groups.size and every i, group in layout.groups {
      check_group(group, delays) returns _
        and are_findings_for(result[i], group, check_group(group, delays), copper)
    }
  }

  layout.groups.map(group => findings_for(group, check_group(group, delays), copper))
}

pub spec fn are_findings_for(
  found: GroupFindings,
  group: Group,
  verdicts: [Verdict],
  copper: Map<Text, CopperTotal>,
) -> Bool {
  found.name == group.name
    and found.tolerance == group.tolerance
    and found.rows.size == group.signals.size == verdicts.size
    and every i, row in found.rows {
      row.name == group.signals[i].name
        and row.receivers == group.signals[i].receivers.map(receiver => receiver.name)
        and row.verdict == verdicts[i]
        and copper.get(row.name) == row.copper
    }
}

fn findings_for(
  group: Group,
  verdicts: [Verdict],
  copper: Map<Text, CopperTotal>,
) -> GroupFindings {
  require verdicts.size == group.signals.size

  claim are_findings_for(result, group, verdicts, copper)

  var rows = List<Row>()
  for i, signal in group.signals {
    total = copper.get(signal.name) else panic("every signal has a total")
    receivers = signal.receivers.map(receiver => receiver.name)
    rows.push(Row { name: signal.name, receivers, verdict: verdicts[i], copper: total })
  }

  GroupFindings { name: group.name, tolerance: group.tolerance, rows }
}

// Reordering or reversing any signal's segments, or reordering its parts, changes no finding, and
// so neither the report, its pass lists nor the exit code. That's given the same totals from the
// old checker, which is Python and can only be tested.
pub proof fn listing_is_ignored(
  layout: Board,
  other: Board,
  delays: Delays,
  copper: Map<Text, CopperTotal>,
) {
  require layout.is_relisted_as(other)

  claim if check_board(layout, delays, copper) returns found
      and check_board(other, delays, copper) returns others {
    found == others
      and report.text_of(found, layout.layers, delays)
        == report.text_of(others, other.layers, delays)
  }

  if check_board(layout, delays, copper) returns found
      and check_board(other, delays, copper) returns others {
    prove every i in 0..found.size { found[i] == others[i] } by {
      one_group(layout.groups[i], other.groups[i], found[i], others[i], delays, copper)
    }
  }
}

proof fn one_group(
  group: Group,
  other: Group,
  a: GroupFindings,
  b: GroupFindings,
  delays: Delays,
  copper: Map<Text, CopperTotal>,
) {
  require group.is_relisted_as(other)
  require check_group(group, delays) returns _
    and are_findings_for(a, group, check_group(group, delays), copper)
  require check_group(other, delays) returns _
    and are_findings_for(b, other, check_group(other, delays), copper)

  claim a == b

  matching.listing_is_ignored(group, other, delays)
}
