// Runs the whole command on the boards in test/'s folders. A case is NAME.json, and NAME.out is its
// report, unless it's refused. The delays are test/case_delays.json, unless a test gives others.
import server/scenarios { CommandResult }
import ./main { check, refusal }

const case_delays: Str = embed "../test/case_delays.json"

const route_files = embed "../test/routes/"
const receiver_files = embed "../test/receivers/"
const part_files = embed "../test/parts/"
const name_files = embed "../test/names/"
const break_files = embed "../test/breaks/"

type Folder = routes | receivers | parts | names | breaks

fn Folder.file(self, name: Str) -> Text {
  files = match self {
    :routes => route_files[..]
    :receivers => receiver_files[..]
    :parts => part_files[..]
    :names => name_files[..]
    :breaks => break_files[..]
  }

  (_, bytes) = files.first_where(file => file.0 == name) else panic("there's no such file")
  bytes.utf8_lossy()
}

fn check_case(folder: Folder, name: Str, delays_json: Str = case_delays) -> CommandResult {
  check(folder.file("{name}.json"), delays_json)
}

fn expect_report(folder: Folder, name: Str, exit_code: u8, delays_json: Str = case_delays) {
  expect check_case(folder, name, delays_json)
    == CommandResult { exit_code, stdout: folder.file("{name}.out") }
}

test "a loop on a dead end is reported, and the other signals are still compared" with scenarios {
  expect_report(:routes, "loop_on_a_dead_end", exit_code: 1)
}

test "a length is advised for each layer, even if none fits exactly" with scenarios {
  expect_report(:routes, "two_layers", exit_code: 1)
}

// This has no passage straight from top to bottom.
const stepped_delays = """
  \{"layers_ps_per_mm": \{"top": 6, "inner": 7, "bottom": 6},
  "passages": [\{"between": ["top", "inner"], "ps": 2}, \{"between": ["inner", "bottom"], "ps": 10}]}
  """

test "overlaps, overshoots and a dead end's via add nothing, and need no delay" with scenarios {
  expect_report(:routes, "spare_copper", exit_code: 0, delays_json: stepped_delays)
}

test "stacked vias are one passage, which needs its own delay" with scenarios {
  expect check_case(:routes, "stacked_vias", stepped_delays)
    == refusal("delays: signal DQ1: there's no delay for the passage between top and bottom")
}

test "signals are matched at each of their receivers" with scenarios {
  expect_report(:receivers, "two_clocks", exit_code: 0)
  expect_report(:receivers, "broken", exit_code: 1)
}

test "advice says which section needs the length, and what would still be early" with scenarios {
  name = each("short_trunk", "forked_via", "still_early", "no_tolerance")
  expect_report(:receivers, name, exit_code: 1)
}

test "a section with only a via gets no advice" with scenarios {
  expect_report(:receivers, "only_a_via", exit_code: 1)
}

test "a misspelled receiver or a mixed group exits with 2" with scenarios {
  expect check_case(:receivers, "misspelled")
    == refusal("board: signal A1: no other signal in its group has a receiver named U22")
  expect check_case(:receivers, "mixed")
    == refusal("board: group address mixes receiver and receivers")
}

test "parts go into the delay, and so the verdicts and the advice" with scenarios {
  (name, exit_code): (Str, u8) = each(
    ("one_resistor", 1),
    ("made_up_for", 0),
    ("pads_and_vias", 0),
    ("at_tolerance", 1),
    ("before_both_chips", 1),
    ("at_a_branch", 1),
  )

  expect_report(:parts, name, exit_code)
}

test "a part in a gap leaves the gap to be reported" with scenarios {
  expect_report(:parts, "in_a_gap", exit_code: 1)
}

test "a part that's off the copper or has another's name exits with 2" with scenarios {
  expect check_case(:parts, "off_copper")
    == refusal("board: signal DQ1: part R7 isn't on its copper")
  expect check_case(:parts, "same_name") == refusal("board: signal DQ1: two parts are named R8")
}

test "a space after a receiver's name exits with 2, and doesn't split the comparison"
    with scenarios {
  expect check_case(:names, "stray_space")
    == refusal(`board: signal A0: the receiver name "U1 " begins or ends with a space`)
}

fn delays_with_layer(name: Str) -> Text {
  case_delays.replace(`"bottom": 6`, "\"bottom\": 6, \"{name}\": 7")
}

test "a stray space is refused in the delays, even for a layer that the board lacks"
    with scenarios {
  expect check_case(:names, "one_trace", delays_with_layer("spare "))
    == refusal(`delays: the layer name "spare " begins or ends with a space`)
}

test "a rate is otherwise ignored if its layer isn't the board's, whatever its name"
    with scenarios {
  name = each("spare", "", `tab\t`)
  expect check_case(:names, "one_trace", delays_with_layer(name)).exit_code == 0
}

test "names that differ in any other way are different" with scenarios {
  name = each("u1", "U 1", "U1\u{a0}")
  expect check(Folder.names.file("stray_space.json").replace("U1 ", name)).exit_code == 0
}

test "a name may have spaces inside it" with scenarios {
  expect_report(:names, "inner_spaces", exit_code: 0)
}

test "a break is reported with its place, and the receivers that it cuts off" with scenarios {
  name = each(
    "at_a_dead_end",
    "short_branch",
    "short_of_a_tee",
    "misplaced_receiver",
    "loose_dead_end",
    "tie_and_bare_sender",
    "loose_and_no_via",
  )

  expect_report(:breaks, name, exit_code: 1)
}
