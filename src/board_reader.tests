const group = """
  \{"name": "bus", "tolerance_mm": 0.5, "tolerance_ps": 2.5, "signals": [\{
    "name": "A",
    "sender": \{"layer": "top", "at": [0, 0]},
    "receiver": \{"layer": "bottom", "at": [1.5, -0.000001]},
    "traces": [\{"layer": "top", "from": [0, 0], "to": [1.5, -0.000001]}],
    "vias": [\{"at": [1.5, -0.000001], "from": "top", "to": "bottom"}]
  }]}
  """

fn board_with(groups: Str) -> Text {
  `{"layer_depths_mm": {"top": 0, "bottom": 1.6}, "groups": [` + groups + "]}"
}

fn refusal(source: Str) -> Text {
  _ = read_board(source) catch e { return e.message }
  "accepted"
}

fn refusal_after(before: Str, after: Str) -> Text {
  refusal(board_with(group).replace(before, after))
}

test "traces and vias become segments, to the nanometer" {
  sender = Point { x: 0, y: 0, depth: 0 }
  corner = Point { x: 1_500_000, y: -1, depth: 0 }
  receiver = Point { ..corner, depth: 1_600_000 }
  segments: List<Segment> = [
    Segment { from: sender, to: corner },
    Segment { from: corner, to: receiver },
  ]

  signal = Signal {
    name: "A",
    sender,
    receivers: [Receiver { name: none, at: receiver }],
    segments,
  }

  expect read_board(board_with(group)).groups
    == [Group { name: "bus", tolerance: 2.5, signals: [signal] }]
}

test "a board with nothing to check is refused" {
  expect refusal(board_with("")) == "there are no groups"
  expect refusal(board_with(`{"name": "bus", "tolerance_mm": 0, "tolerance_ps": 0, "signals": []}`))
    == "group bus has no signals"
}

test "names have to be printable and distinct" {
  expect refusal(board_with("{group}, {group}")) == "two groups are named bus"
  expect refusal(board_with("{group}, {group.replace("bus", "other")}"))
    == "two signals are named A"
  expect refusal_after(`"A"`, `"A\n"`).contains("can't be blank or have control characters")
  expect refusal_after(`"top": 0`, `" ": 0`) == "a layer's name is blank or has control characters"
}

test "copper has to be somewhere that makes sense" {
  expect refusal_after("1.6", "0") == "layers top and bottom have the same depth"
  expect refusal_after(`"to": "bottom"`, `"to": "side"`) == "signal A: there's no layer named side"
  expect refusal_after(`"to": "bottom"`, `"to": "top"`) == "signal A: a via goes from top to itself"
  expect refusal_after(`"bottom", "at": [1.5, -0.000001]`, `"top", "at": [0, 0]`)
    == "signal A: the sender and receiver are at one place"
}

const u1 = `{"name": "U1", "layer": "top", "at": [1, 0]}`
const u2 = `{"name": "U2", "layer": "bottom", "at": [1, 0]}`
const single = `, "receiver": {"layer": "top", "at": [1, 0]}`

fn listing(receivers: Str) -> Text { `, "receivers": [` + receivers + "]" }

// The signals are named S0, S1 and so on, and each has one of `fields` after its sender.
fn bus_with(fields: [Text]) -> Text {
  signals = List.filled_by(fields.size, i => {
    `{"name": "S` + "{i}" + `", "sender": {"layer": "top", "at": [0, 0]}` + fields[i] + "}"
  })

  board_with(
    `{"name": "bus", "tolerance_mm": 0, "tolerance_ps": 0, "signals": [` + signals.join(", ") + "]}"
  )
}

test "receivers keep their names and their order" {
  expect read_board(bus_with([listing("{u2}, {u1}")])).groups[0].signals[0].receivers == [
    Receiver { name: "U2", at: Point { x: 1_000_000, y: 0, depth: 1_600_000 } },
    Receiver { name: "U1", at: Point { x: 1_000_000, y: 0, depth: 0 } },
  ]
}

test "a signal's receivers have one form, and their own names and places" {
  (fields, message): (Text, Text) = each(
    (single + listing(u1), "it has both receiver and receivers"),
    (single + listing(""), "it has both receiver and receivers"),
    ("", "it has neither receiver nor receivers"),
    (listing(""), "its list of receivers is empty"),
    (listing("{u1}, {u2.replace("U2", "U1")}"), "two receivers are named U1"),
    (
      listing("{u1}, {u2.replace("bottom", "top")}"),
      "receiver U1 and receiver U2 are at one place",
    ),
    (listing(u1.replace("[1, 0]", "[0, 0]")), "the sender and receiver U1 are at one place"),
    (listing(u1.replace("top", "side")), "there's no layer named side"),
  )

  expect refusal(bus_with([listing(u1), fields])) == "signal S1: {message}"
}

test "a null isn't taken for a form that's left out" {
  expect refusal(bus_with([single + `, "receivers": null`])).contains("signals[0].receivers")
  expect refusal(bus_with([listing(u1) + `, "receiver": null`])).contains("signals[0].receiver")
}

test "a group has one form, and no receiver that only one of its signals has" {
  expect refusal(bus_with([listing(u1), single])) == "group bus mixes receiver and receivers"
  expect refusal(bus_with([single, listing(u1)])) == "group bus mixes receiver and receivers"
  expect refusal(bus_with([listing(u1), listing("{u1}, {u2}")]))
    == "signal S1: no other signal in its group has a receiver named U2"
  expect refusal(bus_with([listing(u1), listing(u2), listing("{u1}, {u2}")])) == "accepted"
}

const r1 = `{"name": "R1", "layer": "top", "at": [0.5, 0], "ps": 9.001}`
const wire = `, "traces": [{"layer": "top", "from": [0, 0], "to": [1, 0]}]`

fn with_parts(parts: Str, copper: Str = wire) -> Text {
  single + copper + `, "parts": [` + parts + "]"
}

test "parts may be left out, and may share a place, or a name with another signal's" {
  part = Part { name: "R1", at: Point { x: 500_000, y: 0, depth: 0 }, delay: 9.001 }
  source =
    bus_with([single, with_parts(""), with_parts(r1), with_parts("{r1}, {r1.replace("R1", "C1")}")])
  expect read_board(source).groups[0].signals.map(signal => signal.parts)
    == [[], [], [part], [part, Part { ..part, name: "C1" }]]
}

test "a part's name and layer are checked, even if its signal is broken" {
  copper = each(wire, "")
  expect refusal(bus_with([with_parts("{r1}, {r1}", copper)]))
    == "signal S0: two parts are named R1"
  expect refusal(bus_with([with_parts(r1.replace("top", "side"), copper)]))
    == "signal S0: part R1: there's no layer named side"
}

test "a part that's off a sound signal's copper is refused, however near it is" {
  (before, after) = each(("top", "bottom"), ("[0.5, 0]", "[0.5, 0.000001]"), ("0.5", "1.000001"))
  stray = r1.replace("R1", "R2").replace(before, after)
  expect refusal(bus_with([with_parts("{r1}, {stray}")]))
    == "signal S0: part R2 isn't on its copper"
}

fn wire_and(trace: Str) -> Text { wire.replace("}]", `}, {"layer": "top", ` + trace + "}]") }

test "a dead end is copper, but another signal's trace or one with no length isn't" {
  part = r1.replace("[0.5, 0]", "[0, 1]")
  dead_end = wire_and(`"from": [0, 0], "to": [0, 1]`)
  expect refusal(bus_with([with_parts(part, dead_end)])) == "accepted"

  copper: Text = each(wire, wire_and(`"from": [0, 1], "to": [0, 1]`))
  expect refusal(bus_with([single + dead_end, with_parts(part, copper)]))
    == "signal S1: part R1 isn't on its copper"
}

test "a part may be off the copper of a signal that's broken or looped" {
  copper: Text = each(
    "",
    wire_and(`"from": [5, 5], "to": [6, 5]`),
    wire_and(`"from": [0, 0], "to": [1, 1]}, {"layer": "top", "from": [1, 1], "to": [1, 0]`),
  )

  expect refusal(bus_with([with_parts(r1.replace("top", "bottom"), copper)])) == "accepted"
}

test "a part's delay has the limits of a passage's" {
  for ps in ["0", "1000000"] {
    expect refusal(bus_with([with_parts(r1.replace("9.001", ps))])) == "accepted"
  }

  for ps in ["-0.001", "1000000.001", "9.0001", "null"] {
    expect refusal(bus_with([with_parts(r1.replace("9.001", ps))])).contains("parts[0].ps")
  }
}

test "a misspelled field or a number that doesn't fit is refused with its place" {
  expect refusal_after("vias", "via").contains("line 6: via isn't allowed here")
  expect refusal_after(`"at": [0, 0]`, `"at": [1000.1, 0]`).contains("sender.at[0]")
  expect refusal_after(`"at": [0, 0]`, `"at": [0, 0.0000001]`).contains("sender.at[1]")
  expect refusal_after("2.5", "-1").contains("tolerance_ps")
}

test "damaged input is read or refused, without a panic" (position: u16, new_byte: u8?) {
  var source = board_with(group).into_bytes()
  index = Int(position) % source.size
  if new_byte is some(byte) { source[index] = byte } else { source.truncate(index) }
  _ = read_board(source) catch _ { return }
}
