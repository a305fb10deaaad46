// Writes boards' files for the tests of the whole command.
import random { Rng }
import ./board { Part }
import ./geometry { Millimeters, Point, Segment }

// The layers of boards/delays.json.
pub table Plane | depth: geometry.Depth {
  top           | 0
  inner         | 200_000
  bottom        | 1_600_000
}

// Without `names`, the file gives just the first receiver, as `receiver`.
pub data Drawing {
  sender: Point,
  receivers: List<Point>,
  names: List<Text> = [],
  segments: List<Segment>,
  parts: List<Part> = [],
}

// Takes each part's place, and its delay in thousandths of a picosecond.
pub fn parts_at(places: [(Point, Int)]) -> List<Part> {
  List.filled_by(places.size, i => {
    Part { name: "R{i}", at: places[i].0, delay: board.Picoseconds.units(places[i].1) }
  })
}

pub data SampleGroup { tolerance_ps: board.Picoseconds, signals: List<Drawing> }

// One trace on the top layer, where a millimeter takes 5.9 ps.
pub fn straight(length: Millimeters) -> Drawing {
  sender = Point { x: 0, y: 0, depth: 0 }
  receiver = Point { ..sender, x: length.units }
  Drawing { sender, receivers: [receiver], segments: [Segment { from: sender, to: receiver }] }
}

// The groups are named g0, g1 and so on, and g1's signals are g1s0, g1s1 and so on.
pub fn board_file(groups: [SampleGroup]) -> Text {
  depths = Plane.all.map(plane => "\"{plane.name}\": {Millimeters.units(plane.depth)}")
  entries = List.filled_by(groups.size, i => group_entry("g{i}", groups[i]))
  "\{\"layer_depths_mm\": \{{depths.join(", ")}}, \"groups\": [{entries.join(",\n")}]}"
}

fn group_entry(name: Str, group: SampleGroup) -> Text {
  signals = List.filled_by(group.signals.size, i => signal_entry("{name}s{i}", group.signals[i]))
  """
    \{"name": "{name}", "tolerance_mm": 0.5, "tolerance_ps": {group.tolerance_ps},
    "signals": [{signals.join(",\n")}]}
    """
}

fn signal_entry(name: Str, drawing: Drawing) -> Text {
  traces = drawing.segments.filter(piece => piece.from.depth == piece.to.depth).map(trace_entry)
  vias = drawing.segments.filter(piece => piece.from.depth != piece.to.depth).map(via_entry)
  """
    \{"name": "{name}", "sender": \{{pad(drawing.sender)}}, {receivers_field(drawing)},
    "traces": [{traces.join(", ")}], "vias": [{vias.join(", ")}],
    "parts": [{drawing.parts.map(part_entry).join(", ")}]}
    """
}

fn receivers_field(drawing: Drawing) -> Text {
  if drawing.names.is_empty() { return "\"receiver\": \{{pad(drawing.receivers[0])}}" }

  entries = List.filled_by(drawing.names.size, i => {
    "\{\"name\": \"{drawing.names[i]}\", {pad(drawing.receivers[i])}}"
  })

  "\"receivers\": [{entries.join(", ")}]"
}

fn trace_entry(trace: Segment) -> Text {
  "\{\"layer\": {layer(trace.from)}, \"from\": {place(trace.from)}, \"to\": {place(trace.to)}}"
}

fn via_entry(via: Segment) -> Text {
  "\{\"at\": {place(via.from)}, \"from\": {layer(via.from)}, \"to\": {layer(via.to)}}"
}

fn part_entry(part: Part) -> Text {
  "\{\"name\": \"{part.name}\", {pad(part.at)}, \"ps\": {part.delay}}"
}

fn pad(point: Point) -> Text { "\"layer\": {layer(point)}, \"at\": {place(point)}" }

fn place(point: Point) -> Text {
  "[{Millimeters.units(point.x)}, {Millimeters.units(point.y)}]"
}

fn layer(point: Point) -> Text {
  plane = Plane.all.first_where(one => one.depth == point.depth) else panic("it's on a layer")
  "\"{plane.name}\""
}

// The same copper, with its segments and parts in another order, and about half the segments
// reversed.
pub fn Drawing.relisted(self, edit rng: Rng) -> Drawing {
  var segments = @segments.map(one => {
    if rng.below(2) == 0 { one } else { Segment { from: one.to, to: one.from } }
  })

  rng.shuffle(edit segments)
  var parts = @parts
  rng.shuffle(edit parts)
  Drawing { ..self, segments, parts }
}

pub fn thousandths(n: Int) -> Text { "{n / 1000}.{(n % 1000).zero_pad(3)}" }
