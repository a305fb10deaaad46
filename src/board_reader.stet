// Reads a board's file, and checks that it makes sense. A gap or a loop isn't a mistake in the
// file, and is left for the report.
import json { Json }
import ./board {
  Board, GivenDelay, GivenName, Group, Invalid, Layer, Name, Part, Receiver, Signal, depth_of,
  read_name,
}
import ./geometry { Millimeters, Point, Segment }
import ./route { trace_routes }

type Offset = Millimeters where -1000 <= it <= 1000
type Distance = Millimeters where 0 <= it <= 1000

data BoardFile { layer_depths_mm: Map<Text, Distance>, groups: List<GroupEntry> }
BoardFile is Json

// Only the older checker uses tolerance_mm.
data GroupEntry {
  name: GivenName,
  tolerance_mm: Distance,
  tolerance_ps: GivenDelay,
  signals: List<SignalEntry>,
}

data SignalEntry {
  name: GivenName,
  sender: PadEntry,
  receiver: PadEntry?,
  receivers: List<ReceiverEntry>?,
  traces: List<TraceEntry> = [],
  vias: List<ViaEntry> = [],
  parts: List<PartEntry> = [],
}

SignalEntry is Json { null_is_none = false }

data PadEntry { layer: GivenName, at: [Offset; 2] }
data ReceiverEntry { name: GivenName, layer: GivenName, at: [Offset; 2] }
data TraceEntry { layer: GivenName, from: [Offset; 2], to: [Offset; 2] }
data ViaEntry { at: [Offset; 2], from: GivenName, to: GivenName }
data PartEntry { name: GivenName, layer: GivenName, at: [Offset; 2], ps: GivenDelay }

pub fn read_board(source: [u8]) -> Board {
  file = json.decode_strict<BoardFile>(source) catch e { fail Invalid { message: "{e}" } }
  layers = read_layers(file.layer_depths_mm)

  // A file with nothing to check mustn't look like a board that passed.
  if file.groups.is_empty() { fail Invalid { message: "there are no groups" } }
  refuse_repeats("groups", file.groups.map(group => group.name))
  refuse_repeats("signals", file.groups.flat_map(group => group.signals.map(signal => signal.name)))

  groups = file.groups.map(group => read_group(group, layers))
  Board { layers, groups }
}

fn read_layers(depths: Map<Text, Distance>) -> List<Layer> {
  var layers = List<Layer>()
  for key, distance in depths {
    given = GivenName.of(key)
      else fail Invalid { message: "a layer's name is blank or has control characters" }
    name = read_name("layer", given)
    if layers.first_where(layer => layer.depth == distance.units) is some(other) {
      fail Invalid { message: "layers {other.name} and {name} have the same depth" }
    }

    layers.push(Layer { name, depth: distance.units })
  }

  layers
}

fn refuse_repeats(kind: Str, names: [GivenName]) {
  var seen = Set<Text>()
  for name in names {
    if seen.has(name) { fail Invalid { message: "two {kind} are named {name}" } }
    seen.add(name)
  }
}

fn read_group(entry: GroupEntry, layers: [Layer]) -> Group {
  name = read_name("group", entry.name)
  if entry.signals.is_empty() { fail Invalid { message: "group {name} has no signals" } }

  signals = entry.signals.map(signal => read_signal(signal, layers) catch e {
    fail Invalid { message: "signal {signal.name}: {e.message}" }
  })

  if 0 < entry.signals.count(signal => signal.receiver is none) < signals.size {
    fail Invalid { message: "group {name} mixes receiver and receivers" }
  }

  if signals.size > 1 { refuse_unshared_receivers(signals) }
  Group { name, tolerance: entry.tolerance_ps, signals }
}

// A misspelled receiver would be compared with nothing, and so would always pass.
fn refuse_unshared_receivers(signals: [Signal]) {
  var counts = Map<Name?, Int>()
  for signal in signals {
    for receiver in signal.receivers { counts.increment(receiver.name) }
  }

  for signal in signals {
    for receiver in signal.receivers {
      if receiver.name is some(name) and counts[receiver.name] == 1 {
        fail Invalid {
          message: "signal {signal.name}: no other signal in its group has a receiver named {name}",
        }
      }
    }
  }
}

fn read_signal(entry: SignalEntry, layers: [Layer]) -> Signal {
  name = read_name("signal", entry.name)
  sender = point_on(layers, entry.sender.layer, entry.sender.at)
  receivers = read_receivers(entry, layers)
  refuse_shared_places(sender, receivers)

  var segments = List<Segment>()
  for trace in entry.traces {
    from = point_on(layers, trace.layer, trace.from)
    segments.push(Segment { from, to: point_on(layers, trace.layer, trace.to) })
  }

  for via in entry.vias {
    if via.from == via.to {
      fail Invalid { message: "a via goes from {via.from} to itself" }
    }

    from = point_on(layers, via.from, via.at)
    segments.push(Segment { from, to: point_on(layers, via.to, via.at) })
  }

  parts = read_parts(entry.parts, layers)
  signal = Signal { name, sender, receivers, segments, parts }
  refuse_stray_parts(signal)
  signal
}

fn read_parts(entries: [PartEntry], layers: [Layer]) -> List<Part> {
  refuse_repeats("parts", entries.map(entry => entry.name))
  entries.map(entry => {
    name = read_name("part", entry.name)
    at = point_on(layers, entry.layer, entry.at) catch e {
      fail Invalid { message: "part {name}: {e.message}" }
    }

    Part { name, at, delay: entry.ps }
  })
}

fn read_receivers(entry: SignalEntry, layers: [Layer]) -> List<Receiver> {
  if entry.receiver is some(pad) {
    if entry.receivers is not none {
      fail Invalid { message: "it has both receiver and receivers" }
    }

    return [Receiver { name: none, at: point_on(layers, pad.layer, pad.at) }]
  }

  pads = entry.receivers else fail Invalid { message: "it has neither receiver nor receivers" }
  if pads.is_empty() { fail Invalid { message: "its list of receivers is empty" } }
  refuse_repeats("receivers", pads.map(pad => pad.name))
  pads.map(pad => Receiver {
    name: read_name("receiver", pad.name),
    at: point_on(layers, pad.layer, pad.at),
  })
}

fn refuse_shared_places(sender: Point, receivers: [Receiver]) {
  var pads = Map<Point, Text>()
  pads[sender] = "the sender"
  for receiver in receivers {
    label: Text = if receiver.name is some(name) { "receiver {name}" } else { "receiver" }
    if pads.put(receiver.at, label) is some(other) {
      fail Invalid { message: "{other} and {label} are at one place" }
    }
  }
}

// A part that's off the copper would never be counted. But it may be in the gap of a broken signal,
// so a fault is left to be reported.
fn refuse_stray_parts(signal: Signal) {
  spec has_stray = any part in signal.parts {
    not geometry.is_copper(geometry.Spot.at(part.at), signal.segments)
  }

  spec goals = signal.receivers.map(receiver => receiver.at)
  claim if fails {
    has_stray and trace_routes(signal.sender, goals, signal.segments) is :routed(_, _)
  } else if has_stray {
    trace_routes(signal.sender, goals, signal.segments) is :faulty(_)
  }

  if signal.parts.is_empty() { return }

  runs = geometry.runs_of(signal.segments)
  stray = signal.parts.first_where(part => not runs.any(run => run.has(part.at))) else return
  pads = signal.receivers.map(receiver => receiver.at)
  if trace_routes(signal.sender, pads, signal.segments) is :routed(_, _) {
    fail Invalid { message: "part {stray.name} isn't on its copper" }
  }
}

fn point_on(layers: [Layer], layer: GivenName, at: [Offset; 2]) -> Point {
  // Every layer has a Name, so only one that isn't found can have a stray space.
  depth = depth_of(layers, layer) else {
    name = read_name("layer", layer)
    fail Invalid { message: "there's no layer named {name}" }
  }

  Point { x: at[0].units, y: at[1].units, depth }
}
