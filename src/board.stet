// A board's layers, groups and signals, once its file has been read.
import ./geometry { Depth, Point, Segment }

// A name as a file gives it.
pub type GivenName = Text
  where not it.is_blank() and not it.chars.any(c => c.is_unsafe_to_print()),
    "can't be blank or have control characters"

// The report wouldn't show a space at either end, so two names could look like one.
pub type Name = GivenName where not has_stray_space(it)

fn has_stray_space(name: Str) -> Bool { name.starts_with(" ") or name.ends_with(" ") }

// Makes a Name, or refuses the file. `kind` says what it's the name of, for the message.
pub fn read_name(kind: Str, given: GivenName) -> Name {
  claim fails == has_stray_space(given)
  claim if succeeds { result == given }

  refuse_stray_space(kind, given)
  given
}

pub fn refuse_stray_space(kind: Str, name: Str) {
  claim fails == has_stray_space(name)

  if has_stray_space(name) {
    fail Invalid { message: "the {kind} name \"{name}\" begins or ends with a space" }
  }
}

pub type Picoseconds = Decimal(3)
pub type GivenDelay = Picoseconds where 0 <= it <= 1_000_000

pub data Layer { name: Name, depth: Depth }

// A signal that gives `receiver` has just one, with no name. A group's signals are compared
// wherever their receivers' names are equal, so those are all compared with each other.
pub data Receiver { name: Name?, at: Point }

// A resistor or a connector, which holds up a signal that passes it. It isn't copper.
pub data Part { name: Name, at: Point, delay: GivenDelay }

pub data Signal {
  name: Name,
  sender: Point,
  receivers: List<Receiver>,
  segments: List<Segment>,
  parts: List<Part> = [],
} where not receivers.is_empty()

pub data Group { name: Name, tolerance: GivenDelay, signals: List<Signal> }
pub data Board { layers: List<Layer>, groups: List<Group> }

// The two differ only in the order and direction of segments, and the order of parts.
pub spec fn Signal.is_relisted_as(self, other: Signal) -> Bool {
  @name == other.name
    and @sender == other.sender
    and @receivers == other.receivers
    and is_permutation(@parts, other.parts)
    and any flipped: List<Segment> {
      geometry.has_same_ends(@segments, flipped) and is_permutation(flipped, other.segments)
    }
}

pub spec fn Group.is_relisted_as(self, other: Group) -> Bool {
  @name == other.name
    and @tolerance == other.tolerance
    and @signals.size == other.signals.size
    and every i, signal in @signals { signal.is_relisted_as(other.signals[i]) }
}

pub spec fn Board.is_relisted_as(self, other: Board) -> Bool {
  @layers == other.layers
    and @groups.size == other.groups.size
    and every i, group in @groups { group.is_relisted_as(other.groups[i]) }
}

// A mistake in one of the user's files.
pub data Invalid { message: Text }

pub fn depth_of(layers: [Layer], name: Str) -> Depth? {
  layers.first_where(layer => layer.name == name)?.depth
}

pub fn name_at(layers: [Layer], depth: Depth) -> Str {
  layer = layers.first_where(each => each.depth == depth) else panic("copper ends on a layer")
  layer.name
}
