// The user's delays for each layer and each passage between layers, and the time that a route
// takes.
import json { Json }
import ./board {
  GivenDelay, GivenName, Invalid, Layer, depth_of, name_at, read_name, refuse_stray_space,
}
import ./geometry { Depth, Point, Segment }
import ./route { Route }

// Picoseconds for each millimeter. Real boards are near 6.
pub type Rate = Decimal(3) where 0 < it <= 1000

// Picoseconds, with enough places that a Rate times a whole number of nanometers is never rounded.
pub type ExactPicoseconds = Decimal(9)
pub type Delay = ExactPicoseconds where 0 <= it

pub fn exactly(given: GivenDelay) -> Delay { ExactPicoseconds.units(given.units * 1_000_000) }

// Every layer has a rate. A passage is keyed by its two depths, with the smaller one first.
pub type Delays {
  layers: List<Layer>,
  rates: Map<Depth, Rate>,
  passages: Map<(Depth, Depth), GivenDelay>,
}

data DelaysFile { layers_ps_per_mm: Map<Text, Rate>, passages: List<PassageEntry> = [] }
DelaysFile is Json

data PassageEntry { between: [GivenName; 2], ps: GivenDelay }

// The file may also name layers that this board doesn't have, so that boards can share it.
pub fn Delays.read(source: [u8], layers: [Layer]) -> Delays {
  file = json.decode_strict<DelaysFile>(source) catch e { fail Invalid { message: "{e}" } }

  // These keys needn't be Names, since one that's blank is only another layer that the board lacks.
  for key, _ in file.layers_ps_per_mm { refuse_stray_space("layer", key) }

  var delays = Delays { layers: copy layers, rates: Map(), passages: Map() }
  for layer in layers {
    delays.rates[layer.depth] = file.layers_ps_per_mm.get(layer.name)
      else fail Invalid { message: "there's no delay for layer {layer.name}" }
  }

  for passage in file.passages {
    (a, b) = (read_name("layer", passage.between[0]), read_name("layer", passage.between[1]))
    if a == b {
      fail Invalid { message: "a passage goes from {a} to itself" }
    }

    key = passage_key(depth_of(layers, a) else continue, depth_of(layers, b) else continue)
    if delays.passages.has(key) {
      fail Invalid { message: "the passage between {a} and {b} is listed twice" }
    }

    delays.passages[key] = passage.ps
  }

  delays
}

fn passage_key(a: Depth, b: Depth) -> (Depth, Depth) { (min(a, b), max(a, b)) }

pub fn Delays.rate_at(self, depth: Depth) -> Rate {
  @rates.get(depth) else panic("every layer has a rate")
}

// The time that the user's figures give to one leg of a route, in a Delay's units. It's none if
// they have no figure for it.
pub spec fn Delays.given_for(self, from: Point, to: Point) -> Int? {
  claim if result is some(units) { units >= 0 }

  if from.depth == to.depth {
    rate = try @rates.get(from.depth)
    return rate.units * from.distance_to(to)
  }

  between = if from.depth < to.depth { (from.depth, to.depth) } else { (to.depth, from.depth) }
  passage = try @passages.get(between)
  passage.units * 1_000_000
}

pub spec fn Delays.cover(self, corners: [Point]) -> Bool {
  every i in 1..corners.size { @given_for(corners[i - 1], corners[i]) is not none }
}

spec fn Delays.total_for_legs(self, corners: [Point]) -> Int {
  range_list(1, corners.size).sum(i => @given_for(corners[i - 1], corners[i]) else 0)
}

pub spec fn Delays.total(self, route: Route) -> Int {
  @total_for_legs(route.corners) + route.parts_delay.units * 1_000_000
}

const too_long = Invalid { message: "the delay is over 9 ms, which is too long to add up" }

pub fn Delays.along(self, route: Route) -> Delay {
  claim succeeds == (@cover(route.corners) and @total(route) <= Int.max_value())
  claim if succeeds { result.units == @total(route) }

  var total: Delay = 0
  for done, leg in route.legs() {
    invariant @cover(route.corners[..=done])
      and total.units == @total_for_legs(route.corners[..=done])

    total = total.checked_add(@of_leg(leg)) else fail too_long
  }

  in_parts = route.parts_delay.units.checked_mul(1_000_000) else fail too_long
  total.checked_add(ExactPicoseconds.units(in_parts)) else fail too_long
}

// A via takes the delay between the layers where the signal enters and leaves it.
fn Delays.of_leg(self, leg: Segment) -> Delay {
  claim if succeeds {
    @given_for(leg.from, leg.to) == result.units
  } else {
    @given_for(leg.from, leg.to) is none
  }

  if leg.from.depth == leg.to.depth {
    return ExactPicoseconds.units(@rate_at(leg.from.depth).units * leg.from.distance_to(leg.to))
  }

  (upper, lower) = passage_key(leg.from.depth, leg.to.depth)
  given = @passages.get((upper, lower)) else {
    between = "{name_at(@layers, upper)} and {name_at(@layers, lower)}"
    fail Invalid { message: "there's no delay for the passage between {between}" }
  }

  exactly(given)
}
