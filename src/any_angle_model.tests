// Compares routes at any angle with a slow model that uses none of the geometry module's sums. It
// marks every end, pad and crossing with exact fractions, and cuts each segment at its marks. The
// pieces are then treated as route_model treats its steps.
import random { Rng }
import ./board { Part }
import ./break_model { place_of_break }
import ./breaks { Side }
import ./geometry { Point, Segment }
import ./model_graph { cut_off_among, flood, touches, without_dead_ends }
import ./part_delays { PartsDelay }
import ./route { Route, trace_routes }
import ./sample_boards { Drawing, parts_at }
import ./sections { Section }

// The place at (x / over, y / over), in its lowest terms.
data Mark { x: Int, y: Int, depth: Int, over: Int }
type Piece = (Mark, Mark)

fn mark_at(point: Point) -> Mark { Mark { x: point.x, y: point.y, depth: point.depth, over: 1 } }

// A trace's line is a * x + b * y == c.
fn equation(trace: Segment) -> (Int, Int, Int) {
  (a, b) = (trace.to.y - trace.from.y, trace.from.x - trace.to.x)
  (a, b, a * trace.from.x + b * trace.from.y)
}

fn is_between(value: Int, a: Int, b: Int) -> Bool { min(a, b) <= value <= max(a, b) }

fn is_on(segment: Segment, mark: Mark) -> Bool {
  (a, b, c) = equation(segment)
  a * mark.x + b * mark.y == c * mark.over
    and is_between(mark.x, segment.from.x * mark.over, segment.to.x * mark.over)
    and is_between(mark.y, segment.from.y * mark.over, segment.to.y * mark.over)
    and is_between(mark.depth, segment.from.depth, segment.to.depth)
}

// Where `other` crosses the trace's line, seen from above.
fn crossing(trace: Segment, other: Segment) -> Mark? {
  depth = trace.from.depth
  if other.from.depth != other.to.depth { return Mark { ..mark_at(other.from), depth } }

  ((a, b, c), (d, e, f)) = (equation(trace), equation(other))
  (x, y, over) = (c * e - b * f, a * f - c * d, a * e - b * d)
  if over == 0 { return none }

  common = x.gcd(y).gcd(over) * over.sign()
  Mark { x: x / common, y: y / common, depth, over: over / common }
}

fn pieces_of(drawing: Drawing) -> List<Piece> {
  var marks = Set.of([mark_at(drawing.sender)] + drawing.receivers.map(mark_at))
  for segment in drawing.segments {
    marks.extend([mark_at(segment.from), mark_at(segment.to)])
    marks.extend(drawing.segments.filter_map(other => crossing(segment, other)))
  }

  var pieces = List<Piece>()
  for segment in drawing.segments {
    var cuts = marks.keys().filter(mark => is_on(segment, mark))
    cuts.sort_with(
      (a, b) => (a.x * b.over, a.y * b.over, a.depth) < (b.x * a.over, b.y * a.over, b.depth)
    )
    for i in 1..cuts.size { pieces.push_unique((cuts[i - 1], cuts[i])) }
  }

  pieces
}

fn heading(from: Mark, to: Mark) -> (Int, Int, Int) {
  (x, y) = (to.x * from.over - from.x * to.over, to.y * from.over - from.y * to.over)
  if x == 0 and y == 0 { return (0, 0, (to.depth - from.depth).sign()) }
  (x / x.gcd(y), y / x.gcd(y), 0)
}

fn corners_along(take pieces: List<Piece>, sender: Mark) -> List<Mark> {
  var corners = List<Mark>(), here = sender, last_heading = (0, 0, 0)
  while pieces.find_where(piece => touches(piece, here)) is some(index) {
    piece = pieces.remove(index)
    next = if piece.0 == here { piece.1 } else { piece.0 }
    if heading(here, next) != last_heading { corners.push(here) }
    last_heading = heading(here, next)
    here = next
  }

  corners + [here]
}

// The model works on a small drawing, and the program on that drawing enlarged. So exact
// coincidences are common, even with coordinates near their limit.
data Zoom { x: Int, y: Int, depth: Int }

const reach = 6

const zooms = [
  Zoom { x: 1, y: 1, depth: 1 },
  Zoom { x: -1009, y: 7, depth: 200_000 },
  Zoom { x: 166_666_663, y: -166_666_649, depth: 333_333_333 },
]

fn Zoom.point(self, mark: Mark) -> Point {
  Point {
    x: (mark.x * @x).floor_div(mark.over),
    y: (mark.y * @y).floor_div(mark.over),
    depth: mark.depth * @depth,
  }
}

fn Zoom.segment(self, segment: Segment) -> Segment {
  Segment { from: @point(mark_at(segment.from)), to: @point(mark_at(segment.to)) }
}

// Follows each receiver's path, and starts a section wherever the paths that share it change.
fn sections_along(paths: [List<Piece>], sender: Mark, zoom: Zoom) -> List<Section> {
  var found = List<Section>()
  for size in reverse 1..=paths.size {
    for first, path in paths {
      own = path.filter(piece => {
        sharers = paths_with(piece, paths)
        sharers.size == size and sharers[0] == first
      })

      if own.is_empty() { continue }

      before = flood(path.filter(piece => not own.has(piece)), sender).keys()
      start = before.first_where(mark => own.any(piece => touches(piece, mark)))
        else panic("it's on the path")
      route = Route { corners: corners_along(own, start).map(mark => zoom.point(mark)) }
      found.push(Section { receivers: paths_with(own[0], paths), layer: layer_with_most(route) })
    }
  }

  found
}

fn paths_with(piece: Piece, paths: [List<Piece>]) -> List<Size> {
  var indexes = List<Size>()
  for i, path in paths {
    if path.has(piece) { indexes.push(i) }
  }

  indexes
}

fn layer_with_most(route: Route) -> geometry.Depth? {
  traces = route.legs().filter(leg => leg.from.depth == leg.to.depth)
  var best: geometry.Depth? = none, most = -1
  for depth in traces.map(leg => leg.from.depth).sorted() {
    length = traces.filter(leg => leg.from.depth == depth).sum(leg => leg.from.distance_to(leg.to))
    if length > most { (best, most) = (depth, length) }
  }

  best
}

// Cuts the copper at the parts too, and adds up those that are left once the dead ends are gone.
fn delay_of_parts(drawing: Drawing, receiver: Mark) -> PartsDelay {
  marked = Drawing { ..drawing, receivers: drawing.receivers + drawing.parts.map(part => part.at) }
  path = without_dead_ends(pieces_of(marked), [mark_at(drawing.sender), receiver])
  passed = drawing.parts.filter(part => path.any(piece => touches(piece, mark_at(part.at))))
  board.Picoseconds.units(passed.sum(part => part.delay.units))
}

// Finds the two sides and their tips in the small drawing, and measures them once it's enlarged.
fn break_in(drawing: Drawing, pieces: [Piece], zoom: Zoom) -> Point {
  sender = mark_at(drawing.sender)
  reached = flood(pieces, sender)
  ends = pieces.flat_map(piece => [piece.0, piece.1])
  if not ends.has(sender) { return zoom.point(sender) }

  tips = ends.filter(end => end != sender and ends.count(other => other == end) == 1)
  copper = drawing.segments.filter(one => one.from != one.to)
  missed = drawing.receivers.filter(pad => not reached.has(mark_at(pad)))

  sides = [true, false].map(is_joined => Side {
    tips: (tips + missed.map(mark_at))
      .filter(tip => reached.has(tip) == is_joined)
      .map(tip => zoom.point(tip)),
    segments: (copper + missed.map(pad => Segment { from: pad, to: pad }))
      .filter(one => reached.has(mark_at(one.from)) == is_joined)
      .map(one => zoom.segment(one)),
  })

  place_of_break(sides[0], sides[1], is_gap: not missed.is_empty())
}

// Checks one drawing, and returns what kind of connection it was.
fn compare(drawing: Drawing, zoom: Zoom) -> Text {
  (sender, receivers) = (mark_at(drawing.sender), drawing.receivers.map(mark_at))
  pieces = pieces_of(drawing)
  ends = pieces.flat_map(piece => [piece.0, piece.1])
  loops = without_dead_ends(pieces, [])
  reached = flood(pieces, sender)
  missed = receivers.filter(receiver => not reached.has(receiver))

  goals = receivers.map(receiver => zoom.point(receiver))
  segments = drawing.segments.map(one => zoom.segment(one))
  parts = drawing.parts.map(part => Part { ..part, at: zoom.point(mark_at(part.at)) })
  connection = trace_routes(zoom.point(sender), goals, segments, parts)
  if connection is :faulty(_) {
    expect trace_routes(zoom.point(sender), goals, segments) == connection
  }

  if not loops.is_empty() {
    expect connection is :faulty(:looped(place))
      and loops.any(piece => zoom.point(piece.0) == place or zoom.point(piece.1) == place)
    "looped"
  } else if not missed.is_empty() {
    place = break_in(drawing, pieces, zoom)
    expect connection == :faulty(:gap(place, cut_off_among(receivers, reached)))
    "gap"
  } else if ends.any(end => not reached.has(end)) {
    expect connection == :faulty(:loose(break_in(drawing, pieces, zoom)))
    "loose"
  } else {
    paths = receivers.map(receiver => without_dead_ends(pieces, [sender, receiver]))
    turns = paths.map(path => corners_along(path, sender))
    expect connection is :routed(routes, sections)
      and routes == List.filled_by(receivers.size, i => Route {
        corners: turns[i].map(one => zoom.point(one)),
        parts_delay: delay_of_parts(drawing, receivers[i]),
      })
      and sections == sections_along(paths, sender, zoom)

    if turns.any(corners => corners.any(one => one.over > 1)) { return "turns between nanometers" }
    if pieces.all(piece => paths.any(path => path.has(piece))) { "bare" } else { "has dead ends" }
  }
}

fn anywhere(depth: Int, edit rng: Rng) -> Point {
  Point { x: rng.below(2 * reach + 1) - reach, y: rng.below(2 * reach + 1) - reach, depth }
}

// A whole point that the segment's line goes through, which may be past its ends.
fn in_line_with(segment: Segment, edit rng: Rng) -> Point {
  Segment { from, to } = segment
  if from.depth != to.depth { return Point { ..from, depth: rng.below(4) } }

  steps = max((to.x - from.x).gcd(to.y - from.y), 1)
  taken = rng.below(steps + 3) - 1
  x = from.x + (to.x - from.x) / steps * taken
  y = from.y + (to.y - from.y) / steps * taken
  if x.abs() > reach or y.abs() > reach { to } else { Point { ..from, x, y } }
}

// Each segment carries on from the last, branches from or overlaps an earlier one, or starts anew.
pub fn draw(edit rng: Rng) -> Drawing {
  var here = anywhere(1, edit rng), segments = List<Segment>()
  start = here
  for _ in 0..1 + rng.below(8) {
    earlier = rng.choice(segments) else Segment { from: here, to: here }
    from = match rng.below(6) {
      0 => anywhere(here.depth, edit rng)
      1 | 2 => in_line_with(earlier, edit rng)
      else => here
    }

    to = if rng.below(4) == 0 {
      Point { ..from, depth: rng.below(4) }
    } else {
      anywhere(from.depth, edit rng)
    }

    if rng.below(6) == 0 {
      segments.push(Segment { from: earlier.to, to: in_line_with(earlier, edit rng) })
    }

    segments.push(Segment { from, to })
    here = to
  }

  sender = if rng.below(3) == 0 { in_line_with(segments[0], edit rng) } else { start }
  last = if rng.below(3) == 0 { in_line_with(segments[segments.size - 1], edit rng) } else { here }
  receiver = if last == sender { Point { ..last, depth: (last.depth + 1) % 4 } } else { last }
  var receivers: List<Point> = [receiver]
  for _ in 0..rng.below(4) {
    segment = segments[rng.below(segments.size)]
    point = if rng.below(2) == 0 { segment.to } else { in_line_with(segment, edit rng) }
    if point != sender { receivers.push_unique(point) }
  }

  // Each part's delay is another power of two, so a total says which ones were counted.
  places = List.filled_by(rng.below(7), i => {
    (in_line_with(segments[rng.below(segments.size)], edit rng), 1 << i)
  })

  Drawing { sender, receivers, segments, parts: parts_at(places) }
}

test "generated drawings at any angle agree with the model" (seed: u64) {
  var rng = random.new(seed)
  drawing = draw(edit rng)
  for zoom in zooms { _ = compare(drawing, zoom) }
}

test "the drawings at any angle have plenty of each kind of connection" {
  var rng = random.new(1), kinds = Map<Text, Int>()
  for i in 0..6000 {
    kinds.increment(compare(draw(edit rng), zooms[i % zooms.size]))
  }

  for kind in ["bare", "has dead ends", "turns between nanometers", "gap", "loose", "looped"] {
    expect (kinds.get(kind) else 0) >= 100
  }
}
