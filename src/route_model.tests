// Compares routes with a slow model that has no geometry. It cuts the copper into single steps on a
// grid, and nibbles away dead ends until only a route and any loops are left.
import random { Rng }
import ./geometry { Point, Segment }
import ./model_graph { cut_off_among, flood, touches, without_dead_ends }
import ./route { Route, trace_routes }
import ./sample_boards { Drawing }

type Step = (Point, Point)

fn heading(from: Point, to: Point) -> (Int, Int, Int) {
  ((to.x - from.x).sign(), (to.y - from.y).sign(), (to.depth - from.depth).sign())
}

fn steps_of(segments: [Segment]) -> List<Step> {
  var steps = List<Step>()
  for segment in segments {
    (x, y, depth) = heading(segment.from, segment.to)
    var here = segment.from
    while here != segment.to {
      next = Point { x: here.x + x, y: here.y + y, depth: here.depth + depth }
      steps.push_unique(if here < next { (here, next) } else { (next, here) })
      here = next
    }
  }

  steps
}

fn corners_along(take steps: List<Step>, sender: Point) -> List<Point> {
  var corners = List<Point>(), here = sender, last_heading = (0, 0, 0)
  while steps.find_where(step => touches(step, here)) is some(index) {
    step = steps.remove(index)
    next = if step.0 == here { step.1 } else { step.0 }
    if heading(here, next) != last_heading { corners.push(here) }
    last_heading = heading(here, next)
    here = next
  }

  corners + [here]
}

// Checks one drawing, and returns what kind of connection it was.
fn compare(drawing: Drawing) -> Text {
  Drawing { sender, receivers, segments, .. } = drawing
  steps = steps_of(segments)
  loops = without_dead_ends(steps, [])
  reached = flood(steps, sender)
  connection = trace_routes(sender, receivers, segments)

  if not loops.is_empty() {
    expect connection is :faulty(:looped(place)) and loops.any(step => touches(step, place))
    "looped"
  } else if not receivers.all(receiver => reached.has(receiver)) {
    expect connection is :faulty(:gap(place, missed))
      and reached.has(place)
      and missed == cut_off_among(receivers, reached)
    "gap"
  } else if steps.any(step => not reached.has(step.0)) {
    expect connection is :faulty(:loose(place)) and not reached.has(place)
    "loose"
  } else {
    paths = receivers.map(receiver => without_dead_ends(steps, [sender, receiver]))
    expect connection is :routed(routes, _)
      and routes == paths.map(path => Route { corners: corners_along(path, sender) })
    "routed"
  }
}

// Moves are of an even size, so that two diagonals always cross on the grid.
fn move_from(from: Point, edit rng: Rng) -> Point {
  if rng.below(4) == 0 { return Point { ..from, depth: rng.below(4) } }
  size = 2 * (1 + rng.below(3))
  Point { ..from, x: from.x + size * (rng.below(3) - 1), y: from.y + size * (rng.below(3) - 1) }
}

// Mostly carries on from the last segment. Otherwise it branches, or starts somewhere nearby.
fn draw(edit rng: Rng) -> Drawing {
  sender = Point { x: 0, y: 0, depth: 1 }
  var segments = List<Segment>(), here = sender
  for _ in 0..1 + rng.below(12) {
    match rng.below(12) {
      0 => here = move_from(here, edit rng)
      1..=4 => here = point_on(segments, edit rng) else here
      else => {}
    }

    to = move_from(here, edit rng)
    segments.push(
      if rng.below(2) == 0 { Segment { from: here, to } } else { Segment { from: to, to: here } }
    )
    here = to
  }

  rng.shuffle(edit segments)
  start = point_on(segments, edit rng) else sender
  var receivers: List<Point> = [if start == here { Point { ..here, x: here.x + 2 } } else { here }]
  for _ in 0..rng.below(4) {
    if point_on(segments, edit rng) is some(point) and point != start {
      receivers.push_unique(point)
    }
  }

  Drawing { sender: start, receivers, segments }
}

fn point_on(segments: [Segment], edit rng: Rng) -> Point? {
  ends = steps_of(segments).flat_map(step => [step.0, step.1])
  even = ends.filter(end => end.x % 2 == 0 and end.y % 2 == 0)
  if even.is_empty() { none } else { even[rng.below(even.size)] }
}

test "generated drawings agree with the model" (seed: u64) {
  var rng = random.new(seed)
  _ = compare(draw(edit rng))
}

test "the drawings have plenty of each kind of connection" {
  var rng = random.new(1), kinds = Map<Text, Int>()
  for _ in 0..2000 { kinds.increment(compare(draw(edit rng))) }
  for kind in ["routed", "gap", "loose", "looped"] { expect (kinds.get(kind) else 0) >= 50 }
}

// Enlarges the grid a hundred times, and goes that many hundredths of the way from `from` to `to`.
fn partway(from: Point, to: Point, hundredths: Int) -> Point {
  Point {
    x: from.x * 100 + (to.x - from.x) * hundredths,
    y: from.y * 100 + (to.y - from.y) * hundredths,
    depth: from.depth * 100 + (to.depth - from.depth) * hundredths,
  }
}

fn enlarged(point: Point) -> Point { partway(point, point, 0) }

fn sound_drawing(seed: u64) -> Drawing {
  var rng = random.new(seed), drawing = draw(edit rng)
  while compare(drawing) != "routed" { drawing = draw(edit rng) }
  drawing
}

test "a nick anywhere in a sound route is reported at the nick" (seed: u64) {
  Drawing { sender, receivers, segments, .. } = sound_drawing(seed)
  steps = steps_of(segments)
  for nicked in without_dead_ends(steps, [sender] + receivers) {
    others = steps.filter(step => step != nicked)
    reached = flood(others, sender)
    (near, far) = if reached.has(nicked.0) { nicked } else { (nicked.1, nicked.0) }
    nick = partway(near, far, 50)

    var copper = others.map(step => Segment { from: enlarged(step.0), to: enlarged(step.1) })
    copper.push(Segment { from: enlarged(near), to: nick })
    copper.push(Segment { from: partway(near, far, 51), to: enlarged(far) })
    expect trace_routes(enlarged(sender), receivers.map(enlarged), copper)
      == :faulty(:gap(nick, cut_off_among(receivers, reached)))
  }
}

// These two know nothing of the rule for the place. They only know where the slip was made.
fn is_broken_near(connection: route.Connection, slip: Point) -> Bool {
  connection is :faulty(:gap(place, _) | :loose(place)) and place.distance_to(slip) <= 2
}

test "a nick right at a junction, a corner or a pad is reported there, on a dead end too" (
  seed: u64,
) {
  Drawing { sender, receivers, segments, .. } = sound_drawing(seed)
  steps = steps_of(segments)
  for nicked in steps {
    others = steps.filter(step => step != nicked)
    for (end, start) in [nicked, (nicked.1, nicked.0)] {
      // This would only shorten a dead end.
      if not (end == sender or receivers.has(end) or others.any(step => touches(step, end))) {
        continue
      }

      var copper = others.map(step => Segment { from: enlarged(step.0), to: enlarged(step.1) })
      copper.push(Segment { from: enlarged(start), to: partway(start, end, 99) })
      connection = trace_routes(enlarged(sender), receivers.map(enlarged), copper)
      expect is_broken_near(connection, enlarged(end))
    }
  }
}

test "a receiver that's just off the copper is reported there" (seed: u64) {
  Drawing { sender, receivers, segments, .. } = sound_drawing(seed)
  copper = segments.map(one => Segment { from: enlarged(one.from), to: enlarged(one.to) })
  for i, receiver in receivers {
    var pads = receivers.map(enlarged)
    pads[i].x += 1
    pads[i].depth += 1
    expect is_broken_near(trace_routes(enlarged(sender), pads, copper), enlarged(receiver))
  }
}
