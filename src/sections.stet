// Divides a signal's routes at each receiver, and wherever two of them part.
import ./geometry { Depth, Spot }

// `receivers` has the index of each one that the section leads to. `layer` is the one where it has
// the most trace, or none if it's all vias.
pub data Section { receivers: List<Size>, layer: Depth? }
  where receivers.size > 0, every i in 1..receivers.size { receivers[i - 1] < receivers[i] }

// There's a trail through the wiring for each receiver. It starts at the sender, and has spots and
// runs in turn. Sections with the most receivers come first, and then by their first receiver.
pub fn sections_of(trails: [List<Int>], spot_at: fn(Int) -> Spot) -> List<Section> {
  upstream = stretches_of(trails, spot_at)
  var leads_to = Map<Int, List<Size>>()
  for receiver, trail in trails {
    var end = trail[trail.size - 1]
    while upstream.get(end) is some(start) {
      leads_to.get_or_insert(end, []).push(receiver)
      end = start
    }
  }

  // A section is all the stretches that lead to the same receivers.
  var traces = Map<List<Size>, Map<Depth, Int>>()
  for end, receivers in leads_to {
    (from, to) = (spot_at(upstream[end]).point, spot_at(end).point)
    edit lengths = traces.get_or_insert(receivers, Map())
    if from.depth == to.depth { lengths.get_or_insert(from.depth, 0) += from.distance_to(to) }
  }

  traces
    .map((receivers, lengths) => Section { receivers, layer: main_layer(lengths) })
    .sorted_by(section => (-section.receivers.size, section.receivers[0]))
}

// Cuts each run wherever a route turns off it or ends. Returns the start of each stretch by its
// end, which is the one that's further from the sender.
fn stretches_of(trails: [List<Int>], spot_at: fn(Int) -> Spot) -> Map<Int, Int> {
  // With no loops, all routes enter a run at the same spot, which is the first of its cuts.
  var cuts = Map<Int, Set<Int>>()
  for trail in trails {
    for i in 1..trail.size by 2 {
      cuts.get_or_insert(trail[i], Set()).extend([trail[i - 1], trail[i + 1]])
    }
  }

  var upstream = Map<Int, Int>()
  for _, on_run in cuts {
    var nodes = on_run.keys()
    entry = nodes[0]
    nodes.sort_with((a, b) => spot_at(a).is_before(spot_at(b)))

    // Routes may go either way from there.
    middle = nodes.find(entry) else panic("sorting keeps every cut")
    for i in 0..middle { upstream[nodes[i]] = nodes[i + 1] }
    for i in middle + 1..nodes.size { upstream[nodes[i]] = nodes[i - 1] }
  }

  upstream
}

// The shallowest wins a tie.
fn main_layer(lengths: Map<Depth, Int>) -> Depth? {
  lengths.keys().min_by(depth => (-lengths[depth], depth))
}
