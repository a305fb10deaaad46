// What it means for copper to be joined, looped or broken. These are the terms of the claims about
// routes, and none of this runs.
import ./board { Part }
import ./geometry { Point, Run, Spot }

// A run is known by its index.
pub spec type Stop = spot(Spot) | run(Int)

pub spec fn pad(point: Point) -> Stop { :spot(Spot.at(point)) }

pub spec fn lies_on(runs: [Run], a: Stop, b: Stop) -> Bool {
  a is :spot(spot) and b is :run(index) and 0 <= index < runs.size and runs[index].holds(spot)
}

// A way goes from a spot onto a run that holds it, along that to another spot, onto another run,
// and so on. It never turns straight back, so it can't come out of a dead end.
pub spec fn is_way(runs: [Run], stops: [Stop]) -> Bool {
  stops.size > 0
    and (every i in 1..stops.size {
      lies_on(runs, stops[i - 1], stops[i]) or lies_on(runs, stops[i], stops[i - 1])
    })
    and every i in 2..stops.size { stops[i - 2] != stops[i] }
}

pub spec fn leads(runs: [Run], stops: [Stop], from: Stop, to: Stop) -> Bool {
  is_way(runs, stops) and stops[0] == from and stops[stops.size - 1] == to
}

pub spec data Way { stops: List<Stop> }

pub spec fn are_joined(runs: [Run], from: Stop, to: Stop) -> Bool {
  any way: Way { leads(runs, way.stops, from, to) }
}

// The way comes back to the run that it started on.
pub spec fn is_loop(runs: [Run], stops: [Stop]) -> Bool {
  stops.size > 1 and stops[0] is :run(_) and leads(runs, stops, stops[0], stops[0])
}

pub spec fn has_loop(runs: [Run]) -> Bool {
  any way: Way { is_loop(runs, way.stops) }
}

pub spec fn is_all_joined(runs: [Run], from: Stop) -> Bool {
  every index in 0..runs.size { are_joined(runs, from, :run(index)) }
}

// `missed` has each receiver that isn't joined to the sender, in their order, and no other.
pub spec fn are_the_cut_off(
  missed: [Size],
  runs: [Run],
  sender: Point,
  receivers: [Point],
) -> Bool {
  (every i in 1..missed.size { missed[i - 1] < missed[i] })
    and (every index in missed { index < receivers.size })
    and every index, receiver in receivers {
      missed.has(index) == not are_joined(runs, pad(sender), pad(receiver))
    }
}

pub spec fn corners_of(stops: [Stop]) -> [Point] {
  stops.flat_map(stop => if stop is :spot(spot) { [spot.point] } else { [] })
}

// At this stop, the way goes along a run that holds the point, and doesn't turn off before it.
pub spec fn passes_at(runs: [Run], stops: [Stop], i: Int, point: Point) -> Bool {
  0 < i < stops.size - 1
    and lies_on(runs, pad(point), stops[i])
    and stops[i - 1] is :spot(from)
    and stops[i + 1] is :spot(to)
    and point.lies_between(from, to)
}

pub spec fn passes(runs: [Run], stops: [Stop], point: Point) -> Bool {
  any i in 0..stops.size { passes_at(runs, stops, i, point) }
}

// Each part that the way passes counts once. This is in thousandths of a picosecond.
pub spec fn delay_of_parts(runs: [Run], stops: [Stop], parts: [Part]) -> Int {
  parts.sum(part => if passes(runs, stops, part.at) { part.delay.units } else { 0 })
}
