// Adds up the delays of the parts that a route passes.
import ./board { Part, Picoseconds }
import ./geometry { Point, Run, Spot }
import ./ways
import ./wiring { Wiring }

pub type PartsDelay = Picoseconds where 0 <= it

// `places` is from `places_on`, which a signal's routes share.
pub fn delay_along(
  wiring: Wiring,
  trail: [Int],
  parts: [Part],
  places: [List<Point>],
) -> PartsDelay {
  proved require are_places_of(places, wiring.runs, parts)

  spec stops = trail.map(node => wiring.stop_at(node))
  claim result.units == ways.delay_of_parts(wiring.runs, stops, parts)

  passed = places_passed(wiring, trail, places)
  prove every part in parts {
    passed.has(part.at) == ways.passes(wiring.runs, stops, part.at)
  }

  Picoseconds.units(parts.sum(part => if passed.has(part.at) { part.delay.units } else { 0 }))
}

// For each run, the places on it that have a part.
pub fn places_on(runs: [Run], parts: [Part]) -> List<List<Point>> {
  claim are_places_of(result, runs, parts)

  places = parts.map(part => part.at)
  runs.map(run => places.filter(place => run.has(place)))
}

pub spec fn are_places_of(places: [List<Point>], runs: [Run], parts: [Part]) -> Bool {
  places.size == runs.size and every i, run in runs {
    every part in parts { places[i].has(part.at) == run.holds(Spot.at(part.at)) }
  }
}

// A route only uses a run from the spot where it enters to the one where it leaves. Those are
// exact, and its corners aren't.
fn places_passed(wiring: Wiring, trail: [Int], places: [List<Point>]) -> Set<Point> {
  claim every point: Point {
    result.has(point) == any i in 0..trail.size { is_found_at(wiring, trail, places, i, point) }
  }

  var passed = Set<Point>()
  for i in 1..trail.size - 1 {
    invariant every point: Point {
      passed.has(point) == any j in 0..i { is_found_at(wiring, trail, places, j, point) }
    }

    if not wiring.is_run(trail[i]) { continue }
    spec before = passed
    for done, place in places[trail[i]] {
      invariant every point: Point {
        passed.has(point)
          == (before.has(point)
            or (places[trail[i]][..done].has(point)
              and is_found_at(wiring, trail, places, i, point)))
      }

      if place.is_between(wiring.spot_at(trail[i - 1]), wiring.spot_at(trail[i + 1])) {
        passed.add(place)
      }
    }
  }

  passed
}

spec fn is_found_at(
  wiring: Wiring,
  trail: [Int],
  places: [List<Point>],
  i: Int,
  point: Point,
) -> Bool {
  0 < i < trail.size - 1
    and 0 <= trail[i] < min(wiring.runs.size, places.size)
    and places[trail[i]].has(point)
    and wiring.stop_at(trail[i - 1]) is :spot(from)
    and wiring.stop_at(trail[i + 1]) is :spot(to)
    and point.lies_between(from, to)
}
