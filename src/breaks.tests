import random { Rng }
import ./break_model { place_of_break }
import ./sketch { at }

// Everything is within a few nanometers, where ties are common and rounding decides the most.
fn crowded_side(edit rng: Rng) -> Side {
  segments = List.filled_by(1 + rng.below(6), _ => {
    from = Point { x: rng.below(17) - 8, y: rng.below(17) - 8, depth: rng.below(3) }
    to = if rng.below(4) == 0 {
      Point { ..from, depth: rng.below(3) }
    } else {
      Point { ..from, x: from.x + rng.below(9) - 4, y: from.y + rng.below(9) - 4 }
    }

    Segment { from, to }
  })

  Side { segments, tips: segments.map(segment => segment.to) }
}

test "passing over distant segments never changes the place" {
  var rng = random.new(1)
  for _ in 0..5000 {
    sides = Break { joined: crowded_side(edit rng), cut_off: crowded_side(edit rng) }
    expect sides.place_on(:joined) == place_of_break(sides.joined, sides.cut_off, is_gap: true)
    expect sides.place_on(:cut_off) == place_of_break(sides.joined, sides.cut_off, is_gap: false)
  }
}

fn pad(x: geometry.Coordinate) -> Segment { Segment { from: at(x, 0), to: at(x, 0) } }

// The tip at (0, 0) is 9 from a pad. The slanted trace is 9.1 away, though that would be rounded to
// (5, 6), and tie with the other tip's 7.
test "a tip's nearest point isn't passed over for one that rounding brings closer" {
  var copper = [pad(107), Segment { from: at(0, 12), to: at(7, 6) }, pad(-9)]
  copper.swap(2, each(0..3))
  sides = Break {
    joined: Side { segments: [pad(100), pad(0)], tips: [at(100, 0), at(0, 0)] },
    cut_off: Side { segments: copy copper[..], tips: [] },
  }

  expect sides.place_on(:cut_off) == at(107, 0)
}
