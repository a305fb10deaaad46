import random { Rng }
import ./break_model { place_of_break }

// Everything is within a few nanometers, where ties are common and rounding decides the most.
fn crowded_side(edit rng: Rng) -> Side {
  segments = List.filled_by(1 + rng.below(6), _ => {
    from = Point { x: rng.below(17) - 8, y: rng.below(17) - 8, depth: rng.below(3) }
    to = if rng.below(4) == 0 {
      Point { ..from, depth: rng.below(3) }
    } else {
      Point { ..from, x: from.x + rng.below(9) - 4, y: from.y + rng.below(9) - 4 }
    }

    Segment { from, to }
  })

  Side { segments, tips: segments.map(segment => segment.to) }
}

test "passing over distant segments never changes the place" {
  var rng = random.new(1)
  for _ in 0..5000 {
    sides = Break { joined: crowded_side(edit rng), cut_off: crowded_side(edit rng) }
    expect sides.place(:joined_side) == place_of_break(sides.joined, sides.cut_off, is_gap: true)
    expect sides.place(:cut_off_side) == place_of_break(sides.joined, sides.cut_off, is_gap: false)
  }
}
