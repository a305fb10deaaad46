import ./geometry { Coordinate, Point }
import ./part_delays { PartsDelay }

const layers: List<Layer> = [
  Layer { name: "top", depth: 0 },
  Layer { name: "inner", depth: 200_000 },
  Layer { name: "bottom", depth: 1_600_000 },
]

const sample = """
  \{
    "layers_ps_per_mm": \{"top": 6, "inner": 7.001, "bottom": 1000, "spare": 5},
    "passages": [
      \{"between": ["inner", "top"], "ps": 1.5},
      \{"between": ["top", "bottom"], "ps": 11},
      \{"between": ["top", "spare"], "ps": 99}
    ]
  }
  """

fn on(layer: Size, x: Coordinate) -> Point { Point { x, y: 0, depth: layers[layer].depth } }

fn delay_through(corners: [Point]) -> Delay {
  Delays.read(sample, layers).along(Route { corners: copy corners })
}

fn refusal_after(before: Str, after: Str) -> Text {
  _ = Delays.read(sample.replace(before, after), layers) catch e { return e.message }
  "accepted"
}

test "each leg takes its own layer's delay, with nothing rounded" {
  expect delay_through([on(0, 0), on(0, 2_500_000)]) == 15
  expect delay_through([on(1, 0), on(1, 1)]) == 0.000007001
}

test "a passage takes the same time in both directions" {
  down_and_up = [on(0, 0), on(1, 0), on(1, 1_000_000), on(0, 1_000_000)]
  expect delay_through(down_and_up) == 10.001
}

test "a passage past a layer takes its own delay, and not a sum" {
  expect delay_through([on(0, 0), on(2, 0)]) == 11
}

test "a passage with no delay is never taken as free" {
  expect delay_through([on(2, 0), on(1, 0)]) fails Invalid {
    message: "there's no delay for the passage between inner and bottom",
  }
}

test "a delay that's too long to add up is refused" {
  zigzag = List.filled_by(5000, i => on(2, if i % 2 == 0 { -1_000_000_000 } else { 1_000_000_000 }))
  expect delay_through(zigzag) fails Invalid { .. }
}

fn one_millimeter_with(parts_delay: PartsDelay) -> Delay {
  Delays.read(sample, layers).along(Route { corners: [on(0, 0), on(0, 1_000_000)], parts_delay })
}

test "a route's parts are added exactly, unless that's too long to add up" {
  expect one_millimeter_with(0.001) == 6.001
  expect one_millimeter_with(9_223_372_030.854) == 9_223_372_036.854
  expect one_millimeter_with(each(9_223_372_030.855, 9_223_372_037)) fails Invalid {
    message: "the delay is over 9 ms, which is too long to add up",
  }
}

test "missing, repeated and impossible delays are refused" {
  expect refusal_after(`"top": 6`, `"tpo": 6`) == "there's no delay for layer top"
  expect refusal_after(`"top", "spare"`, `"top", "inner"`)
    == "the passage between top and inner is listed twice"
  expect refusal_after(`"top", "spare"`, `"top", "top"`) == "a passage goes from top to itself"
  expect refusal_after(`"top": 6`, `"top": 0`).contains("layers_ps_per_mm")
  expect refusal_after("1.5", "-1.5").contains("passages[0].ps")
}
