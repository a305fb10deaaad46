// Tries a stray space in every field of both files that takes a name.
import server/scenarios
import ./main { check }

// Between them, these have every field that takes a name. The board has no layer named spare.
const named_board = """
  \{"layer_depths_mm": \{"top": 0, "bottom": 1.6}, "groups": [
    \{"name": "bus", "tolerance_mm": 0, "tolerance_ps": 0, "signals": [\{
      "name": "A0",
      "sender": \{"layer": "top", "at": [0, 0]},
      "receivers": [\{"name": "U1", "layer": "bottom", "at": [2, 0]}],
      "traces": [\{"layer": "top", "from": [0, 0], "to": [2, 0]}],
      "vias": [\{"at": [2, 0], "from": "top", "to": "bottom"}],
      "parts": [\{"name": "R1", "layer": "top", "at": [1, 0], "ps": 9}]
    }]},
    \{"name": "clock", "tolerance_mm": 0, "tolerance_ps": 0, "signals": [\{
      "name": "CK",
      "sender": \{"layer": "top", "at": [0, 0]},
      "receiver": \{"layer": "top", "at": [2, 0]}
    }]}
  ]}
  """

const named_delays = """
  \{"layers_ps_per_mm": \{"top": 6, "bottom": 6, "spare": 7},
  "passages": [\{"between": ["top", "bottom"], "ps": 11}, \{"between": ["spare", "top"], "ps": 2}]}
  """

table kind_of_name(word: Str) -> Text? {
  "top" or "bottom" or "spare" => "layer"
  "bus" or "clock"             => "group"
  "A0" or "CK"                 => "signal"
  "U1"                         => "receiver"
  "R1"                         => "part"
  else                         => none
}

test "a space at either end of a name is refused, wherever in either file the name is"
    with scenarios {
  var files = [named_board, named_delays].map(file => file.split('"').map(word => "{word}"))
  edit words = files[each(0..2)]
  edit name = words[each(0..words.size)]
  kind = kind_of_name(name) else return
  name = each(" {name}", "{name} ")
  message = "the {kind} name \"{name}\" begins or ends with a space\n"

  outcome = check(files[0].join("\""), files[1].join("\""))
  expect outcome.exit_code == 2 and outcome.stdout == "" and outcome.stderr.ends_with(message)
}
