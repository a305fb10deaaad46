{
  "layer_depths_mm": {"top": 0},
  "groups": [
    {
      "name": "data",
      "tolerance_mm": 0.5,
      "tolerance_ps": 3,
      "signals": [
        {
          "name": "DQ0",
          "sender": {"layer": "top", "at": [0, 0]},
          "receiver": {"layer": "top", "at": [30, 0]},
          "traces": [{"layer": "top", "from": [0, 0], "to": [30, 0]}],
          "parts": [{"name": "R12", "layer": "top", "at": [12, 0], "ps": 9}]
        },
        {
          "name": "DQ1",
          "sender": {"layer": "top", "at": [0, 5]},
          "receiver": {"layer": "top", "at": [30, 5]},
          "traces": [{"layer": "top", "from": [0, 5], "to": [30, 5]}]
        }
      ]
    }
  ]
}
