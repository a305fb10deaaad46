{
  "layer_depths_mm": {"top": 0, "inner": 0.2, "bottom": 1.6},
  "groups": [
    {
      "name": "address",
      "tolerance_mm": 0.5,
      "tolerance_ps": 3,
      "signals": [
        {
          "name": "CK0",
          "sender": {"layer": "top", "at": [0, 0]},
          "receivers": [{"name": "U1", "layer": "top", "at": [30, 0]}],
          "traces": [{"layer": "top", "from": [0, 0], "to": [30, 0]}]
        },
        {
          "name": "CK1",
          "sender": {"layer": "top", "at": [0, 2]},
          "receivers": [{"name": "U1", "layer": "top", "at": [30, 2]}],
          "traces": [{"layer": "top", "from": [0, 2], "to": [30, 2]}]
        },
        {
          "name": "A0",
          "sender": {"layer": "top", "at": [0, 4]},
          "receivers": [{"name": "U1 ", "layer": "top", "at": [10, 4]}],
          "traces": [{"layer": "top", "from": [0, 4], "to": [10, 4]}]
        },
        {
          "name": "A1",
          "sender": {"layer": "top", "at": [0, 6]},
          "receivers": [{"name": "U1 ", "layer": "top", "at": [10, 6]}],
          "traces": [{"layer": "top", "from": [0, 6], "to": [10, 6]}]
        }
      ]
    }
  ]
}
