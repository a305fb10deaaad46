{
  "layer_depths_mm": {"top": 0, "inner": 0.2, "bottom": 1.6},
  "groups": [
    {
      "name": "byte lane 0",
      "tolerance_mm": 0.5,
      "tolerance_ps": 3,
      "signals": [
        {
          "name": "DQ 0",
          "sender": {"layer": "top", "at": [0, 0]},
          "receivers": [{"name": "DIMM A", "layer": "top", "at": [30, 0]}],
          "traces": [{"layer": "top", "from": [0, 0], "to": [30, 0]}]
        },
        {
          "name": "DQ 1",
          "sender": {"layer": "top", "at": [0, 2]},
          "receivers": [{"name": "DIMM A", "layer": "top", "at": [30, 2]}],
          "traces": [{"layer": "top", "from": [0, 2], "to": [30, 2]}]
        }
      ]
    }
  ]
}
