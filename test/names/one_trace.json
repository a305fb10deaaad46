{
  "layer_depths_mm": {"top": 0, "inner": 0.2, "bottom": 1.6},
  "groups": [
    {
      "name": "data",
      "tolerance_mm": 0.5,
      "tolerance_ps": 3,
      "signals": [
        {
          "name": "DQ0",
          "sender": {"layer": "top", "at": [0, 0]},
          "receiver": {"layer": "top", "at": [30, 0]},
          "traces": [{"layer": "top", "from": [0, 0], "to": [30, 0]}]
        }
      ]
    }
  ]
}
