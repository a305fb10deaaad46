{
  "layer_depths_mm": {"top": 0, "inner": 0.2, "bottom": 1.6},
  "groups": [
    {
      "name": "data",
      "tolerance_mm": 0.5,
      "tolerance_ps": 3,
      "signals": [
        {
          "name": "DQ0",
          "sender": {"layer": "top", "at": [0, 0]},
          "receiver": {"layer": "top", "at": [30, 0]},
          "traces": [{"layer": "top", "from": [0, 0], "to": [30, 0]}]
        },
        {
          "name": "DQ1",
          "sender": {"layer": "top", "at": [0, 5]},
          "receiver": {"layer": "bottom", "at": [30, 5]},
          "traces": [{"layer": "top", "from": [0, 5], "to": [30, 5]}],
          "vias": [
            {"at": [30, 5], "from": "top", "to": "inner"},
            {"at": [30, 5], "from": "inner", "to": "bottom"}
          ]
        }
      ]
    }
  ]
}
