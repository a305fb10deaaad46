{
  "layer_depths_mm": {"top": 0, "inner": 0.2, "bottom": 1.6},
  "groups": [
    {
      "name": "data",
      "tolerance_mm": 0.5,
      "tolerance_ps": 3,
      "signals": [
        {
          "name": "DQ0",
          "sender": {"layer": "top", "at": [0, 0]},
          "receiver": {"layer": "top", "at": [40, 0]},
          "traces": [
            {"layer": "top", "from": [0, 0], "to": [40, 0]},
            {"layer": "top", "from": [10, 0], "to": [10, 2]},
            {"layer": "top", "from": [10, 2], "to": [13, 2]},
            {"layer": "top", "from": [13, 2], "to": [13, 6]},
            {"layer": "top", "from": [13, 6], "to": [10, 2]}
          ]
        },
        {
          "name": "DQ1",
          "sender": {"layer": "top", "at": [0, 10]},
          "receiver": {"layer": "top", "at": [30, 10]},
          "traces": [{"layer": "top", "from": [0, 10], "to": [30, 10]}]
        },
        {
          "name": "DQ2",
          "sender": {"layer": "top", "at": [0, 12]},
          "receiver": {"layer": "top", "at": [29, 12]},
          "traces": [{"layer": "top", "from": [0, 12], "to": [29, 12]}]
        }
      ]
    }
  ]
}
