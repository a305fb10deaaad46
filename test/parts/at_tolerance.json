{
  "layer_depths_mm": {"top": 0, "inner": 0.2, "bottom": 1.6},
  "groups": [
    {
      "name": "data",
      "tolerance_mm": 0.5,
      "tolerance_ps": 3,
      "signals": [
        {
          "name": "DQ0",
          "sender": {"layer": "top", "at": [0, 0]},
          "receiver": {"layer": "top", "at": [30, 0]},
          "traces": [{"layer": "top", "from": [0, 0], "to": [30, 0]}],
          "parts": [{"name": "RN1", "layer": "top", "at": [10, 0], "ps": 5.001}]
        },
        {
          "name": "DQ1",
          "sender": {"layer": "top", "at": [0, 5]},
          "receiver": {"layer": "top", "at": [30, 5]},
          "traces": [{"layer": "top", "from": [0, 5], "to": [30, 5]}],
          "parts": [{"name": "RN1", "layer": "top", "at": [10, 5], "ps": 2.001}]
        },
        {
          "name": "DQ2",
          "sender": {"layer": "top", "at": [0, 10]},
          "receiver": {"layer": "top", "at": [30, 10]},
          "traces": [{"layer": "top", "from": [0, 10], "to": [30, 10]}],
          "parts": [{"name": "RN1", "layer": "top", "at": [10, 10], "ps": 2}]
        }
      ]
    }
  ]
}
