{
  "layer_depths_mm": {"top": 0, "inner": 0.2, "bottom": 1.6},
  "groups": [
    {
      "name": "data",
      "tolerance_mm": 0.5,
      "tolerance_ps": 3,
      "signals": [
        {
          "name": "DQ0",
          "sender": {"layer": "top", "at": [0, 0]},
          "receiver": {"layer": "top", "at": [30, 0]},
          "traces": [{"layer": "top", "from": [0, 0], "to": [30, 0]}]
        },
        {
          "name": "DQ1",
          "sender": {"layer": "top", "at": [0, 5]},
          "receiver": {"layer": "inner", "at": [25, 5]},
          "traces": [
            {"layer": "top", "from": [0, 5], "to": [10, 5]},
            {"layer": "inner", "from": [10, 5], "to": [25, 5]}
          ],
          "vias": [{"at": [10, 5], "from": "top", "to": "inner"}]
        }
      ]
    },
    {
      "name": "strobe",
      "tolerance_mm": 0.5,
      "tolerance_ps": 0,
      "signals": [
        {
          "name": "DQS_P",
          "sender": {"layer": "top", "at": [0, 10]},
          "receiver": {"layer": "top", "at": [30, 10]},
          "traces": [{"layer": "top", "from": [0, 10], "to": [30, 10]}]
        },
        {
          "name": "DQS_N",
          "sender": {"layer": "top", "at": [0, 15]},
          "receiver": {"layer": "inner", "at": [24, 15]},
          "traces": [
            {"layer": "top", "from": [0, 15], "to": [10, 15]},
            {"layer": "inner", "from": [10, 15], "to": [24, 15]}
          ],
          "vias": [{"at": [10, 15], "from": "top", "to": "inner"}]
        }
      ]
    }
  ]
}
