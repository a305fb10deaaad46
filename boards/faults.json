{
  "layer_depths_mm": {"top": 0, "inner": 0.2, "bottom": 1.6},
  "groups": [
    {
      "name": "address",
      "tolerance_mm": 0.5,
      "tolerance_ps": 3,
      "signals": [
        {
          "name": "A0",
          "sender": {"layer": "top", "at": [0, 0]},
          "receiver": {"layer": "top", "at": [30, 0]},
          "traces": [
            {"layer": "top", "from": [0, 0], "to": [30, 0]}
          ]
        },
        {
          "name": "A1",
          "sender": {"layer": "top", "at": [0, 2]},
          "receiver": {"layer": "top", "at": [30, 2]},
          "traces": [
            {"layer": "top", "from": [0, 2], "to": [14, 2]},
            {"layer": "top", "from": [14.1, 2], "to": [30, 2]}
          ]
        },
        {
          "name": "A2",
          "sender": {"layer": "top", "at": [0, 4]},
          "receiver": {"layer": "top", "at": [22, 4]},
          "traces": [
            {"layer": "top", "from": [0, 4], "to": [22, 4]},
            {"layer": "top", "from": [8, 4], "to": [8, 6]},
            {"layer": "top", "from": [8, 6], "to": [12, 6]},
            {"layer": "top", "from": [12, 6], "to": [12, 4]}
          ]
        },
        {
          "name": "A3",
          "sender": {"layer": "top", "at": [0, 8]},
          "receiver": {"layer": "top", "at": [27, 8]},
          "traces": [
            {"layer": "top", "from": [0, 8], "to": [27, 8]},
            {"layer": "top", "from": [5, 9], "to": [8, 9]}
          ]
        }
      ]
    }
  ]
}
