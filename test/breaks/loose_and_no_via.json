{
  "layer_depths_mm": {"top": 0, "inner": 0.2, "bottom": 1.6},
  "groups": [
    {
      "name": "address",
      "tolerance_mm": 0.5,
      "tolerance_ps": 3,
      "signals": [
        {
          "name": "A0",
          "sender": {"layer": "top", "at": [0, 0]},
          "receivers": [
            {"name": "U1", "layer": "top", "at": [30, 0]},
            {"name": "U2", "layer": "top", "at": [45, 0]}
          ],
          "traces": [
            {"layer": "top", "from": [0, 0], "to": [45, 0]},
            {"layer": "top", "from": [20, 0.5], "to": [20, 4]}
          ]
        },
        {
          "name": "A1",
          "sender": {"layer": "top", "at": [0, 10]},
          "receivers": [
            {"name": "U1", "layer": "top", "at": [10, 10]},
            {"name": "U2", "layer": "bottom", "at": [20, 20]}
          ],
          "traces": [
            {"layer": "top", "from": [0, 10], "to": [23, 10]},
            {"layer": "bottom", "from": [20, 6], "to": [20, 20]}
          ]
        }
      ]
    }
  ]
}
