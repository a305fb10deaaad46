{
  "layer_depths_mm": {"top": 0, "inner": 0.2, "bottom": 1.6},
  "groups": [
    {
      "name": "address",
      "tolerance_mm": 0.5,
      "tolerance_ps": 0,
      "signals": [
        {
          "name": "CK",
          "sender": {"layer": "top", "at": [0, 0]},
          "receivers": [
            {"name": "U1", "layer": "top", "at": [30, 1]},
            {"name": "U2", "layer": "top", "at": [45, 1]}
          ],
          "traces": [
            {"layer": "top", "from": [0, 0], "to": [45, 0]},
            {"layer": "top", "from": [45, 0], "to": [45, 1]},
            {"layer": "top", "from": [30, 0], "to": [30, 1]}
          ]
        },
        {
          "name": "A0",
          "sender": {"layer": "top", "at": [1.0005, 5]},
          "receivers": [
            {"name": "U1", "layer": "top", "at": [30, 6]},
            {"name": "U2", "layer": "top", "at": [44, 6]}
          ],
          "traces": [
            {"layer": "top", "from": [1.0005, 5], "to": [44, 5]},
            {"layer": "top", "from": [44, 5], "to": [44, 6]},
            {"layer": "top", "from": [30, 5], "to": [30, 6]}
          ]
        }
      ]
    }
  ]
}
