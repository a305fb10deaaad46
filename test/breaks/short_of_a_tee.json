{
  "layer_depths_mm": {"top": 0, "inner": 0.2, "bottom": 1.6},
  "groups": [
    {
      "name": "address",
      "tolerance_mm": 0.5,
      "tolerance_ps": 3,
      "signals": [
        {
          "name": "A0",
          "sender": {"layer": "top", "at": [0, 0]},
          "receivers": [
            {"name": "U1", "layer": "top", "at": [60, 40]},
            {"name": "U2", "layer": "top", "at": [60, -40]}
          ],
          "traces": [
            {"layer": "top", "from": [0, 0], "to": [59.999, 0]},
            {"layer": "top", "from": [60, -40], "to": [60, 40]},
            {"layer": "top", "from": [35, 0], "to": [35, 10]}
          ]
        },
        {
          "name": "A1",
          "sender": {"layer": "top", "at": [0, 0]},
          "receivers": [
            {"name": "U1", "layer": "bottom", "at": [60, 40]},
            {"name": "U2", "layer": "bottom", "at": [60, -40]}
          ],
          "traces": [
            {"layer": "top", "from": [0, 0], "to": [60, 0]},
            {"layer": "bottom", "from": [60, -40], "to": [60, 40]},
            {"layer": "top", "from": [35, 0], "to": [35, 10]}
          ]
        }
      ]
    }
  ]
}
