{
  "layer_depths_mm": {"top": 0, "inner": 0.2, "bottom": 1.6},
  "groups": [
    {
      "name": "address",
      "tolerance_mm": 0.5,
      "tolerance_ps": 3,
      "signals": [
        {
          "name": "A0",
          "sender": {"layer": "top", "at": [0, 0]},
          "receivers": [
            {"name": "U1", "layer": "top", "at": [10, 0.001]},
            {"name": "U2", "layer": "top", "at": [90, 0]}
          ],
          "traces": [{"layer": "top", "from": [0, 0], "to": [90, 0]}]
        },
        {
          "name": "A1",
          "sender": {"layer": "top", "at": [0, 0]},
          "receivers": [
            {"name": "U1", "layer": "bottom", "at": [10, 0]},
            {"name": "U2", "layer": "top", "at": [90, 0]}
          ],
          "traces": [{"layer": "top", "from": [0, 0], "to": [90, 0]}]
        },
        {
          "name": "A2",
          "sender": {"layer": "top", "at": [0, 0]},
          "receivers": [
            {"name": "U1", "layer": "top", "at": [10, 3.333333]},
            {"name": "U2", "layer": "top", "at": [90, 30]}
          ],
          "traces": [{"layer": "top", "from": [0, 0], "to": [90, 30]}]
        }
      ]
    }
  ]
}
