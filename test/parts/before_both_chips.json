{
  "layer_depths_mm": {"top": 0, "inner": 0.2, "bottom": 1.6},
  "groups": [
    {
      "name": "address",
      "tolerance_mm": 0.5,
      "tolerance_ps": 3,
      "signals": [
        {
          "name": "CK",
          "sender": {"layer": "top", "at": [0, 0]},
          "receivers": [
            {"name": "U1", "layer": "top", "at": [30, 0]},
            {"name": "U2", "layer": "top", "at": [45, 0]}
          ],
          "traces": [{"layer": "top", "from": [0, 0], "to": [45, 0]}],
          "parts": [{"name": "J1", "layer": "top", "at": [8, 0], "ps": 30}]
        },
        {
          "name": "A0",
          "sender": {"layer": "top", "at": [0, 5]},
          "receivers": [
            {"name": "U1", "layer": "top", "at": [30, 5]},
            {"name": "U2", "layer": "top", "at": [44, 5]}
          ],
          "traces": [{"layer": "top", "from": [0, 5], "to": [44, 5]}],
          "parts": [{"name": "J1", "layer": "top", "at": [8, 5], "ps": 18}]
        }
      ]
    }
  ]
}
