{
  "layer_depths_mm": {"top": 0, "inner": 0.2, "bottom": 1.6},
  "groups": [
    {
      "name": "address",
      "tolerance_mm": 0.5,
      "tolerance_ps": 3,
      "signals": [
        {
          "name": "CK",
          "sender": {"layer": "top", "at": [0, 0]},
          "receivers": [
            {"name": "U1", "layer": "top", "at": [30, 0]},
            {"name": "U2", "layer": "bottom", "at": [30, 0]}
          ],
          "traces": [{"layer": "top", "from": [0, 0], "to": [30, 0]}],
          "vias": [{"at": [30, 0], "from": "top", "to": "bottom"}],
          "parts": [{"name": "R1", "layer": "bottom", "at": [30, 0], "ps": 9}]
        },
        {
          "name": "A0",
          "sender": {"layer": "top", "at": [0, 5]},
          "receivers": [
            {"name": "U1", "layer": "top", "at": [28, 5]},
            {"name": "U2", "layer": "bottom", "at": [28, 5]}
          ],
          "traces": [{"layer": "top", "from": [0, 5], "to": [28, 5]}],
          "vias": [{"at": [28, 5], "from": "top", "to": "bottom"}]
        }
      ]
    }
  ]
}
