{
  "layer_depths_mm": {"top": 0, "inner": 0.2, "bottom": 1.6},
  "groups": [
    {
      "name": "address",
      "tolerance_mm": 0.5,
      "tolerance_ps": 3,
      "signals": [
        {
          "name": "CK",
          "sender": {"layer": "top", "at": [0, 0]},
          "receivers": [
            {"name": "U1", "layer": "top", "at": [10, 5]},
            {"name": "U2", "layer": "top", "at": [30, 0]}
          ],
          "traces": [
            {"layer": "top", "from": [0, 0], "to": [32, 0]},
            {"layer": "top", "from": [10, 0], "to": [10, 5]}
          ],
          "parts": [
            {"name": "R1", "layer": "top", "at": [10, 0], "ps": 6},
            {"name": "RT", "layer": "top", "at": [32, 0], "ps": 50}
          ]
        },
        {
          "name": "A0",
          "sender": {"layer": "top", "at": [0, 10]},
          "receivers": [
            {"name": "U1", "layer": "top", "at": [10, 15]},
            {"name": "U2", "layer": "top", "at": [30, 10]}
          ],
          "traces": [
            {"layer": "top", "from": [0, 10], "to": [32, 10]},
            {"layer": "top", "from": [10, 10], "to": [10, 15]}
          ],
          "parts": [{"name": "R1", "layer": "top", "at": [10, 12], "ps": 6}]
        },
        {
          "name": "A1",
          "sender": {"layer": "top", "at": [0, 20]},
          "receivers": [
            {"name": "U1", "layer": "top", "at": [10, 25]},
            {"name": "U2", "layer": "top", "at": [30, 20]}
          ],
          "traces": [
            {"layer": "top", "from": [0, 20], "to": [32, 20]},
            {"layer": "top", "from": [10, 20], "to": [10, 25]}
          ],
          "parts": [{"name": "R1", "layer": "top", "at": [20, 20], "ps": 6}]
        }
      ]
    }
  ]
}
