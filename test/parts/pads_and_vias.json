{
  "layer_depths_mm": {"top": 0, "inner": 0.2, "bottom": 1.6},
  "groups": [
    {
      "name": "link",
      "tolerance_mm": 0.5,
      "tolerance_ps": 3,
      "signals": [
        {
          "name": "TX_P",
          "sender": {"layer": "top", "at": [0, 0]},
          "receiver": {"layer": "top", "at": [30, 0]},
          "traces": [{"layer": "top", "from": [0, 0], "to": [30, 0]}]
        },
        {
          "name": "TX_N",
          "sender": {"layer": "top", "at": [0, 5]},
          "receiver": {"layer": "bottom", "at": [20, 10]},
          "traces": [
            {"layer": "top", "from": [0, 5], "to": [10, 5]},
            {"layer": "bottom", "from": [10, 5], "to": [20, 5]},
            {"layer": "bottom", "from": [20, 5], "to": [20, 10]}
          ],
          "vias": [{"at": [10, 5], "from": "top", "to": "bottom"}],
          "parts": [
            {"name": "J1", "layer": "top", "at": [0, 5], "ps": 4},
            {"name": "R1", "layer": "top", "at": [10, 5], "ps": 1.5},
            {"name": "C1", "layer": "bottom", "at": [10, 5], "ps": 0.25},
            {"name": "R2", "layer": "bottom", "at": [20, 5], "ps": 2},
            {"name": "C2", "layer": "bottom", "at": [20, 5], "ps": 2},
            {"name": "J2", "layer": "bottom", "at": [20, 10], "ps": 8}
          ]
        }
      ]
    }
  ]
}
