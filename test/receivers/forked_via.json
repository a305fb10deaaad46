{
  "layer_depths_mm": {"top": 0, "inner": 0.2, "bottom": 1.6},
  "groups": [
    {
      "name": "address",
      "tolerance_mm": 0.5,
      "tolerance_ps": 3,
      "signals": [
        {
          "name": "CK",
          "sender": {"layer": "top", "at": [0, 0]},
          "receivers": [
            {"name": "U1", "layer": "bottom", "at": [30, 0]},
            {"name": "U2", "layer": "top", "at": [40, 2]},
            {"name": "U3", "layer": "top", "at": [48, 0]}
          ],
          "traces": [
            {"layer": "top", "from": [0, 0], "to": [1, 0]},
            {"layer": "inner", "from": [1, 0], "to": [30, 0]},
            {"layer": "top", "from": [30, 0], "to": [48, 0]},
            {"layer": "top", "from": [40, 0], "to": [40, 2]}
          ],
          "vias": [
            {"at": [1, 0], "from": "top", "to": "inner"},
            {"at": [30, 0], "from": "top", "to": "bottom"}
          ]
        },
        {
          "name": "A0",
          "sender": {"layer": "top", "at": [2, 10]},
          "receivers": [
            {"name": "U1", "layer": "bottom", "at": [30, 10]},
            {"name": "U2", "layer": "top", "at": [39, 12]},
            {"name": "U3", "layer": "top", "at": [44, 10]}
          ],
          "traces": [
            {"layer": "top", "from": [2, 10], "to": [3, 10]},
            {"layer": "inner", "from": [3, 10], "to": [30, 10]},
            {"layer": "top", "from": [30, 10], "to": [44, 10]},
            {"layer": "top", "from": [39, 10], "to": [39, 12]}
          ],
          "vias": [
            {"at": [3, 10], "from": "top", "to": "inner"},
            {"at": [30, 10], "from": "top", "to": "bottom"}
          ]
        }
      ]
    }
  ]
}
