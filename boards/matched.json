{
  "layer_depths_mm": {"top": 0, "inner": 0.2, "bottom": 1.6},
  "groups": [
    {
      "name": "usb",
      "tolerance_mm": 0.15,
      "tolerance_ps": 1,
      "signals": [
        {
          "name": "D_P",
          "sender": {"layer": "top", "at": [0, 0]},
          "receiver": {"layer": "bottom", "at": [20, 5]},
          "traces": [
            {"layer": "top", "from": [0, 0], "to": [10, 0]},
            {"layer": "top", "from": [10, 0], "to": [15, 5]},
            {"layer": "bottom", "from": [15, 5], "to": [20, 5]}
          ],
          "vias": [
            {"at": [15, 5], "from": "top", "to": "bottom"}
          ]
        },
        {
          "name": "D_N",
          "sender": {"layer": "top", "at": [0, 1]},
          "receiver": {"layer": "bottom", "at": [20.1, 6]},
          "traces": [
            {"layer": "top", "from": [0, 1], "to": [9, 1]},
            {"layer": "top", "from": [9, 1], "to": [14, 6]},
            {"layer": "bottom", "from": [14, 6], "to": [20.1, 6]}
          ],
          "vias": [
            {"at": [14, 6], "from": "top", "to": "bottom"}
          ]
        }
      ]
    }
  ]
}
