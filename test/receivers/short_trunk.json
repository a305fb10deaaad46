{
  "layer_depths_mm": {"top": 0, "inner": 0.2, "bottom": 1.6},
  "groups": [
    {
      "name": "address",
      "tolerance_mm": 0.5,
      "tolerance_ps": 3,
      "signals": [
        {
          "name": "CK",
          "sender": {"layer": "top", "at": [0, 0]},
          "receivers": [
            {"name": "U1", "layer": "top", "at": [30, 1]},
            {"name": "U2", "layer": "top", "at": [45, 1]}
          ],
          "traces": [
            {"layer": "top", "from": [0, 0], "to": [45, 0]},
            {"layer": "top", "from": [45, 0], "to": [45, 1]},
            {"layer": "top", "from": [30, 0], "to": [30, 1]}
          ]
        },
        {
          "name": "A0",
          "sender": {"layer": "top", "at": [4, 5]},
          "receivers": [
            {"name": "U1", "layer": "top", "at": [30, 6]},
            {"name": "U2", "layer": "top", "at": [45, 6]}
          ],
          "traces": [
            {"layer": "top", "from": [4, 5], "to": [45, 5]},
            {"layer": "top", "from": [45, 5], "to": [45, 6]},
            {"layer": "top", "from": [30, 5], "to": [30, 6]},
            {"layer": "top", "from": [10, 5], "to": [10, 9]}
          ]
        },
        {
          "name": "A1",
          "sender": {"layer": "top", "at": [0, 10]},
          "receivers": [
            {"name": "U1", "layer": "top", "at": [29.8, 11]},
            {"name": "U2", "layer": "top", "at": [43, 11]}
          ],
          "traces": [
            {"layer": "top", "from": [0, 10], "to": [43, 10]},
            {"layer": "top", "from": [43, 10], "to": [43, 11]},
            {"layer": "top", "from": [29.8, 10], "to": [29.8, 11]}
          ]
        }
      ]
    }
  ]
}
