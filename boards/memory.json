{
  "layer_depths_mm": {"top": 0, "inner": 0.2, "bottom": 1.6},
  "groups": [
    {
      "name": "data",
      "tolerance_mm": 0.5,
      "tolerance_ps": 3,
      "signals": [
        {
          "name": "DQ0",
          "sender": {"layer": "top", "at": [0, 0]},
          "receiver": {"layer": "top", "at": [40, 0]},
          "traces": [
            {"layer": "top", "from": [0, 0], "to": [40, 0]}
          ]
        },
        {
          "name": "DQ1",
          "sender": {"layer": "top", "at": [0, 2]},
          "receiver": {"layer": "top", "at": [34, 2]},
          "traces": [
            {"layer": "top", "from": [0, 2], "to": [34, 2]},
            {"layer": "top", "from": [10, 2], "to": [10, 8]}
          ]
        }
      ]
    },
    {
      "name": "strobe",
      "tolerance_mm": 0.5,
      "tolerance_ps": 3,
      "signals": [
        {
          "name": "DQS_P",
          "sender": {"layer": "top", "at": [0, 10]},
          "receiver": {"layer": "top", "at": [30, 10]},
          "traces": [
            {"layer": "top", "from": [0, 10], "to": [5, 10]},
            {"layer": "inner", "from": [5, 10], "to": [25, 10]},
            {"layer": "top", "from": [25, 10], "to": [30, 10]}
          ],
          "vias": [
            {"at": [5, 10], "from": "top", "to": "inner"},
            {"at": [25, 10], "from": "inner", "to": "top"}
          ]
        },
        {
          "name": "DQS_N",
          "sender": {"layer": "top", "at": [0, 12]},
          "receiver": {"layer": "top", "at": [30.4, 12]},
          "traces": [
            {"layer": "top", "from": [0, 12], "to": [30.4, 12]}
          ]
        }
      ]
    },
    {
      "name": "clock",
      "tolerance_mm": 0.5,
      "tolerance_ps": 3,
      "signals": [
        {
          "name": "CK_P",
          "sender": {"layer": "top", "at": [0, 20]},
          "receiver": {"layer": "top", "at": [25, 20]},
          "traces": [
            {"layer": "top", "from": [0, 20], "to": [25, 20]}
          ]
        },
        {
          "name": "CK_N",
          "sender": {"layer": "top", "at": [0, 22]},
          "receiver": {"layer": "top", "at": [25, 22]},
          "traces": [
            {"layer": "top", "from": [0, 22], "to": [25, 22]},
            {"layer": "top", "from": [12, 22], "to": [15, 26]}
          ]
        }
      ]
    }
  ]
}
