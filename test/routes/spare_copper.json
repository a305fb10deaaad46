{
  "layer_depths_mm": {"top": 0, "inner": 0.2, "bottom": 1.6},
  "groups": [
    {
      "name": "data",
      "tolerance_mm": 0.5,
      "tolerance_ps": 3,
      "signals": [
        {
          "name": "DQ0",
          "sender": {"layer": "top", "at": [0, 0]},
          "receiver": {"layer": "top", "at": [30, 0]},
          "traces": [
            {"layer": "top", "from": [0, 0], "to": [30, 0]},
            {"layer": "top", "from": [20, 0], "to": [5, 0]},
            {"layer": "top", "from": [7, 7], "to": [7, 7]}
          ]
        },
        {
          "name": "DQ1",
          "sender": {"layer": "top", "at": [0, 10]},
          "receiver": {"layer": "top", "at": [20, 20]},
          "traces": [
            {"layer": "top", "from": [0, 10], "to": [25, 10]},
            {"layer": "top", "from": [20, 8], "to": [20, 20]}
          ]
        },
        {
          "name": "DQ2",
          "sender": {"layer": "top", "at": [0, 30]},
          "receiver": {"layer": "top", "at": [30, 30]},
          "traces": [
            {"layer": "top", "from": [0, 30], "to": [30, 30]},
            {"layer": "bottom", "from": [15, 30], "to": [15, 34]}
          ],
          "vias": [{"at": [15, 30], "from": "top", "to": "bottom"}]
        }
      ]
    }
  ]
}
