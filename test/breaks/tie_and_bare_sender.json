{
  "layer_depths_mm": {"top": 0, "inner": 0.2, "bottom": 1.6},
  "groups": [
    {
      "name": "data",
      "tolerance_mm": 0.5,
      "tolerance_ps": 3,
      "signals": [
        {
          "name": "DQ0",
          "sender": {"layer": "top", "at": [0, 0]},
          "receiver": {"layer": "top", "at": [0, 0.5]},
          "traces": [
            {"layer": "top", "from": [0, 0], "to": [50, 0]},
            {"layer": "top", "from": [50, 0.5], "to": [0, 0.5]}
          ]
        }
      ]
    },
    {
      "name": "address",
      "tolerance_mm": 0.5,
      "tolerance_ps": 3,
      "signals": [
        {
          "name": "A0",
          "sender": {"layer": "top", "at": [0, 5.001]},
          "receivers": [
            {"name": "U2", "layer": "top", "at": [45, 5]},
            {"name": "U1", "layer": "top", "at": [30, 5]}
          ],
          "traces": [{"layer": "top", "from": [0, 5], "to": [45, 5]}]
        }
      ]
    }
  ]
}
