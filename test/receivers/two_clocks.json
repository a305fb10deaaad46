{
  "layer_depths_mm": {"top": 0, "inner": 0.2, "bottom": 1.6},
  "groups": [
    {
      "name": "address",
      "tolerance_mm": 0.5,
      "tolerance_ps": 3,
      "signals": [
        {
          "name": "CK1",
          "sender": {"layer": "top", "at": [0, 0]},
          "receivers": [{"name": "U1", "layer": "top", "at": [31.5, 0]}],
          "traces": [{"layer": "top", "from": [0, 0], "to": [31.5, 0]}]
        },
        {
          "name": "CK2",
          "sender": {"layer": "top", "at": [0, 5]},
          "receivers": [{"name": "U2", "layer": "top", "at": [45.8, 5]}],
          "traces": [{"layer": "top", "from": [0, 5], "to": [45.8, 5]}]
        },
        {
          "name": "A0",
          "sender": {"layer": "top", "at": [0, 10]},
          "receivers": [
            {"name": "U2", "layer": "top", "at": [45, 11]},
            {"name": "U1", "layer": "top", "at": [30, 11]}
          ],
          "traces": [
            {"layer": "top", "from": [0, 10], "to": [45, 10]},
            {"layer": "top", "from": [45, 10], "to": [45, 11]},
            {"layer": "top", "from": [30, 10], "to": [30, 11]}
          ]
        }
      ]
    },
    {
      "name": "data",
      "tolerance_mm": 0.5,
      "tolerance_ps": 3,
      "signals": [
        {
          "name": "DQ0",
          "sender": {"layer": "top", "at": [0, 20]},
          "receiver": {"layer": "top", "at": [20, 20]},
          "traces": [{"layer": "top", "from": [0, 20], "to": [20, 20]}]
        },
        {
          "name": "DQ1",
          "sender": {"layer": "top", "at": [0, 22]},
          "receiver": {"layer": "top", "at": [20.25, 22]},
          "traces": [{"layer": "top", "from": [0, 22], "to": [20.25, 22]}]
        }
      ]
    }
  ]
}
