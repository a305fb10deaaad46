{
  "layer_depths_mm": {"top": 0, "bottom": 1.6},
  "groups": [{
    "name": "data", "tolerance_mm": 0.5, "tolerance_ps": 3,
    "signals": [
      {
        "name": "DQ0",
        "sender": {"layer": "top", "at": [0, 0]},
        "receiver": {"layer": "bottom", "at": [38.4, 0]},
        "traces": [{"layer": "top", "from": [0, 0], "to": [38.4, 0]}],
        "vias": [{"at": [38.4, 0], "from": "top", "to": "bottom"}]
      },
      {
        "name": "DQ1",
        "sender": {"layer": "top", "at": [0, 2]},
        "receiver": {"layer": "top", "at": [34, 2]},
        "traces": [
          {"layer": "top", "from": [0, 2], "to": [34, 2]},
          {"layer": "top", "from": [10, 2], "to": [10, 8]}
        ]
      }
    ]
  }]
}
