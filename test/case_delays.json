{
  "layers_ps_per_mm": {"top": 6, "inner": 7, "bottom": 6},
  "passages": [
    {"between": ["top", "inner"], "ps": 2},
    {"between": ["inner", "bottom"], "ps": 10},
    {"between": ["top", "bottom"], "ps": 11}
  ]
}
