{
  "layers_ps_per_mm": {"top": 5.9, "inner": 6.9, "bottom": 5.9},
  "passages": [
    {"between": ["top", "inner"], "ps": 1.5},
    {"between": ["inner", "bottom"], "ps": 10},
    {"between": ["top", "bottom"], "ps": 11.5}
  ]
}
