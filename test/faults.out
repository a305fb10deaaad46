address: NOT MATCHED within 3.000 ps
  signal  copper mm  old check  path mm  delay ps  early ps  timing
  A0         30.000  pass        30.000   177.000     0.000  pass
  A1         29.900  pass             -         -         -  BROKEN
  A2         30.000  pass             -         -         -  LOOPED
  A3         30.000  pass             -         -         -  BROKEN
  A1 is broken: the copper from its sender stops at (14, 2) on top
  A2 is looped: there's a loop through (12, 6) on top
  A3 is broken: the copper at (5, 9) on top isn't joined to its route

pass both checks (1): A0
pass only the old check (3): A1, A2, A3
pass only the timing check (0)
fail both checks (0)
