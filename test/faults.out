address: NOT MATCHED within 3.000 ps
  signal  path mm  delay ps  early ps  timing
  A0       30.000   177.000     0.000  pass
  A1            -         -         -  BROKEN
  A2            -         -         -  LOOPED
  A3            -         -         -  BROKEN
  A1 is broken: the copper from its sender stops at (14, 2) on top
  A2 is looped: there's a loop through (12, 6) on top
  A3 is broken: the copper at (5, 9) on top isn't joined to its route
