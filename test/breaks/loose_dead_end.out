data: NOT MATCHED within 3.000 ps
  signal  copper mm  old check  path mm  delay ps  early ps  timing
  DQ0       112.999  pass             -         -         -  BROKEN
  DQ0 is broken: the copper at (50, 0.001) on top isn't joined to its route

pass both checks (0)
pass only the old check (1): DQ0
pass only the timing check (0)
fail both checks (0)
