data: NOT MATCHED within 3.000 ps
  signal  copper mm  old check  path mm  delay ps  early ps  timing
  DQ0        69.999  pass             -         -         -  BROKEN
  DQ0 is broken: the copper from its sender stops at (10, 0) on top

pass both checks (0)
pass only the old check (1): DQ0
pass only the timing check (0)
fail both checks (0)
