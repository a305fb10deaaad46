data: NOT MATCHED within 3.000 ps
  signal  copper mm  old check  path mm  delay ps  early ps  timing
  DQ0        30.000  pass        30.000   180.000     0.000  pass
  DQ1        29.500  pass             -         -         -  BROKEN
  DQ1 is broken: the copper from its sender stops at (15, 5) on top

pass both checks (1): DQ0
pass only the old check (1): DQ1
pass only the timing check (0)
fail both checks (0)
