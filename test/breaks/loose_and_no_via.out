address: NOT MATCHED within 3.000 ps
  signal  receiver  copper mm  old check  path mm  delay ps  early ps  timing
  A0      U1           48.500  pass             -         -         -  BROKEN
  A0      U2           48.500  pass             -         -         -  BROKEN
  A1      U1           37.000  fail             -         -         -  BROKEN
  A1      U2           37.000  fail             -         -         -  BROKEN
  A0 is broken: the copper at (20, 0.5) on top isn't joined to its route
  A1 is broken: the copper from its sender stops at (23, 10) on top, short of U2

pass both checks (0)
pass only the old check (1): A0
pass only the timing check (0)
fail both checks (1): A1
