address: NOT MATCHED within 3.000 ps
  signal  receiver  copper mm  old check  path mm  delay ps  early ps  timing
  A0      U1           94.999  pass             -         -         -  BROKEN
  A0      U2           94.999  pass             -         -         -  BROKEN
  A1      U1           95.000  pass             -         -         -  BROKEN
  A1      U2           95.000  pass             -         -         -  BROKEN
  A0 is broken: the copper from its sender stops at (10, 0) on top, short of U1
  A1 is broken: the copper from its sender stops at (10, 0) on top, short of U1

pass both checks (0)
pass only the old check (2): A0, A1
pass only the timing check (0)
fail both checks (0)
