data: NOT MATCHED within 3.000 ps
  signal  copper mm  old check  path mm  delay ps  early ps  timing
  DQ0       100.000  pass             -         -         -  BROKEN
  DQ0 is broken: the copper from its sender stops at (50, 0) on top

address: NOT MATCHED within 3.000 ps
  signal  receiver  copper mm  old check  path mm  delay ps  early ps  timing
  A0      U2           45.000  pass             -         -         -  BROKEN
  A0      U1           45.000  pass             -         -         -  BROKEN
  A0 is broken: the copper from its sender stops at (0, 5.001) on top, short of U2, U1

pass both checks (0)
pass only the old check (2): DQ0, A0
pass only the timing check (0)
fail both checks (0)
