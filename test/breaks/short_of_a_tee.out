address: NOT MATCHED within 3.000 ps
  signal  receiver  copper mm  old check  path mm  delay ps  early ps  timing
  A0      U1          149.999  pass             -         -         -  BROKEN
  A0      U2          149.999  pass             -         -         -  BROKEN
  A1      U1          150.000  pass             -         -         -  BROKEN
  A1      U2          150.000  pass             -         -         -  BROKEN
  A0 is broken: the copper from its sender stops at (59.999, 0) on top, short of U1, U2
  A1 is broken: the copper from its sender stops at (60, 0) on top, short of U1, U2

pass both checks (0)
pass only the old check (2): A0, A1
pass only the timing check (0)
fail both checks (0)
