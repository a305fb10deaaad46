address: NOT MATCHED within 3.000 ps
  signal  receiver  copper mm  old check  path mm  delay ps  early ps  timing
  CK      U1           45.000  fail        30.000   180.000     0.000  pass
  CK      U2           45.000  fail        45.000   270.000     0.000  pass
  A0      U1           49.900  pass             -         -         -  BROKEN
  A0      U2           49.900  pass             -         -         -  BROKEN
  A0 is broken: the copper from its sender stops at (30, 5) on top, short of U2

pass both checks (0)
pass only the old check (1): A0
pass only the timing check (1): CK
fail both checks (0)
