address: NOT MATCHED within 3.000 ps
  signal  receiver  copper mm  old check  path mm  delay ps  early ps  timing
  CK      U1           45.000  pass        30.000   210.000     0.000  pass
  CK      U2           45.000  pass        45.000   300.000     0.000  pass
  A0      U1           44.000  fail        30.000   198.000    12.000  EARLY
  A0      U2           44.000  fail        44.000   282.000    18.000  EARLY
  A0 needs another 2.000 mm on top, in the section for U1, U2
  A0 needs another 1.000 mm on top, in the section for U2

pass both checks (1): CK
pass only the old check (0)
pass only the timing check (0)
fail both checks (1): A0
