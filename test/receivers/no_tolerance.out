address: NOT MATCHED within 0.000 ps
  signal  receiver  copper mm  old check  path mm  delay ps  early ps  timing
  CK      U1           47.000  pass        31.000   186.000     0.000  pass
  CK      U2           47.000  pass        46.000   276.000     0.000  pass
  A0      U1           45.000  fail        30.000   179.997     6.003  EARLY
  A0      U2           45.000  fail        44.000   263.997    12.003  EARLY
  A0 needs another 1.000 mm on top, in the section for U1, U2
  A0 needs another 1.000 mm on top, in the section for U2
  A0 would still be 0.003 ps early at U1
  A0 would still be 0.003 ps early at U2

pass both checks (1): CK
pass only the old check (0)
pass only the timing check (0)
fail both checks (1): A0
