address: NOT MATCHED within 3.000 ps
  signal  receiver  copper mm  old check  path mm  delay ps  early ps  timing
  CK      U1           31.600  pass        30.000   180.000     0.000  pass
  CK      U2           31.600  pass        31.600   200.000     0.000  pass
  A0      U1           29.600  fail        28.000   168.000    12.000  EARLY
  A0      U2           29.600  fail        29.600   179.000    21.000  EARLY
  A0 needs another 2.000 mm on top, in the section for U1, U2
  A0 would still be 9.000 ps early at U2

pass both checks (1): CK
pass only the old check (0)
pass only the timing check (0)
fail both checks (1): A0
