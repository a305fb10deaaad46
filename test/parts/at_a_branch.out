address: NOT MATCHED within 3.000 ps
  signal  receiver  copper mm  old check  path mm  delay ps  early ps  timing
  CK      U1           37.000  pass        15.000    96.000     0.000  pass
  CK      U2           37.000  pass        30.000   186.000     0.000  pass
  A0      U1           37.000  pass        15.000    96.000     0.000  pass
  A0      U2           37.000  pass        30.000   180.000     6.000  EARLY
  A1      U1           37.000  pass        15.000    90.000     6.000  EARLY
  A1      U2           37.000  pass        30.000   186.000     0.000  pass
  A0 needs another 1.000 mm on top, in the section for U2
  A1 needs another 1.000 mm on top, in the section for U1

pass both checks (1): CK
pass only the old check (2): A0, A1
pass only the timing check (0)
fail both checks (0)
