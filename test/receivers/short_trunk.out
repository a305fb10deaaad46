address: NOT MATCHED within 3.000 ps
  signal  receiver  copper mm  old check  path mm  delay ps  early ps  timing
  CK      U1           47.000  pass        31.000   186.000     0.000  pass
  CK      U2           47.000  pass        46.000   276.000     0.000  pass
  A0      U1           47.000  pass        27.000   162.000    24.000  EARLY
  A0      U2           47.000  pass        42.000   252.000    24.000  EARLY
  A1      U1           45.000  fail        30.800   184.800     1.200  pass
  A1      U2           45.000  fail        44.000   264.000    12.000  EARLY
  A0 needs another 4.000 mm on top, in the section for U1, U2
  A1 needs another 2.000 mm on top, in the section for U2

pass both checks (1): CK
pass only the old check (1): A0
pass only the timing check (0)
fail both checks (1): A1
