address: matched within 3.000 ps
  signal  receiver  copper mm  old check  path mm  delay ps  early ps  timing
  CK1     U1           31.500  fail        31.500   189.000     0.000  pass
  CK2     U2           45.800  fail        45.800   274.800     1.200  pass
  A0      U2           47.000  pass        46.000   276.000     0.000  pass
  A0      U1           47.000  pass        31.000   186.000     3.000  pass

data: matched within 3.000 ps
  signal  copper mm  old check  path mm  delay ps  early ps  timing
  DQ0        20.000  pass        20.000   120.000     1.500  pass
  DQ1        20.250  pass        20.250   121.500     0.000  pass

pass both checks (3): A0, DQ0, DQ1
pass only the old check (0)
pass only the timing check (2): CK1, CK2
fail both checks (0)
