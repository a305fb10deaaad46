address: NOT MATCHED within 3.000 ps
  signal  receiver  copper mm  old check  path mm  delay ps  early ps  timing
  CK      U1           45.000  pass        30.000   180.000     0.000  pass
  CK      U2           45.000  pass        45.000   270.000     0.000  pass
  A0      U1           43.500  fail        26.000   156.000    24.000  EARLY
  A0      U2           43.500  fail        43.500   261.000     9.000  EARLY
  A1      U1           44.300  fail        29.600   177.600     2.400  pass
  A1      U2           44.300  fail        44.300   265.800     4.200  EARLY
  A2      U1           45.000  pass        28.000   168.000    12.000  EARLY
  A2      U2           45.000  pass        45.000   270.000     0.000  pass
  A0 needs another 1.500 mm on top, in the section for U1, U2
  A0 would still be 15.000 ps early at U1
  A1 needs another 0.400 mm on top, in the section for U1, U2
  A2 would still be 12.000 ps early at U1

pass both checks (1): CK
pass only the old check (1): A2
pass only the timing check (0)
fail both checks (2): A0, A1
