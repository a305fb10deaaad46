address: NOT MATCHED within 3.000 ps
  signal  receiver  copper mm  old check  path mm  delay ps  early ps  timing
  CK      U1           45.000  pass        30.000   177.000     0.000  pass
  CK      U2           45.000  pass        45.000   265.500     0.000  pass
  A0      U1           41.000  fail        26.000   153.400    23.600  EARLY
  A0      U2           41.000  fail        41.000   241.900    23.600  EARLY
  A1      U1           43.500  fail        26.000   153.400    23.600  EARLY
  A1      U2           43.500  fail        43.500   256.650     8.850  EARLY
  A0 needs another 4.000 mm on top, in the section for U1, U2
  A1 needs another 1.500 mm on top, in the section for U1, U2
  A1 would still be 14.750 ps early at U1

pass both checks (1): CK
pass only the old check (0)
pass only the timing check (0)
fail both checks (2): A0, A1
