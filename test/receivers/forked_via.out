address: NOT MATCHED within 3.000 ps
  signal  receiver  copper mm  old check  path mm  delay ps  early ps  timing
  CK      U1           51.800  pass        31.600   221.000     0.000  pass
  CK      U2           51.800  pass        42.400   285.000     0.000  pass
  CK      U3           51.800  pass        48.400   321.000     0.000  pass
  A0      U1           45.800  fail        29.600   207.000    14.000  EARLY
  A0      U2           45.800  fail        39.400   265.000    20.000  EARLY
  A0      U3           45.800  fail        42.400   283.000    38.000  EARLY
  A0 needs another 2.000 mm on inner, in the section for U1, U2, U3
  A0 needs another 1.000 mm on top, in the section for U2, U3
  A0 needs another 3.000 mm on top, in the section for U3

pass both checks (1): CK
pass only the old check (0)
pass only the timing check (0)
fail both checks (1): A0
