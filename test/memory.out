data: NOT MATCHED within 3.000 ps
  signal  copper mm  old check  path mm  delay ps  early ps  timing
  DQ0        40.000  pass        40.000   236.000     0.000  pass
  DQ1        40.000  pass        34.000   200.600    35.400  EARLY
  DQ1 needs another 5.492 to 6.000 mm on top

strobe: NOT MATCHED within 3.000 ps
  signal  copper mm  old check  path mm  delay ps  early ps  timing
  DQS_P      30.400  pass        30.400   200.000     0.000  pass
  DQS_N      30.400  pass        30.400   179.360    20.640  EARLY
  DQS_N needs another 2.990 to 3.498 mm on top

clock: matched within 3.000 ps
  signal  copper mm  old check  path mm  delay ps  early ps  timing
  CK_P       25.000  fail        25.000   147.500     0.000  pass
  CK_N       30.000  pass        25.000   147.500     0.000  pass

pass both checks (3): DQ0, DQS_P, CK_N
pass only the old check (2): DQ1, DQS_N
pass only the timing check (1): CK_P
fail both checks (0)
