data: matched within 3.000 ps
  signal  copper mm  old check  path mm  delay ps  early ps  timing
  DQ0        45.000  pass        30.000   180.000     0.000  pass
  DQ1        37.000  fail        30.000   180.000     0.000  pass
  DQ2        35.600  fail        30.000   180.000     0.000  pass

pass both checks (1): DQ0
pass only the old check (0)
pass only the timing check (2): DQ1, DQ2
fail both checks (0)
