data: matched within 3.000 ps
  signal  copper mm  old check  path mm  delay ps  early ps  timing
  DQ0        30.000  pass        30.000   180.000     0.000  pass
  DQ1        28.000  fail        28.000   180.000     0.000  pass

pass both checks (1): DQ0
pass only the old check (0)
pass only the timing check (1): DQ1
fail both checks (0)
