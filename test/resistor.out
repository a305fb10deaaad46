data: NOT MATCHED within 3.000 ps
  signal  copper mm  old check  path mm  delay ps  early ps  timing
  DQ0        30.000  pass        30.000   186.000     0.000  pass
  DQ1        30.000  pass        30.000   177.000     9.000  EARLY
  DQ1 needs another 1.017 to 1.525 mm on top

pass both checks (1): DQ0
pass only the old check (1): DQ1
pass only the timing check (0)
fail both checks (0)
