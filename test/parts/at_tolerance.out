data: NOT MATCHED within 3.000 ps
  signal  copper mm  old check  path mm  delay ps  early ps  timing
  DQ0        30.000  pass        30.000   185.001     0.000  pass
  DQ1        30.000  pass        30.000   182.001     3.000  pass
  DQ2        30.000  pass        30.000   182.000     3.001  EARLY
  DQ2 needs another 0.001 to 0.500 mm on top

pass both checks (2): DQ0, DQ1
pass only the old check (1): DQ2
pass only the timing check (0)
fail both checks (0)
