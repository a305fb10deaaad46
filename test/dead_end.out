data: NOT MATCHED within 3.000 ps
  signal  copper mm  old check  path mm  delay ps  early ps  timing
  DQ0        40.000  pass        40.000   238.060     0.000  pass
  DQ1        40.000  pass        34.000   200.600    37.460  EARLY
  DQ1 needs another 5.841 to 6.349 mm on top

pass both checks (1): DQ0
pass only the old check (1): DQ1
pass only the timing check (0)
fail both checks (0)
