data: NOT MATCHED within 3.000 ps
  signal  copper mm  old check  path mm  delay ps  early ps  timing
  DQ0        54.000  pass             -         -         -  LOOPED
  DQ1        30.000  fail        30.000   180.000     0.000  pass
  DQ2        29.000  fail        29.000   174.000     6.000  EARLY
  DQ0 is looped: there's a loop through (13, 6) on top
  DQ2 needs another 0.500 to 1.000 mm on top

pass both checks (0)
pass only the old check (1): DQ0
pass only the timing check (1): DQ1
fail both checks (1): DQ2
