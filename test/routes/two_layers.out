data: NOT MATCHED within 3.000 ps
  signal  copper mm  old check  path mm  delay ps  early ps  timing
  DQ0        30.000  pass        30.000   180.000     0.000  pass
  DQ1        25.200  fail        25.200   167.000    13.000  EARLY
  DQ1 needs another 1.667 to 2.166 mm on top, or 1.429 to 1.857 mm on inner

strobe: NOT MATCHED within 0.000 ps
  signal  copper mm  old check  path mm  delay ps  early ps  timing
  DQS_P      30.000  pass        30.000   180.000     0.000  pass
  DQS_N      24.200  fail        24.200   160.000    20.000  EARLY
  DQS_N needs another 3.334 mm (just under) on top, or 2.858 mm (just under) on inner

pass both checks (2): DQ0, DQS_P
pass only the old check (0)
pass only the timing check (0)
fail both checks (2): DQ1, DQS_N
