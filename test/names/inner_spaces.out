byte lane 0: matched within 3.000 ps
  signal  receiver  copper mm  old check  path mm  delay ps  early ps  timing
  DQ 0    DIMM A       30.000  pass        30.000   180.000     0.000  pass
  DQ 1    DIMM A       30.000  pass        30.000   180.000     0.000  pass

pass both checks (2): DQ 0, DQ 1
pass only the old check (0)
pass only the timing check (0)
fail both checks (0)
