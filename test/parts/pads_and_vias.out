link: matched within 3.000 ps
  signal  copper mm  old check  path mm  delay ps  early ps  timing
  TX_P       30.000  pass        30.000   180.000     0.000  pass
  TX_N       26.600  fail        26.600   178.750     1.250  pass

pass both checks (1): TX_P
pass only the old check (0)
pass only the timing check (1): TX_N
fail both checks (0)
