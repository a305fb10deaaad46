usb: matched within 1.000 ps
  signal  copper mm  old check  path mm  delay ps  early ps  timing
  D_P        23.671  pass        23.671   141.719     0.590  pass
  D_N        23.771  pass        23.771   142.309     0.000  pass

pass both checks (2): D_P, D_N
pass only the old check (0)
pass only the timing check (0)
fail both checks (0)
