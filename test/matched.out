usb: matched within 1.000 ps
  signal  path mm  delay ps  early ps  timing
  D_P      23.671   141.719     0.590  pass
  D_N      23.771   142.309     0.000  pass
