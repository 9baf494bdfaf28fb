# instrument, field, tolerance
psu volts 0.01
psu amps  2%
dmm ohms  0.5%
