# Bench 2, with the old firmware.
> psu UNLOCK correct horse battery
< psu status=ok
> psu SET VOLTS 5
< psu status=ok
> psu MEASURE
< psu volts=5.000 amps=0.250 mode=CV
> dmm READ OHMS
< dmm ohms=+1.0000E+03 range="1 kOhm"
> psu HISTORY
< psu first="UNLOCK correct horse battery" count=3
