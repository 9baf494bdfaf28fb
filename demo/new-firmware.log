# What the fake instruments answer.
> psu UNLOCK correct horse battery
< psu status=ok
> psu SET VOLTS 5
< psu status=ok
> psu MEASURE
< psu volts=5.010 amps=0.262 mode=CC
> dmm READ OHMS
< dmm ohms=1004.9 range="1 kOhm"
> psu HISTORY
< psu first="unlock correct horse..." count=3
