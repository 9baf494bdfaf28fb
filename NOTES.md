# Notes

## Open questions
- **Where do the fake instruments come from?** The spec names only a recording and a tolerance file,
  but fakes made from the recording would always agree with it. So the user has to name them too:
  a log for the built-in fakes to answer from, or the address of a controller or a firmware
  simulator.
- **What if a passphrase is one of the report's own words or numbers,** such as `step` or `12`?
  Those are printed as usual, since a gap in a known sentence would give the passphrase away. Only
  text that comes from a file or from the bus is hidden.

## Rules that must always hold
1. My passphrases never appear in the report, on the terminal or in an error, even when an unlock
   fails or an instrument repeats one.
2. My steps are sent in order, each once, and only after the reply to the step before has arrived.
3. An instrument that needs a passphrase is never sent a command before it has accepted its unlock.
4. A number matches exactly when its difference from the recorded one is within the tolerance that I
   gave for that instrument and field. Text matches only the same text.
5. Every mismatch is reported, and a replay passes only if every step was answered and matched.
