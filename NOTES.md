# Notes

## Open questions
- **Where do the fake instruments come from?** The spec names only a recording and a tolerance file,
  but fakes made from the recording would always agree with it. So the user has to name them too:
  a log for the built-in fakes to answer from, or the address of a controller or a firmware
  simulator.
- **What if a passphrase is one of the report's own words or numbers,** such as `step` or `12`?
  Those are printed as usual, since a gap in a known sentence would give the passphrase away. Only
  text that comes from a file or from the bus is hidden.
- **Should text values be shown at all, in a session that has a passphrase?** They are, unless a
  passphrase is recognized in them. After the unlock step, these aren't: hex, base64 or Latin-1, the
  PIN `0042` as `42`, a piece of under eight bytes, and a part of a passphrase in a recorded field's
  name. Hiding all text would cover most of that, but the report would lose the values that the spec
  asks for.
- **Should a short PIN hide a reading?** With the PIN `0000`, the reading `5.0000` is hidden, and a
  reader who knows the reading may guess the PIN from that. The alternative is to show a number
  unless it's exactly the PIN, which prints the PIN's digits now and then.
- **Which fields are numeric?** Any value that reads as a number and isn't in quotes, so
  `firmware=1.10` matches `1.1`, and `serial=007` matches `7`. The alternative is to compare a field
  as text unless it has a tolerance, and then `5.0` wouldn't match `5.00`.
- **Are `PSU` and `psu` one instrument?** They're two, so a command for `PSU` doesn't wait for the
  unlock of `psu`. If the bus ignores case, names should be compared without it.

## Rules that must always hold
1. My passphrases never appear in the report, on the terminal or in an error, even when an unlock
   fails or an instrument repeats one.
2. My steps are sent in order, each once, and only after the reply to the step before has arrived.
3. An instrument that needs a passphrase is never sent a command before it has accepted its unlock.
4. A number matches exactly when its difference from the recorded one is within the tolerance that I
   gave for that instrument and field. Text matches only the same text.
5. Every mismatch is reported, and a replay passes only if every step was answered and matched.
6. No command with room for a passphrase after the name UNLOCK is ever sent as an ordinary command.

## Other rules
- An instrument needs a passphrase if the recording has an `UNLOCK` for it anywhere.
- A recording is refused if it has no steps, or has a command for an instrument that, going by the
  recorded replies, is still locked. That includes a harmless query before the unlock.
- A bare query ends at its `?`, so `*CLS;UNLOCK?` is refused if even a blank follows it. A blank is a
  space or a tab, and not a no-break space.
- A refused unlock locks its instrument, even after an earlier one was accepted. The replay goes on,
  so a recorded retry is sent, and stops at the first command for a locked instrument.
- A step is never skipped or sent again. A timeout, a lost connection, a line for another step or
  instrument, or a reply of over 256 MiB stops the replay.
- So does a request that comes back unchanged, as from a controller with echo on. If the command
  itself reads as fields, such as `volts=5`, that counts as its reply.
- Any other reply that has the right step and instrument but malformed fields counts as one
  mismatch, and the replay goes on.
- The order of fields doesn't matter. A number never matches text, and a tolerance has no effect on
  text.
- A percentage allows no drift from a recorded 0.
- A field can have only one tolerance. One for a field that isn't in the recording is ignored, so
  that recordings can share a file.
- A number has at most 5,000 digits, and its last digit's place is from 1e-9999 to 1e9999. Anything
  beyond that is compared as text.
- Passphrases in the fakes' log are hidden too.
- An instrument's name, a recorded field's name or a tolerance is hidden if it contains a whole
  passphrase. If a passphrase, or eight bytes in a row of one, runs across a reply's names and
  values, or across just its values or just its names, all of them are hidden.
- Punctuation is ignored only at a passphrase's ends and between its words, so the passphrase `1234`
  doesn't hide the reading `12.34`. In a passphrase that's mostly symbols, it isn't ignored at all.
- A built-in fake answers `status=denied` to an unknown passphrase, `error=locked` to a command
  while it's locked, and `error=unknown_command` to one that isn't in its log. If there's no fake
  for an instrument, the replay stops.
