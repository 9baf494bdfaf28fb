# Notes

## Open questions
- Should a passphrase that's mostly symbols have free gaps too? It does, since the ticket says
  "whatever its words are". The cost is that one such as `s@$$1` has just the words `s` and `1`, and
  so hides every value of a reply with `amps=1` in it.
- Should a passphrase be looked for down the names of unexpected fields, as it is down the values?
  It isn't, since the ticket names only values. So `open=1 mode=CV sesame=1` shows both names, on
  two lines in a row, if only `mode` was recorded.

## Rules that must always hold
1. My passphrases never appear in the report, on the terminal or in an error, even when an unlock
   fails or an instrument repeats one.
2. My steps are sent in order, each once, and only after the reply to the step before has arrived.
3. An instrument that needs a passphrase is never sent a command before it has accepted its unlock.
4. A number, or a point of a trace, matches exactly when its difference from the recorded one is
   within the tolerance of its field's line, edge included. Other text matches only the same text,
   unless it's ignored.
5. Every mismatch is reported, and a replay passes only if every step was answered and matched.
6. No command with room for a passphrase after the name UNLOCK is ever sent as an ordinary command.
7. A field that I mark as `text` matches only the same text, with or without quotes. The mark
   changes nothing for a field that its line doesn't decide.
8. Each field is judged by its one most specific line, whatever the order of the file: the first
   that exists of `psu volts`, `* volts`, `psu *` and `* *`.
9. Every difference that `ignore` accepts is counted. It never accepts a missing field, a malformed
   reply or a changed `status` for an unlock.
10. A drift that's shown is the seen number minus the recorded one, exactly, rounded away from zero
    to six significant digits.
11. `--drift` only adds to the ends of mismatch lines. It changes nothing that's sent, no count and
    no exit code.
12. Every reply that a built-in fake repeats is counted in the report's last line.
13. Hiding a passphrase changes no count and no exit code.

## Other rules
- The user names the fakes, by `--fakes` or `--bus`. They're never made from the recording unasked,
  since those would always agree with it.
- Names keep their case. `PSU` and `psu` are two instruments, so a command for one doesn't wait for
  the other's unlock.
- An instrument needs a passphrase if the recording has an `UNLOCK` for it anywhere.
- A recording is refused if it has no steps, or has a command for an instrument that, going by the
  recorded replies, is still locked. That includes a harmless query before the unlock.
- A bare query ends at its `?`, so `*CLS;UNLOCK?` is refused if even a blank follows it. A blank is
  a space or a tab, and not a no-break space.
- A refused unlock locks its instrument, even after an earlier one was accepted. The replay goes on,
  so a recorded retry is sent, and stops at the first command for a locked instrument.
- A step is never skipped or sent again. A timeout, a lost connection, a line for another step or
  instrument, or a reply of over 256 MiB stops the replay.
- So does a request that comes back unchanged, as from a controller with echo on. If the command
  itself reads as fields, such as `volts=5`, that counts as its reply.
- Any other reply that has the right step and instrument but malformed fields counts as one
  mismatch, and the replay goes on.
- The order of fields doesn't matter. A number never matches text, and a numeric tolerance has no
  effect on text that isn't a trace.
- A percentage alone allows no drift from a recorded 0.
- Each number of a sum may be written as any other tolerance may, so `1e+1%++2` is `1e+1% + +2`.
- A pair of an instrument and a field can have only one line, of whatever kind. A line that decides
  no field of the replay has no effect, so that recordings can share a file.
- If `ignore` decides the `status` of an unlock, no less specific line takes its place, and the
  status is compared as with an empty tolerance file.
- The two traces of a mismatch are hidden separately. How many points they have, how many are out of
  tolerance and where the first is are the report's own numbers, and are shown even then.
- A mismatch in a field that's marked as `text` is reported as for any text, with no `within`.
- A missing number whose line is numeric keeps its `within`. A missing trace or text has none.
- A number has at most 5,000 digits, and its last digit's place is from 1e-9999 to 1e9999. Anything
  beyond that is compared as text.
- Passphrases in the fakes' log are hidden too.
- The report's own words and numbers are never hidden, even if a passphrase is `step` or `12`, since
  a gap in a known sentence would give it away. Only text from a file or the bus is hidden, and a
  drift, which can be a reply's number in another spelling.
- `--drift` gives way to rule 1. A line with a hidden value gets no drift, and a drift that spells a
  passphrase is left out even if both its values are shown. There's no `off by <hidden>`, which
  would tell that a hidden value is a number.
- After the unlock step, a text value is shown unless a passphrase is recognized in it.
- A short PIN may hide a reading, as `0000` hides `5.0000`. A hidden reading costs less than a
  printed PIN.
- An instrument's name, a recorded field's name or a tolerance is hidden if it contains a whole
  passphrase, or the first 64 bytes of one.
- If a passphrase, or eight bytes in a row of one, runs across a reply's names and values, or across
  just its values or just its names, all of them are hidden. Blanks and punctuation beside a break
  between two values make no difference, except among the symbols at a passphrase's ends.
- So are they if it runs down the values that the report lists for that reply. A trace counts as the
  point that its line names, if any, and a value with a passphrase of its own may be skipped.
- Punctuation is ignored only at a passphrase's ends and between its words, so the passphrase `1234`
  doesn't hide the reading `12.34`. A passphrase that's mostly symbols needs the symbols at its ends
  too, so `p@$$` doesn't hide every `p`.
- A passphrase's words are its runs of letters and digits. Towards eight bytes in a row of it, a gap
  between two words counts as one byte, even if it comes back empty.
- A built-in fake answers `status=denied` to an unknown passphrase, `error=locked` to a command
  while it's locked, and `error=unknown_command` to one that isn't in its log. If there's no fake
  for an instrument, the replay stops. If its log has one of those replies for a step, giving that
  again is a repeat like any other.
