# Notes

## Rules that must always hold
1. My passphrases never appear in the report, on the terminal or in an error, even when an unlock
   fails or an instrument repeats one. Hiding one changes no count and no exit code.
2. My steps are sent in order, each once, and only after the reply to the step before has arrived.
3. An instrument that needs a passphrase is never sent a command before it has accepted its unlock.
4. No command with room for a passphrase after the name UNLOCK is ever sent as an ordinary command.
5. Each field is judged by its one most specific line, whatever the order of the file: the first
   that exists of `psu volts`, `* volts`, `psu *` and `* *`.
6. A number, or a point of a trace, matches exactly when its difference from the recorded one is
   within the tolerance of its field's line, edge included. Other text, and any field that I mark as
   `text`, matches only the same text, with or without quotes, unless it's ignored.
7. Every mismatch is reported, and a replay passes only if every step was answered and matched.
8. `ignore` never accepts a missing field, a malformed reply or a changed `status` for an unlock.
9. The report's last line counts every difference that `ignore` accepts, and every reply that a
   built-in fake repeats.
10. `--drift` only adds to the ends of mismatch lines. What it adds is the seen number minus the
    recorded one, exactly, rounded away from zero to six significant digits.

## Other rules
- Fakes are never made from the recording unasked, since those would always agree with it.
- Names keep their case. `PSU` and `psu` are two instruments, so a command for one doesn't wait for
  the other's unlock.
- A blank is a space or a tab, and not a no-break space. A bare query ends at its `?`, so
  `*CLS;UNLOCK?` is refused if even a blank follows it.
- An instrument needs a passphrase if the recording has an `UNLOCK` for it anywhere. A recording is
  refused if it has no steps, or has a command for an instrument that, going by the recorded
  replies, is still locked. That includes a harmless query before the unlock.
- A refused unlock locks its instrument, even after an earlier one was accepted. The replay goes on,
  so a recorded retry is sent, and stops at the first command for a locked instrument.
- The replay also stops at a timeout, a lost connection, a line for another step or instrument, a
  reply of over 256 MiB, or an instrument that has no fake. So it does at a request that comes back
  unchanged, unless the command itself reads as fields, such as `volts=5`, and so counts as its
  reply. Any other reply with malformed fields is one mismatch, and the replay goes on.
- A built-in fake answers `status=denied` to an unknown passphrase, `error=locked` to a command
  while it's locked, and `error=unknown_command` to one that isn't in its log. If its log has one of
  those replies for a step, giving that again is a repeat like any other.
- The order of fields doesn't matter. A number never matches text, and a numeric tolerance has no
  effect on text that isn't a trace.
- A number has at most 5,000 digits, and its last digit's place is from 1e-9999 to 1e9999. Anything
  beyond that is compared as text.
- A percentage alone allows no drift from a recorded 0. Each number of a sum may be written as any
  other tolerance may, so `1e+1%++2` is `1e+1% + +2`.
- Under a numeric line, a recorded number keeps its `within` even if the field is missing. Text has
  none, and nor has a missing trace or a field that's marked `text`.
- Only text from a file or the bus, or a drift, is ever hidden. The report's own words and numbers,
  such as a trace's counts and positions, are always shown, since a gap in a known sentence would
  give a passphrase away. Each side of a step is hidden separately, as README.md says, and in
  detail:
  - A passphrase's words are its runs of letters and digits. Towards eight bytes in a row of it, a
    gap between two words counts as one byte, even if it comes back empty.
  - An instrument's name, a recorded field's name or a tolerance is hidden if it has a whole
    passphrase, or the first 64 bytes of one.
  - All of a reply's names and values are hidden if a passphrase, or eight bytes in a row of one,
    runs across them, across just its values or just its names, or down the values that the report
    lists. There a trace counts as the point that its line names, if any, and a value with a
    passphrase of its own may be skipped. Blanks and punctuation beside a break between two values
    make no difference, except among the symbols at a passphrase's ends.
