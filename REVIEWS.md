# Reviews

## 2027-01-07, of 495e844 (after `--drift`)

### What I tried
- 60,000 generated steps against a separate model in Python's decimal: defaults, sums, traces,
  `text`, `ignore`, odd numbers and the edges of tolerances, with and without `--drift`. All 109,133
  mismatch lines agreed, drifts included, and the option changed nothing else.
- About 60 ways for an instrument to send a passphrase back.
- A bus that echoes, drips, hangs up, answers twice, refuses an unlock, or sends other line endings,
  control codes, bad UTF-8, or a reply just under or over 256 MiB.
- A recording cut at every byte, doubled, in UTF-16, behind a link and through a pipe. Swapped and
  empty files, and a full or closed output.
- Traces of a million points, and 100,000 mismatches, with up to 200 passphrases: 14 s at worst.

I found nothing wrong in matching, drifts, the order of steps or exit codes, and no panic.

### Bugs
Each prints a passphrase, which SPEC.md and rule 1 of NOTES.md forbid. To see one, use an empty
tolerance file and this recording, and a copy of it with the seen reply as `--fakes`.

    > psu UNLOCK <passphrase>
    < psu status=ok
    > psu LOG?
    < psu <recorded reply>

**1. A passphrase is shown if it comes back with some of its words joined and others parted.** The
recorded reply is `last=none`.

| Passphrase | Seen reply | The report says |
|-|-|-|
| `Bob's lab` | `last=bobs-lab` | `last: expected none, saw bobs-lab` |
| `red fox 42` | `last=RedFox_42` | `last: expected none, saw RedFox_42` |
| `Lab-42!x` | `last=Lab-42x` | `last: expected none, saw Lab-42x` |

Each should be `saw <hidden>`. README.md says that a passphrase is hidden "whatever its case and
whatever stands between its words", and these aren't among the forms that it excepts. `bob-s-lab`,
`bobslab`, `Red_Fox_42` and `RedFox42` are all hidden.

**2. A passphrase that runs across two values is shown if the break is inside a word,** as on a
display that wraps. The passphrase is `open sesame`, the recorded reply is `line1=a line2=b`, and
the seen one is `line1="UNLOCK open se" line2="same"`. The report says:

    step 2 (line 3), psu: line1: expected a, saw "UNLOCK open se"
    step 2 (line 3), psu: line2: expected b, saw "same"

Both should be `<hidden>`, as they are if the break is at the space. NOTES.md says that if a
passphrase, or eight bytes in a row of one, runs across a reply's values, all of them are hidden.
`correcthorse` is shown too, from `line1=correc line2=thorse`. README.md does except a piece of
under eight bytes, but here the report has the whole passphrase, in order. (A test has the PIN
`1234` shown on purpose in the readings `b=12 c=34`.)

**3. A passphrase with other punctuation is shown if a `%` stands before two of `0-9` and `a-f`.**
With the passphrase `10%acid mix`, `last=10%acid_mix` gives `saw 10%acid_mix`. With `open case`,
`last=open%case` gives `saw open%case`. Both should be `saw <hidden>`, by the same sentence as in
bug 1. `10%salt_mix` for `10%salt mix`, and `open%door` for `open door`, are hidden.

### For the owner to decide
I saw each of these. Most are gaps that README.md or NOTES.md names.

- **An unlock that isn't recognized isn't protected.** After `SYST.UNLOCK hunter2`, the reply
  `status=denied got=hunter2` is printed, and the next command is sent. `UNLOK hunter2` leaks too.
- **Another spelling of a passphrase is printed,** even where anyone can read it: `open\x20sesame`,
  `open&nbsp;sesame`, `arg1=open;arg2=sesame`, `arg1=open len1=4 arg2=sesame`, a word in each of two
  steps, hex, and `4,711` or `+4.711E+03` for the PIN 4711.
- **So is a short secret in a longer unlock:** `hunter2`, after `UNLOCK admin,hunter2` or
  `UNLOCK hunter2;*OPC?`.
- **So is a passphrase that's mostly symbols, after any change:** `p@$$!` for `'p@$$!'`, and `É$$$`
  for `é$$$`. README.md's list of forms that aren't recognized leaves this out.
- **A short PIN costs many traces their drift.** With the PIN 4711 and random traces of 1,000 points
  such as `+1.146198E-01`, 98 of 200 mismatches had a `<hidden>` point and no drift, because the
  PIN was somewhere else in the trace by chance.
- **The open question on drifts:** with the PIN 4711, `expected 0, saw 4.711E3` gets no drift. The
  PIN is readable on that line anyway, and the missing drift points at it. Likewise, `expected
  <hidden> within 1%` tells that a hidden value is a number, which NOTES.md avoids for drifts.
- **A controller that only echoes can pass.** If each command reads as fields and its recorded reply
  is the same, as in `> psu volts=5` and `< psu volts=5`, the replay prints `PASSED`. An echo that's
  changed, to capitals or without a last blank, counts as a malformed reply. It's printed, though
  "the report never shows a command", and the next step is sent.
- **A slip in a name passes without a word.** Under `* * 1%`, the line `psu V 0.001` does nothing
  for the field `v`, so 5.04 matches 5.0. And `PSU OUT ON` is sent before `psu UNLOCK`.
- **A missing trace has no `within`.** Under `* * 1%` it's `expected 1,2,3, saw <no such field>`,
  and missing text has none either. NOTES.md says, of any field, "A missing field whose line is
  numeric keeps its `within`." Only a missing number does.
