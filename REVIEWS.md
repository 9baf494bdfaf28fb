# Reviews

## 2027-01-07, of 495e844 (after `--drift`)

### What I tried
- 60,000 generated steps against a separate model in Python's decimal: defaults, sums, traces,
  `text`, `ignore`, odd numbers and the edges of tolerances, with and without `--drift`. All 109,133
  mismatch lines agreed, drifts included, and the option changed nothing else.
- About 60 ways for an instrument to send a passphrase back.
- A bus that echoes, drips, hangs up, answers twice, refuses an unlock, or sends other line endings,
  control codes, bad UTF-8, or a reply just under or over 256 MiB.
- A recording cut at every byte, doubled, in UTF-16, behind a link and through a pipe. Swapped and
  empty files, and a full or closed output.
- Traces of a million points, and 100,000 mismatches, with up to 200 passphrases: 14 s at worst.

I found nothing wrong in matching, drifts, the order of steps or exit codes, and no panic.

### Bugs
Each prints a passphrase, which SPEC.md and rule 1 of NOTES.md forbid. To see one, use an empty
tolerance file and this recording, and a copy of it with the seen reply as `--fakes`.

    > psu UNLOCK <passphrase>
    < psu status=ok
    > psu LOG?
    < psu <recorded reply>

**1. A passphrase is shown if it comes back with some of its words joined and others parted.** The
recorded reply is `last=none`.

| Passphrase | Seen reply | The report says |
|-|-|-|
| `Bob's lab` | `last=bobs-lab` | `last: expected none, saw bobs-lab` |
| `red fox 42` | `last=RedFox_42` | `last: expected none, saw RedFox_42` |
| `Lab-42!x` | `last=Lab-42x` | `last: expected none, saw Lab-42x` |

Each should be `saw <hidden>`. README.md says that a passphrase is hidden "whatever its case and
whatever stands between its words", and these aren't among the forms that it excepts. `bob-s-lab`,
`bobslab`, `Red_Fox_42` and `RedFox42` are all hidden.

**2. A passphrase that runs across two values is shown if the break is inside a word,** as on a
display that wraps. The passphrase is `open sesame`, the recorded reply is `line1=a line2=b`, and
the seen one is `line1="UNLOCK open se" line2="same"`. The report says:

    step 2 (line 3), psu: line1: expected a, saw "UNLOCK open se"
    step 2 (line 3), psu: line2: expected b, saw "same"

Both should be `<hidden>`, as they are if the break is at the space. NOTES.md says that if a
passphrase, or eight bytes in a row of one, runs across a reply's values, all of them are hidden.
`correcthorse` is shown too, from `line1=correc line2=thorse`. README.md does except a piece of
under eight bytes, but here the report has the whole passphrase, in order. (A test has the PIN
`1234` shown on purpose in the readings `b=12 c=34`.)

**3. A passphrase with other punctuation is shown if a `%` stands before two of `0-9` and `a-f`.**
With the passphrase `10%acid mix`, `last=10%acid_mix` gives `saw 10%acid_mix`. With `open case`,
`last=open%case` gives `saw open%case`. Both should be `saw <hidden>`, by the same sentence as in
bug 1. `10%salt_mix` for `10%salt mix`, and `open%door` for `open door`, are hidden.

### For the owner to decide
I saw each of these. Most are gaps that README.md or NOTES.md names.

- **An unlock that isn't recognized isn't protected.** After `SYST.UNLOCK hunter2`, the reply
  `status=denied got=hunter2` is printed, and the next command is sent. `UNLOK hunter2` leaks too.
- **Another spelling of a passphrase is printed,** even where anyone can read it: `open\x20sesame`,
  `open&nbsp;sesame`, `arg1=open;arg2=sesame`, `arg1=open len1=4 arg2=sesame`, a word in each of two
  steps, hex, and `4,711` or `+4.711E+03` for the PIN 4711.
- **So is a short secret in a longer unlock:** `hunter2`, after `UNLOCK admin,hunter2` or
  `UNLOCK hunter2;*OPC?`.
- **So is a passphrase that's mostly symbols, after any change:** `p@$$!` for `'p@$$!'`, and `É$$$`
  for `é$$$`. README.md's list of forms that aren't recognized leaves this out.
- **A short PIN costs many traces their drift.** With the PIN 4711 and random traces of 1,000 points
  such as `+1.146198E-01`, 98 of 200 mismatches had a `<hidden>` point and no drift, because the
  PIN was somewhere else in the trace by chance.
- **The open question on drifts:** with the PIN 4711, `expected 0, saw 4.711E3` gets no drift. The
  PIN is readable on that line anyway, and the missing drift points at it. Likewise, `expected
  <hidden> within 1%` tells that a hidden value is a number, which NOTES.md avoids for drifts.
- **A controller that only echoes can pass.** If each command reads as fields and its recorded reply
  is the same, as in `> psu volts=5` and `< psu volts=5`, the replay prints `PASSED`. An echo that's
  changed, to capitals or without a last blank, counts as a malformed reply. It's printed, though
  "the report never shows a command", and the next step is sent.
- **A slip in a name passes without a word.** Under `* * 1%`, the line `psu V 0.001` does nothing
  for the field `v`, so 5.04 matches 5.0. And `PSU OUT ON` is sent before `psu UNLOCK`.
- **A missing trace has no `within`.** Under `* * 1%` it's `expected 1,2,3, saw <no such field>`,
  and missing text has none either. NOTES.md says, of any field, "A missing field whose line is
  numeric keeps its `within`." Only a missing number does.

## 2027-01-07, of bca1f83 (a second look at the same code)

The code hasn't changed, so the review above still stands, and its findings aren't repeated here.

### What I tried
- 8,000 generated sessions against a separate model of locks, retries and the built-in fakes, and
  about 5,000 commands against README.md's rules for the name `UNLOCK`. All agreed.
- Every Unicode letter in a passphrase, coming back in its other cases. Every assigned character
  after a number, with `--drift`: no control code reached the report. Numbers at their limits.
- Passphrases across reordered fields, quoted values and malformed replies.
- Signals and a suspension during a replay, timeouts from 1 ms to centuries, a reply that takes 65 s,
  IPv6, repeated options, and closed standard streams with `--bus`.
- A bus that resets, floods, greets, answers early or doesn't read. A command of 50 MB, 400 MB of
  replies in all, and 200,000 steps over TCP.
- Two million steps, a trace of ten million points, and long traces with up to 2,000 passphrases.

I found nothing wrong in unlocking, the fakes, the order of steps or exit codes, and no panic.

### Bugs
The first four print a passphrase, which SPEC.md and rule 1 of NOTES.md forbid. They use the
recording of the review above, and an empty tolerance file.

**1. A passphrase with a word in each field is shown if the fields come in another order.** The
passphrase is `open sesame`, the recorded reply is `arg1=none arg2=none`, and the seen one is
`arg2=sesame arg1=open`. The report puts the words back in order:

    step 2 (line 3), psu: arg1: expected none, saw open
    step 2 (line 3), psu: arg2: expected none, saw sesame

Both should be `<hidden>`. README.md gives `arg1=open arg2=sesame` as a form that's hidden, and
NOTES.md says that the order of fields doesn't matter. `correct horse battery` is shown in the same
way, from `arg3=battery arg2=horse arg1=correct`.

**2. A Turkish passphrase is shown if it comes back in capitals.** The recorded reply is `last=none`.

| Passphrase | Seen reply | The report says |
|-|-|-|
| `kırmızı` | `last="UNLOCK KIRMIZI"` | `last: expected none, saw "UNLOCK KIRMIZI"` |
| `açık kapı` | `last="UNLOCK AÇIK KAPI"` | `last: expected none, saw "UNLOCK AÇIK KAPI"` |
| `şifre` | `last=ŞİFRE` | `last: expected none, saw ŞİFRE` |

Each should be `saw <hidden>`, since README.md says "whatever its case". The first two are what
Unicode's default rules give, as in Python's `upper()`, and the third is the Turkish spelling. By the
default rules, `ı` was the only letter that failed.

**3. A passphrase that's mostly symbols is shown if it runs across two values in quotes,** though
it's unchanged and the break is at its space. The passphrase is `p@$$ w0#!`, the recorded reply is
`line1=a line2=b`, and the seen one is `line1="UNLOCK p@$$" line2="w0#!"`. The report says:

    step 2 (line 3), psu: line1: expected a, saw "UNLOCK p@$$"
    step 2 (line 3), psu: line2: expected b, saw "w0#!"

Both should be `<hidden>`, by NOTES.md's rule for a passphrase that runs across a reply's values.
They are for `line1=p@$$ line2=w0#!`.

**4. A malformed reply can bring out a recorded passphrase that's otherwise hidden.** The passphrase
is `pw=abc 42`, and the recorded reply is `line1="UNLOCK pw=abc" line2="42"`. Over `--bus`, answer
step 2 with `2 psu ERR`. The report says:

    step 2 (line 3), psu: malformed reply: expected [line1="UNLOCK pw=abc" line2="42"], saw [ERR]

It should be `expected [<hidden>]`, by the same rule. If the bus answers `line1=a line2=b`, the same
recorded values are hidden. I only saw this with a short passphrase that has an `=`.

**5. The report takes minutes if there are long traces and many passphrases of different lengths.**
The recording unlocks instruments `d0`, `d1` and so on, each with its own random letters. Then it has
400 steps, each with a trace of 10,000 random points such as `+1.146198E-01`, which makes 56 MB. The
tolerance is `* * 1%`, and the fakes answer with another such trace. The report has 400 mismatches,
and nothing in it is hidden.

| Passphrases | Time |
|-|-|
| 1 | 13 s |
| 200, of 12 to 41 letters | 18 s |
| 2,000, all of 24 letters | 24 s |
| 2,000, of 12 to 41 letters | 166 s |
| 2,000, of three to six words | 231 s |

The last two should take seconds too: README.md says that the time keeps pace with the input, and
the fourth takes 2 s if the traces match. Few labs will have so many passphrases, so this comes
last, but test/scaling.py does allow for 100,000 of one length.

### For the owner to decide
I saw each of these.

- **A decimal comma makes a wrong reading pass.** Under `psu volts 0.01`, `volts=5,05` matches `5,5`,
  and `-0,5` matches `0,5`, since each is a trace of two points. README.md only warns of lists of ids.
- **A fakes' log that ends early can pass.** With 1,000 recorded `MEASURE` steps and a log that has
  only the first, the fake repeats that reply. If the readings were steady, the report says `PASSED:
  1,000 of 1,000 steps answered`, and not that 999 replies were repeats.
- **A fake can say that it's locked when it isn't.** If its log has `error=locked` for a command
  before the unlock, that's the first reply which the command gets after the unlock.
- **A bus can pass without reading anything,** if it sends all its numbered replies as soon as it's
  connected. And a second reply to the last step, such as `1 psu error=overheat`, goes unnoticed.
- **Ctrl-C or SIGTERM loses the mismatches so far.** Nothing is printed, not even how many steps were
  sent, so a long replay that a CI job's time limit ends leaves no report.
- **A passphrase is printed if punctuation is added inside a word:** `1234-5678` for `12345678`, and
  `open_sesame` for `OpenSesame`. NOTES.md chooses that for the sake of readings, but README.md's list
  of forms that aren't recognized leaves it out.
- **So is one that loses its accents,** as capitals often do: `CLE ETE` for `clé été`, and `ΟΔΟΣ` for
  `οδός`. So is one whose `UNLOCK` line is commented out.
- **A keypad code hides more than itself.** `#12#` hides the readings `5.012` and `5.12`, and `#1`
  hides `5.1` and `5.01`.
- **Memory is about 1.7 KB for each step.** Two million short steps, 63 MB as both the recording and
  the fakes' log, took 3.4 GB. README.md gives no limit.
