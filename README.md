# busreplay

Labs that automate measurements keep logs of the commands that their scripts sent to instruments,
and of the replies. busreplay sends such a recording's steps again, one at a time, to fake
instruments or to your own controller, and reports every reply that doesn't match. Use it to check a
new controller or firmware before it meets real hardware. Numbers may drift as far as you allow, and
the passphrases that unlock instruments are sent but kept out of the report.

## A first replay
This example reads three files, which come with the project. The recording, demo/session.log, has
each command after a `>` and its reply after a `<`.

    # Bench 2, with the old firmware.
    > psu UNLOCK correct horse battery
    < psu status=ok
    > psu SET VOLTS 5
    < psu status=ok
    > psu MEASURE
    < psu volts=5.000 amps=0.250 mode=CV
    > dmm READ OHMS
    < dmm ohms=+1.0000E+03 range="1 kOhm"
    > psu HISTORY
    < psu first="UNLOCK correct horse battery" count=3

The tolerance file, demo/tolerances.txt, says how far each number may drift.

    # instrument, field, tolerance
    psu volts 0.01
    psu amps  2%
    dmm ohms  0.5%

The fakes' log, demo/new-firmware.log, says what the fake instruments answer.

    # What the fake instruments answer.
    > psu UNLOCK correct horse battery
    < psu status=ok
    > psu SET VOLTS 5
    < psu status=ok
    > psu MEASURE
    < psu volts=5.010 amps=0.262 mode=CC
    > dmm READ OHMS
    < dmm ohms=1004.9 range="1 kOhm"
    > psu HISTORY
    < psu first="unlock correct horse..." count=3

From the top of the project, build the program and run it:

    stet build
    tmp/main demo/session.log demo/tolerances.txt --fakes demo/new-firmware.log

It prints this report, and exits with 1:

    step 3 (line 6), psu: amps: expected 0.250 within 2%, saw 0.262
    step 3 (line 6), psu: mode: expected CV, saw CC
    step 5 (line 10), psu: first: expected <hidden>, saw <hidden>
    FAILED: 5 of 5 steps answered, 3 mismatches

The volts and the ohms have drifted too, but are within their tolerances. Step 5's values differ,
and are hidden because each has some or all of the passphrase in it. To replay against your own
controller, give `--bus HOST:PORT` in place of `--fakes`.

| Exit code | Meaning |
|-|-|
| 0 | Every step was answered, and matched. |
| 1 | Every step was answered, and there are mismatches. |
| 2 | An option or a file is wrong, or the bus can't be reached. Nothing was sent. |
| 3 | The replay stopped at a locked instrument or a missing reply. The report covers the steps before. |
| 4 | The report couldn't be written. |

## The recording
Each step is a `>` line with an instrument and a command, and then a `<` line with its reply. In all
the files, blank lines and lines that start with `#` are skipped.

    > psu UNLOCK correct horse battery
    < psu status=ok
    > psu MEASURE
    < psu volts=5.000 amps=+2.5E-01 mode=CV firmware="1.10"

- The passphrase is the rest of the line after `UNLOCK `, with any spaces at its ends. An instrument
  accepts it with `status=ok`.
- A reply is any number of `name=value` fields. Names of fields and instruments are made of ASCII
  letters, digits, `_`, `-` and `.`.
- A value is a number if it reads as one, and otherwise text. A value in quotes is always text, and
  may have spaces, `\"` and `\\`. The tolerance file can mark a field as text too.

An unlock has to be a step of its own, in the recording and in the fakes' log. Any other command is
refused if it has the name `UNLOCK`, in any case, with something after it. So `*CLS;UNLOCK x`,
`SYST:UNLOCK x`, `unlock=x` and even `DOOR UNLOCK 2` are refused, and nothing is sent.

- Two things may follow the name. One is nothing but blanks, as in `DOOR UNLOCK`. The other is the
  rest of a bare query, as in `*CLS;UNLOCK:STATE?`: only names, `:` and `?`, up to a `?` that ends
  the command.
- If `UNLOCK` is the command's first name, the whole command has to be a bare query. So `UNLOCK?` is
  an ordinary command, but `*UNLOCK?` and `UNLOCK` alone are refused.
- A longer name doesn't count, so `AUTO_UNLOCK 1` and `SHOW UNLOCKED doors` are ordinary commands.
- **A command such as `UNLOK x` can't be recognized, so its `x` isn't protected,** and nothing waits
  for that unlock. The same goes for `SYST.UNLOCK x` and `UNLOCK:x?`.

## The tolerance file
Each line has an instrument, a field and how far its number may drift either way. That's an amount,
a percentage of the recorded value's size, or both. The edge counts as a match, and the arithmetic
is exact. A number with no tolerance has to have the same value. In this file alone, `#` after a
blank starts a comment.

    psu volts 0.01
    dmm ohms  0.5%
    dmm volts 0.5% + 0.001   # from the datasheet
    psu firmware text

`0.5% + 0.001` allows that percentage plus that amount. Neither may be negative, the percentage
comes first, and blanks around the `+` are optional. Other sums are refused. The report shows
`within 0.5% + 0.001`, with the numbers as you wrote them.

The word `text`, in lower case, in place of the amount makes that field of that instrument text,
with or without quotes. Then `1.10` matches `1.10` and `"1.10"`, but not `1.1` or `1.100`.

**Mark versions and serial numbers as `text`.** Without that line, an unquoted value that reads as a
number is a number, so `firmware=1.10` matches `1.1`, and `serial=007` matches `7`.

### Defaults
`*` may stand for the instrument, the field or both, with any kind of tolerance, `text` and `ignore`
included. One line alone decides a field, whatever the order of the file: the first that exists of
`psu volts`, `* volts`, `psu *` and `* *`. The same pair twice is refused, and so is `ch*`.

**A numeric default also loosens error codes and unquoted versions, unless they have a line of their
own.** Under `* * 1%`, `error=-113` matches `-114`, and `firmware=1.10` matches `1.11`. Lines such
as `* error 0` and `* firmware text` keep them exact.

### Traces
A trace is an unquoted value of two or more numbers parted by commas, with nothing else in it, such
as `wave=0,0.52,-1.0`. If a field's tolerance is numeric and both its values are traces, each point
is compared with the recorded point in the same place, as a number would be. Otherwise a trace is
text. A trace that differs is one mismatch, in one of these forms:

    step 4 (line 7), scope: wave: expected 1,000 points, saw 999
    step 4 (line 7), scope: wave: 2 of 1,000 points out of tolerance, first at point 17: expected 0.52 within 0.01, saw 0.55

Positions start at 1. A point is shown as written, or as `<hidden>` if its whole trace would be
hidden. A list of ids such as `101,102` is a trace too, so mark it as `text` if a default covers it.

### Ignored fields
`ignore`, in lower case, accepts any value for a field, as in `* time ignore`. It also accepts a
field that wasn't recorded, but only if the deciding line names the field. So under `psu * ignore`,
an unexpected `error=overheat` is still a mismatch. So are these, whatever is ignored:
- A recorded field that's missing. It's reported with no `within`.
- A malformed reply.
- A different `status` in the reply to an unlock, which is compared as with an empty tolerance
  file.

Nothing is ignored silently. Each field of each reply that `ignore` accepted is counted, if it would
have been a mismatch with an empty tolerance file. Unless the count is 0, the report's last line
gives it. It doesn't change the exit code.

    PASSED: 412 of 412 steps answered, 0 mismatches, 201 differences ignored

## How far off a number is
With `--drift`, a mismatch between two numbers ends with the seen value minus the recorded one,
whether or not the field has a tolerance. It works with `--fakes` or `--bus`, and changes nothing
else.

    step 3 (line 6), psu: amps: expected 0.250 within 2%, saw 0.262, off by +0.012

The drift has its sign and at most six significant digits. It's rounded away from zero, so that a
miss never looks within its tolerance: 0.0100000001 is `+0.0100001`. If its rounded size is from
0.0001 to 999999, it's a plain decimal, and otherwise it's written like `+6e-14` or `-9.999e-5`.

A trace with points out of tolerance gets the drift of the point that its line names. There's none
for text, a field marked `text`, a missing or unexpected field, traces of different lengths or a
malformed reply. **Nor is there one if either value is `<hidden>`,** which the drift would give
away, or if the drift itself has a passphrase in it.

## The instruments
**`--fakes LOG`** uses built-in fakes. LOG is written like a recording, and says what they answer. A
fake gives a command's logged replies in turn, and then repeats the last. If it has an `UNLOCK`
there, it stays locked until it gets that passphrase.

A log that ends early can still pass, so the last line ends with how many steps got a repeated
reply, if any did. That includes unlocks and steps that didn't match, but not a fake's own
`error=locked`, `error=unknown_command` or `status=denied`. It doesn't change the exit code.

    PASSED: 1,000 of 1,000 steps answered, 0 mismatches, 999 replies repeated

**`--bus HOST:PORT`** uses your own controller or firmware simulator, over plain TCP. That isn't
encrypted, so keep it on a network that you trust with the passphrases. Each request is one line,
such as `3 psu MEASURE`. The reply is one line that starts with the same step number and instrument,
with one space after each, such as `3 psu volts=5.002`. Turn the controller's echo off.
`--timeout 30s` sets how long to wait for a reply (10s by default).

## Passphrases
The report never shows a command, and an error never quotes a file. In the reply to an unlock, every
value but `ok` and `denied` is shown as `<hidden>`. So is any other value that has a passphrase from
the recording or the fakes' log in it, or eight bytes in a row of one, whatever its case and
whatever stands between its words. Each gap may come back empty, or as anything but letters and
digits. So `red fox 42` is also found in `RedFox_42`, `red%20fox%2042` and
`arg1=red arg2=fox arg3=42`. The letters `i`, `ı`, `I` and `İ` count as one. Hidden values are still
compared.

A passphrase that runs on through several values is hidden wherever the breaks fall, with or without
quotes, as in `line1="UNLOCK open se" line2=same`. All of that reply's values are then hidden. So
are they if it runs through the values that the report lists for the step, read down the lines, on
either the expected side or the seen side.

## Limits
**A wrong reply can pass** in these ways:
- A decimal comma reads as a trace, so under a numeric tolerance `5,05` matches `5,5`. Marking the
  field `text` avoids that.
- A misspelled name in the tolerance file is silently unused, and its field falls to any default.
  Any line that decides no field is allowed, so that recordings can share a file.

**A passphrase can be shown** after the unlock step, if it comes back in one of these forms:
- It's in another encoding, such as hex, base64 or Latin-1, or it has lost its accents.
- It's a PIN that's written as a different number, such as `42` for `0042`.
- Under eight bytes of it are left. That includes a short secret in a longer unlock, such as
  `hunter2` after `UNLOCK admin,hunter2`.
- It has punctuation added inside a word, such as `open_sesame` for `OpenSesame`, or `12.34` for the
  PIN `1234`.
- It's short and mostly symbols, and has lost the symbols at its ends.
- It has no letters and under eight digits, and two values part two of its digits. So the PIN `1234`
  leaves the readings `b=12 c=34` shown.
- Its pieces are in any order but the reply's own or the report's, such as `arg1=sesame arg2=open`
  if that's the recorded order too. Nor are pieces put together from both sides of a step, or from
  two steps.
- Its pieces have some other value between them, both in the reply and in the report.
- Its pieces are names with another field between them, since names aren't read down the report's
  lines. So `open=1 mode=CV sesame=1` shows both names in a row, if only `mode` was recorded.
- Only a part of it is in an instrument's name, a recorded field's name or a tolerance.

**Too much can be hidden,** since a hidden reading costs less than a printed passphrase:
- A short PIN can turn up by chance in a reading, as `0000` does in `5.0000`. In a long trace, that
  hides the point that's reported.
- A passphrase that's mostly symbols may come back with any gaps, like any other, so it can hide
  much of a report. The words of `s@$$1` are just `s` and `1`, so it hides a reply with `amps=1`.

**A long replay has its costs:**
- Ctrl-C or SIGTERM leaves no report.
- Each step takes about 2 KB of memory.
- Thousands of passphrases of different lengths make a report on long traces slow.

## What's proved, and what's only tested
A proof holds for any files and whatever the bus answers, with or without `--drift`, though it
doesn't rule out a crash or a hang. A test covers just the cases that it tries. `stet prove` checks
the proofs, and `stet test --scripts` runs the tests.

### What's proved
**No whole passphrase is quoted as it was written.** No single name, value, drift or reply that the
report quotes has a passphrase from the recording or the fakes' log in it, whatever the case of its
ASCII letters. This relies on `quote` in src/pages.stet being the only way for outside text to enter
the report. Nothing but the report and the usage goes to standard output. An ordinary command has
the name `UNLOCK` only in the ways that "The recording" allows, which leave no room for a
passphrase.

The compiler also checks that no error quotes a file or a reply, and that once a passphrase is
parsed, only src/passphrases.stet and its part src/detector.stet can open it. The detector hands
the text to the searches in src/search, and keeps them sealed.

**The steps are sent as recorded, one at a time.** They go in order, byte for byte, to the address
that you gave or to fakes made from the log that you gave. Each is sent at most once, and only after
every earlier step has had its reply. The replay stops early only if a step got no reply, or at a
command for a locked instrument.

Over TCP, a step is written as one line. Its reply is the next line that's read, and has to have
that step's number and instrument. An exact echo of the request is never taken for the reply, unless
the command itself reads as fields, as `volts=5` does.

**An instrument is unlocked first.** If the recording unlocks an instrument, it's sent a command
only if its latest unlock was answered with `status=ok`.

**Each field is judged by its most specific line** in the tolerance file, whatever the order of the
file. Unless that line is `ignore`, the field matches just as follows:
- Two numbers match if they're within the tolerance, edge included. With no line, they have to be
  equal.
- Under a numeric line, two traces match if they have as many points and each is within the
  tolerance. A value in quotes is never a trace.
- Other text, and any field that's marked `text`, matches only the same text.
- A missing or unexpected field never matches.

Reading a reply leaves out nothing but blanks, and gives each number the value that was written. Any
decimal of up to 5,000 characters, with its last digit's place from 1e-9999 to 1e9999, is read as a
number unless it's in quotes or marked `text`.

**`ignore` accepts just what "Ignored fields" says,** and so never a missing field, a malformed
reply or a changed `status` for an unlock. The count of ignored differences is the number of fields
that it accepted, and that would have been mismatches with no line.

**A drift never makes a miss look smaller.** It's the exact difference between two numbers that the
report has just shown, rounded away from zero to six significant digits. Without `--drift`, none is
written.

**The verdict follows from the replies that came.** Each step that differs is found once, in order,
with each of its mismatched fields once. Every mismatch, and any stop, is passed on to be reported.
The last line is given the right counts of steps, mismatches and ignored differences, and the fakes'
own count of repeated replies, or 0 with `--bus`. A replay exits with 0 only if every step was
answered and matched and the report was written. It exits with 1 or 3 only as the table of exit
codes says, and with 2 only if nothing was sent.

### What's only tested
- **Hiding a passphrase in any other form is only tested.** That covers a part of one, an escaped
  one, one with other punctuation or other letters' cases, and one that runs across fields, a
  trace's points or the report's lines. It's also only tested that the reply to an unlock is hidden,
  that no command is shown, and that harmless values are shown.
- The proofs cover what's found and what may be quoted, but not the wording of the report or the
  errors, nor that each line ends up in the printed report. Tests compare whole reports with a model
  of the program.
- The proofs about reading cover the files and replies that are accepted. Tests check that valid
  ones are accepted and wrong ones refused, including a recording with a command before its unlock.
  They also check where a reply is divided into fields, and which text a value in quotes stands for.
- Tests check how the built-in fakes answer, and that they count every reply that they repeat and no
  other. They also check the timeout, and that a good reply over TCP isn't called lost.
- Tests check that a drift is the seen number minus the recorded one and not the other way round,
  which lines get one, how it's written, and that `--drift` leaves the rest of the report alone.
- Scripts check that the time keeps pace with large inputs, apart from the slow case under "Limits".
