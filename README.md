# busreplay

Replays a recorded session of an instrument bus against fake instruments, and reports every reply
that doesn't match. Use it to check a new controller or firmware before it meets real hardware.

    stet build
    tmp/main demo/session.log demo/tolerances.txt --fakes demo/new-firmware.log

That prints:

    step 3 (line 6), psu: amps: expected 0.250 within 2%, saw 0.262
    step 3 (line 6), psu: mode: expected CV, saw CC
    step 5 (line 10), psu: first: expected <hidden>, saw <hidden>
    FAILED: 5 of 5 steps answered, 3 mismatches

| Exit code | Meaning |
|-|-|
| 0 | Every step was answered, and matched. |
| 1 | Every step was answered, and there are mismatches. |
| 2 | An option or a file is wrong, or the bus can't be reached. Nothing was sent. |
| 3 | The replay stopped at a locked instrument or a missing reply. The report covers the steps before. |
| 4 | The report couldn't be written. |

## The recording
Each step is a `>` line with an instrument and a command, and then a `<` line with its reply. In all
the files, blank lines and lines that start with `#` are skipped.

    > psu UNLOCK correct horse battery
    < psu status=ok
    > psu MEASURE
    < psu volts=5.000 amps=+2.5E-01 mode=CV firmware="1.10"

- The passphrase is the rest of the line after `UNLOCK `. An instrument accepts it with `status=ok`.
- A reply is any number of `name=value` fields. Names of fields and instruments are made of ASCII
  letters, digits, `_`, `-` and `.`.
- A value is a number if it reads as one, and otherwise text. A value in quotes is always text, and
  may have spaces, `\"` and `\\`.

## The tolerance file
Each line has an instrument, a field and how far its number may drift either way. That's an amount,
or a percentage of the recorded value. The edge counts as a match, and the arithmetic is exact. A
number with no tolerance has to have the same value.

    psu volts 0.01
    dmm ohms  0.5%

## The instruments
**`--fakes LOG`** uses built-in fakes. LOG is written like a recording, and says what they answer. A
fake gives a command's logged replies in turn, and then repeats the last. If it has an `UNLOCK`
there, it stays locked until it gets that passphrase.

**`--bus HOST:PORT`** uses your own controller or firmware simulator, over plain TCP. That isn't
encrypted, so keep it on a network that you trust with the passphrases. Each request is one line,
such as `3 psu MEASURE`. The reply is one line that starts with the same step number and instrument,
such as `3 psu volts=5.002`. `--timeout 30s` sets how long to wait for it (10s by default).

## Passphrases
The report never shows a command, and an error never quotes a file. In the reply to an unlock, every
value but `ok` and `denied` is shown as `<hidden>`. So is any other value that has a passphrase in
it, or eight bytes in a row of one, whatever the case of its ASCII letters. Hidden values are still
compared. If a reply to a later step has a passphrase in another encoding, such as hex, that isn't
recognized.

## What's proved, and what's tested
Proved, for every recording and whatever the bus answers:
- Steps are handed to the bus in order and as recorded, each at most once, and only after every
  earlier step has had its reply.
- An instrument that the recording unlocks is sent a command only if its latest unlock was accepted.
- Two numbers match exactly when they're within the tolerance for that instrument and field. Text
  matches only the same text, and a missing or extra field is a mismatch.
- Each answered step is judged to differ exactly when its reply is malformed or has such a mismatch.
  The verdict is a pass only if every step was answered and none differs.

Only tested: that no passphrase is printed; reading the files, numbers and replies, which includes
recognizing `status=ok`; pairing replies with steps over TCP; that a replay never stops without
cause; the built-in fakes; and the report's text and exit code. The compiler also checks that only
src/passphrases.stet can read a passphrase once it has been parsed.
