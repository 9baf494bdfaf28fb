#!/usr/bin/env python3
"""Checks that the time grows no faster than the input. Each case takes a second or two, and would
take minutes if it compared everything with everything."""
import os
import subprocess

COUNT = 100_000
LIMIT_SECONDS = 40


# Each step is an instrument, a command, the recorded reply and the fake's reply.
def replay(steps, mismatches, tolerances=(), options=()):
    with open("session", "w") as session, open("fakes", "w") as fakes:
        for instrument, command, recorded, seen in steps:
            session.write(f"> {instrument} {command}\n< {instrument} {recorded}\n")
            fakes.write(f"> {instrument} {command}\n< {instrument} {seen}\n")
    with open("tolerances", "w") as file:
        file.writelines(f"{instrument} {field} 0.5\n" for instrument, field in tolerances)

    command = [os.environ["PROGRAM"], "session", "tolerances", "--fakes", "fakes", *options]
    ran = subprocess.run(command, capture_output=True, text=True, timeout=LIMIT_SECONDS)
    total = len(steps)
    summary = f"FAILED: {total:,} of {total:,} steps answered, {mismatches:,} mismatches\n"
    assert (ran.returncode, ran.stderr) == (1, ""), (ran.returncode, ran.stderr)
    assert ran.stdout.endswith(summary), ran.stdout[-200:]
    return ran.stdout


def unlock(instrument, passphrase):
    return instrument, f"UNLOCK {passphrase}", "status=ok", "status=ok"


# An instrument that has a new passphrase for each unlock.
steps = []
for n in range(COUNT):
    steps += [unlock("psu", f"code-{n:06}"), ("psu", "READ", "mode=CV", "mode=CC")]
assert "<hidden>" not in replay(steps, COUNT)

# The same, and its history has each one.
steps = []
for n in range(COUNT):
    steps += [unlock("psu", f"code-{n:06}"), ("psu", "LOG?", "last=none", f"last=code-{n:06}")]
assert "code" not in replay(steps, COUNT)

# Many instruments, each with its own PIN and tolerance.
steps = [unlock(f"dmm{n}", f"p{n:05}") for n in range(COUNT)]
steps += [(f"dmm{n}", "READ", "ohms=1", "ohms=2") for n in range(COUNT)]
replay(steps, COUNT, [(f"dmm{n}", "ohms") for n in range(COUNT)])

# Many different commands.
replay([("psu", f"SET {n}", "volts=1", "volts=2") for n in range(COUNT)], COUNT)

# A long command that has the name UNLOCK again and again.
replay([("psu", "*CLS;" + "UNLOCK:" * 10 * COUNT + "STATE?", "volts=1", "volts=2")] * 2, 2)

# One reply with many fields, each with its own tolerance.
recorded, seen = (" ".join(f"f{n}={value}" for n in range(COUNT)) for value in (1, 2))
steps = [unlock("scope", "open sesame"), ("scope", "READ", recorded, seen)]
replay(steps, COUNT, [("scope", f"f{n}") for n in range(COUNT)])

# A long passphrase, and a long value that keeps nearly matching it.
value = "a" * 20 * COUNT
replay([unlock("psu", "a" * COUNT + "b"), ("psu", "READ", "x=1 y=1", f"x={value} y=2")], 2)

# The same for a name, and for a passphrase of many words, which can be joined in countless ways.
name = "a-a" * COUNT
report = replay([unlock("psu", "a " * COUNT + "b"), ("psu", "READ", f"{name}=1 y=1", "y=2")], 2)
assert "a-a" not in report

# A long passphrase that's wrapped after every letter, in fields that come backwards.
passphrase = "".join(f"k{n}" for n in range(COUNT // 10))
fields = [f"f{n}={letter}" for n, letter in enumerate(passphrase)]
recorded = " ".join(f"f{n}=none" for n in range(len(fields)))
steps = [unlock("psu", passphrase), ("psu", "DISP?", recorded, " ".join(reversed(fields)))]
assert replay(steps, len(fields)).count(", saw <hidden>\n") == len(fields)

# A gap of millions of symbols, any of which could start the passphrase.
steps = [unlock("psu", "! ! ?"), ("psu", "READ", "x=1 y=1", f"x={'!' * 20 * COUNT} y=2")]
assert "<hidden>" not in replay(steps, 2)

# Traces of a million points: one with noise, one with a spike at its end and one that's cut short.
points = [f"{n % 2000 - 1000}.25" for n in range(10 * COUNT)]
noisy = [point.replace(".25", ".75") for point in points]
steps = [unlock("scope", "open sesame")]
for seen in noisy, noisy[:-1] + ["999.76"], noisy[:-1]:
    steps.append(("scope", "CURVE?", "wave=" + ",".join(points), "wave=" + ",".join(seen)))
assert replay(steps, 2, [("scope", "*")]).splitlines()[:2] == [
    "step 3 (line 5), scope: wave: 1 of 1,000,000 points out of tolerance, "
    "first at point 1000000: expected 999.25 within 0.5, saw 999.76",
    "step 4 (line 7), scope: wave: expected 1,000,000 points, saw 999,999",
]

# Points that are as far from each other, and from their tolerance, as numbers can be.
huge, tiny = ("wave=" + ",".join([point] * 10 * COUNT) for point in ("1e9999", "1e-9999"))
report = replay([("scope", "CURVE?", huge, tiny), ("scope", "CURVE?", tiny, huge)], 2, [("*", "*")])
assert report.count("1,000,000 of 1,000,000 points") == 2

# The drift between such numbers, on every line.
steps = [("dmm", "READ", "volts=1e9999", "volts=-1e-9999")] * COUNT
assert replay(steps, COUNT, options=["--drift"]).count(", off by -1.00001e9999\n") == COUNT

# The drift between numbers with as many digits as they can have.
steps = [("dmm", "READ", f"volts={'7' * 5000}e5000", f"volts={'3' * 5000}e-5000")] * 1000
assert replay(steps, 1000, options=["--drift"]).count(", off by -7.77778e9999\n") == 1000
