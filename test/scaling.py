#!/usr/bin/env python3
"""Checks that the time grows no faster than the input. Each case takes a second or two, and would
take minutes if it compared everything with everything."""
import os
import subprocess

COUNT = 100_000
LIMIT_SECONDS = 40


# Each step is an instrument, a command, the recorded reply and the fake's reply.
def replay(steps, mismatches):
    with open("session", "w") as session, open("fakes", "w") as fakes:
        for instrument, command, recorded, seen in steps:
            session.write(f"> {instrument} {command}\n< {instrument} {recorded}\n")
            fakes.write(f"> {instrument} {command}\n< {instrument} {seen}\n")
    open("tolerances", "w").close()

    command = [os.environ["PROGRAM"], "session", "tolerances", "--fakes", "fakes"]
    ran = subprocess.run(command, capture_output=True, text=True, timeout=LIMIT_SECONDS)
    summary = f"FAILED: {len(steps):,} of {len(steps):,} steps answered, {mismatches:,} mismatches\n"
    assert (ran.returncode, ran.stderr) == (1, ""), (ran.returncode, ran.stderr)
    assert ran.stdout.endswith(summary), ran.stdout[-200:]
    return ran.stdout


def unlock(instrument, passphrase):
    return instrument, f"UNLOCK {passphrase}", "status=ok", "status=ok"


# An instrument that has a new passphrase for each unlock.
steps = []
for n in range(COUNT):
    steps += [unlock("psu", f"code-{n:06}"), ("psu", "READ", "mode=CV", "mode=CC")]
assert "<hidden>" not in replay(steps, COUNT)
