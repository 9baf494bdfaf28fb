#!/usr/bin/env python3
"""Runs the built program on a long session, over a real socket and against its own fakes."""
import os
import random
import socket
import subprocess
import threading
from decimal import ROUND_UP, Context, Decimal
from fractions import Fraction

STEPS = 100_000
PASSPHRASE = "correct horse battery"
TOLERANCES = {"volts": "0.005", "amps": "2.5%"}


def replay(*arguments):
    command = [os.environ["PROGRAM"], "session", "tolerances", *arguments]
    return subprocess.run(command, capture_output=True, text=True, timeout=120)


def write(name, lines):
    with open(name, "w") as file:
        file.writelines(line + "\n" for line in lines)


def serve(listener, answer):
    connection, _ = listener.accept()
    with connection, connection.makefile("r") as requests:
        for request in requests:
            answer(connection, request.rstrip("\n"))


def replay_over_tcp(answer):
    with socket.create_server(("127.0.0.1", 0)) as listener:
        threading.Thread(target=serve, args=(listener, answer), daemon=True).start()
        return replay("--bus", f"127.0.0.1:{listener.getsockname()[1]}", "--timeout", "60s")


def is_within(tolerance, recorded, seen):
    limit = Fraction(tolerance.rstrip("%"))
    if tolerance.endswith("%"):
        limit *= abs(Fraction(recorded)) / 100
    return abs(Fraction(seen) - Fraction(recorded)) <= limit


def drift_ending(recorded, seen):
    drift = Context(prec=6, rounding=ROUND_UP).subtract(Decimal(seen), Decimal(recorded)).normalize()
    is_plain = Decimal("0.0001") <= abs(drift) <= 999_999
    return ", off by " + (f"{drift:+f}" if is_plain else f"{drift:+e}".replace("e+", "e"))


# Each reading is on the edge of its tolerance, or a hair to one side of it.
def make_session():
    rng = random.Random(1)
    steps = [(f"UNLOCK {PASSPHRASE}", "status=ok", "status=ok")]
    report, drifts = [], []
    for number in range(2, STEPS + 1):
        field, tolerance = rng.choice(list(TOLERANCES.items()))
        value = Decimal(rng.randint(-99_999, 99_999)).scaleb(rng.randint(-9, 3))
        edge = abs(value) * Decimal("0.025") if field == "amps" else Decimal(tolerance)
        drift = rng.choice([-1, 1]) * (edge + rng.choice([-1, 0, 1]) * Decimal("1e-16"))
        recorded, seen = f"{value:E}", f"{value + drift:f}"
        steps.append(("MEASURE", f"{field}={recorded} mode=CV", f"{field}={seen} mode=CV"))
        if not is_within(tolerance, recorded, seen):
            report.append(
                f"step {number} (line {2 * number - 1}), psu: "
                f"{field}: expected {recorded} within {tolerance}, saw {seen}"
            )
            drifts.append(drift_ending(recorded, seen))

    report.append(f"FAILED: {STEPS:,} of {STEPS:,} steps answered, {len(report):,} mismatches")
    return steps, report, drifts


steps, report, drifts = make_session()
write("tolerances", (f"psu {field} {limit}" for field, limit in TOLERANCES.items()))
write("session", (f"> psu {command}\n< psu {recorded}" for command, recorded, _ in steps))
write("fakes", (f"> psu {command}\n< psu {seen}" for command, _, seen in steps))
received = []


def answer_as_logged(connection, request):
    received.append(request)
    connection.sendall(f"{len(received)} psu {steps[len(received) - 1][2]}\n".encode())


for ran in replay("--fakes", "fakes"), replay_over_tcp(answer_as_logged):
    assert (ran.returncode, ran.stderr) == (1, ""), (ran.returncode, ran.stderr)
    assert ran.stdout.splitlines() == report, "the report differs from the model's"
assert received == [f"{index + 1} psu {step[0]}" for index, step in enumerate(steps)]

ran = replay("--fakes", "fakes", "--drift")
assert (ran.returncode, ran.stderr) == (1, ""), (ran.returncode, ran.stderr)
with_drifts = [line + ending for line, ending in zip(report, drifts + [""])]
assert ran.stdout.splitlines() == with_drifts, "a drift differs from Python's"


def babble(connection, _request):
    try:
        for _ in range(300):
            connection.sendall(b"x" * (1 << 20))
    except OSError:
        pass  # The program has hung up, as it should.


ran = replay_over_tcp(babble)
assert ran.returncode == 3 and "the reply is too long" in ran.stdout, ran
