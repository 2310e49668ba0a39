#!/usr/bin/env python3
"""Runs texts of a million characters through the built benchmark, which checks that they come back.

Each takes a few seconds at most. If the effort for a character grew with the text, it would take
hours.
"""

import random
import subprocess

CHARACTERS = 1_000_000
rng = random.Random(1)


def repeated(part):
    return part * (CHARACTERS // len(part))


def drawn(first, last):
    return "".join(chr(rng.randint(first, last)) for _ in range(CHARACTERS))


# Each text, and the most bytes that it may take for a character.
TEXTS = {
    "words in two alphabets": (repeated("привет नमस्ते "), 1.15),
    "one alphabet": (drawn(0x0E01, 0x0E5B), 1.001),
    "one large script": (drawn(0x4E00, 0x9FFF), 2.001),
    "Ethiopic, which keeps the beam full": (drawn(0x1200, 0x137C), 2.001),
    "control characters, which go verbatim": (repeated("\x01\x02"), 1.001),
}

subprocess.run(["stet", "build", "bench/main.stet", "-o", "tmp/bench"], check=True)
for name, (text, price) in TEXTS.items():
    report = subprocess.run(
        ["tmp/bench"], input=text.encode(), stdout=subprocess.PIPE, check=True, timeout=120
    ).stdout.decode()
    print(f"{name}: {report}")
    size = int(report.split(" coded")[0].split()[-1])
    assert size <= price * len(text), f"{name} took {size} bytes"
