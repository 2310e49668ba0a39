#!/usr/bin/env python3
"""Runs texts of a million characters through the built benchmarks, which check that they come back.

Each takes a few seconds at most. If the effort for a character grew with the text, it would take
hours.
"""

import random
import subprocess

CHARACTERS = 1_000_000
rng = random.Random(1)


def repeated(part):
    return part * (CHARACTERS // len(part))


def drawn(first, last):
    return "".join(chr(rng.randint(first, last)) for _ in range(CHARACTERS))


# Each text, and the most bytes that it may take for a character.
TEXTS = {
    "words in two alphabets": (repeated("привет नमस्ते "), 1.15),
    "one alphabet": (drawn(0x0E01, 0x0E5B), 1.001),
    "letters between hearts": ("안녕 " + repeated("Я❤\ufe0f"), 1.668),
    "one large script": (drawn(0x4E00, 0x9FFF), 2.001),
    "Ethiopic, which keeps the beam full": (drawn(0x1200, 0x137C), 2.001),
    "control characters, which go verbatim": (repeated("\x01\x02"), 1.001),
}

subprocess.run(["stet", "build", "bench/main.stet", "-o", "tmp/bench"], check=True)
for name, (text, price) in TEXTS.items():
    report = subprocess.run(
        ["tmp/bench"], input=text.encode(), stdout=subprocess.PIPE, check=True, timeout=120
    ).stdout.decode()
    print(f"{name}: {report}")
    size = int(report.split(" coded")[0].split()[-1])
    assert size <= price * len(text), f"{name} took {size} bytes"


def split(text, packet_size):
    return subprocess.run(
        ["tmp/split", str(packet_size)], input=text.encode(), capture_output=True, timeout=120
    )


# Each text, its packet size, and how many parts it has with words kept whole, and with full parts.
SPLITS = {
    "one letter in small packets": (repeated("я"), 140, 7195, 7195),
    "one letter in huge packets": (repeated("я"), 500_000, 3, 3),
    "one letter in the largest packet": (repeated("я"), 2**63 - 1, 1, 1),
    "a part for each character": (repeated("a "), 1, CHARACTERS, CHARACTERS),
    "control characters, which go verbatim": (repeated("\x01\x02"), 400_001, 3, 3),
    "flags, whose edges depend on all those before": (repeated("🇵🇭"), 140, 7353, 7353),
    "one visible character": ("a" + repeated("\u0301"), 2 * CHARACTERS, 1, 1),
    "words in two alphabets": (repeated("привет नमस्ते "), 400_000, 3, 3),
    "Ethiopic, which keeps the beam full": (drawn(0x1200, 0x135A), 700_000, 3, 3),
    "one address in tiny packets": ("http://" + "a" * (CHARACTERS - 7), 1, CHARACTERS, CHARACTERS),
    "addresses within an address": ("a " + repeated("https://"), 140, 7144, 7143),
    "one address in huge packets": ("a http://" + repeated("я"), 600_000, 3, 2),
    "addresses that each fill a packet": (repeated(" http://" + "a" * 92), 99, 20_000, 10_102),
    "addresses between ideographic spaces": (
        repeated("http://" + "a" * 72 + "\u3000"), 140, 12_500, 7_237
    ),
}

subprocess.run(["stet", "build", "bench/split.stet", "-o", "tmp/split"], check=True)
for name, (text, packet_size, whole, full) in SPLITS.items():
    report = split(text, packet_size)
    print(f"{name}: {report.stdout.decode()}{report.stderr.decode()}")
    assert report.returncode == 0
    assert f"whole_words: {whole} parts".encode() in report.stdout
    assert f"full_parts: {full} parts".encode() in report.stdout

refused = split(repeated("я") + "a" + repeated("\u0301"), 140)
assert refused.returncode == 1
assert b"character at byte 2000000 needs a packet of 1000003 bytes" in refused.stderr, refused.stderr
