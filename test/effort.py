#!/usr/bin/env python3
"""Checks the work and the memory that each character takes, on a short text and on a long one.

The figures come from `stet eval --cost`, which counts and doesn't time, so they're the same on a
slow or busy machine. Most limits on work are about one and a half times today's figure. They're
plain numbers on purpose: one worked out from beam_width or lookahead would grow with it, unnoticed.
"""

import re
import subprocess
import sys

LENGTHS = (1000, 32000)
HEAP_PER_CHARACTER = 32
HEAP_FOR_THE_TRAIL = 256 * 1024

HELPERS = """
fn sample(part: Str, length: Int) -> Text { part.repeat(length / part.char_count()) }
fn spread(first: Int, span: Int) -> Text { var rng = random.new(1); \
Text.from_chars(List.filled_by(500, _ => Char.of(u32(first + rng.below(span))) else panic("?"))) }
"""

# A call on LENGTH characters, and the most units of work for each. A unit is roughly a nanosecond.
CASES = [
    ('encode(sample("Hi Jo", LENGTH)).size', 50),
    ('encode(sample("привет", LENGTH)).size', 140),
    ('encode(sample("привет नमस्ते ", LENGTH)).size', 480),
    ('encode(sample("我很好", LENGTH)).size', 2300),
    ("encode(sample(spread(0x4E00, 0x5200), LENGTH)).size", 490),
    ('encode(sample("明日はホテルです", LENGTH)).size', 3500),
    (r'encode(sample("Я❤\u{FE0F}", LENGTH)).size', 2000),
    ('encode(sample("𞤕─🅰㊗", LENGTH)).size', 2700),
    (r'encode(sample("\u{1}\u{2}", LENGTH)).size', 120),
    ('encode_utf8(sample("привет", LENGTH)).size', 140),
    ('encode_utf8(concat([sample("привет", LENGTH), [0xFF]])) catch _ { [] }', 15),
    # These keep the beam full, and are the slowest that we know.
    ("encode(sample(spread(0x1000, 0x400), LENGTH)).size", 14000),
    ("encode(sample(spread(0x1F300, 0x400), LENGTH)).size", 7000),
    ("decode([u8(0x01), 0xB4].repeat(LENGTH)).size", 60),
    ('decode(concat([[0x7F], sample("привет", LENGTH), [0xFF]])) catch _ { "" }', 15),
    (r'split("a" + sample("\u{301}", LENGTH), 140) catch _ { [] }', 150),
]

# Splitting these has the same limit for a small packet, and for ones that grow with the text.
SPLIT_TEXTS = [
    ('sample("Hi Jo", LENGTH)', 350),
    ('sample("привет", LENGTH)', 680),
    ('sample("我很好，", LENGTH)', 11000),
    ('sample("🇵🇭", LENGTH)', 790),
    (r'sample("\u{1}\u{2}", LENGTH)', 740),
    # The whole of this is verbatim, but some of its parts aren't.
    (r'"я".repeat(LENGTH / 4) + "\u{1}".repeat(LENGTH * 3 / 4)', 750),
    ("sample(spread(0x1000, 0x400), LENGTH)", 59000),
    ('sample("See http://a.example/7 ", LENGTH)', 430),
    # One address, which is too long for any of the packets.
    ('sample("http://", LENGTH)', 430),
    # Each address is too long for the middle packet, and the part before it gives up nearly all.
    ('sample("a http://" + "b".repeat(LENGTH / 8), LENGTH)', 650),
]
CASES += [
    (f"split({text}, {packet}).size", limit)
    for text, limit in SPLIT_TEXTS
    for packet in ("140", "LENGTH / 8", "LENGTH * 2 / 5")
]


runs = [(call, limit, HEAP_PER_CHARACTER) for call, limit in CASES]
# This one's answer has a part for each character, which takes more memory.
runs.append(('split(sample("Hi Jo", LENGTH), 1).size', 1400, 100))
runs = [(call.replace("LENGTH", str(n)), n, *limits) for call, *limits in runs for n in LENGTHS]
report = subprocess.run(
    ["stet", "eval", "manyscript.stet", "--cost"],
    input=HELPERS + "\n".join(call for call, *_ in runs), stdout=subprocess.PIPE, encoding="utf-8",
)
costs = re.findall(r"(\d+) units of work, and (\d+) bytes of heap", report.stdout)
if report.returncode != 0 or len(costs) != len(runs):
    sys.exit(f"Not every call was measured:\n{report.stdout}")

for (call, length, limit, heap_limit), (work, heap) in zip(runs, costs):
    print(f"{call}: {int(work) // length} units a character, {heap} bytes of heap")
    assert int(work) <= limit * length, f"that's over {limit} units"
    assert int(heap) <= heap_limit * length + HEAP_FOR_THE_TRAIL, "that's too much memory"
