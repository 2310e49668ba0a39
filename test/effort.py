#!/usr/bin/env python3
"""Checks the work and the memory that each character takes, on a short text and on a long one.

The figures come from `stet eval --cost`, which counts and doesn't time, so they're the same on a
slow or busy machine. Most limits on work are about one and a half times today's figure. They're
plain numbers on purpose: one worked out from beam_width or lookahead would grow with it, unnoticed.
"""

import re
import subprocess
import sys
from typing import NamedTuple

LENGTHS = (1000, 32000)
HEAP_FOR_THE_TRAIL = 256 * 1024

HELPERS = """
fn sample(part: Str, length: Int) -> Text { part.repeat(length / part.char_count()) }
fn spread(first: Int, span: Int) -> Text { var rng = random.new(1); \
Text.from_chars(List.filled_by(500, _ => Char.of(u32(first + rng.below(span))) else panic("?"))) }
"""


class Case(NamedTuple):
    """A call on LENGTH characters, and the most that each of them may take."""

    call: str
    work: int  # A unit is roughly a nanosecond.
    heap: int = 32  # In bytes.


def splits_of(text, work):
    """Splitting has the same limit for a small packet, and for ones that grow with the text."""
    packets = ("140", "LENGTH / 8", "LENGTH * 2 / 5")
    return [Case(f"split({text}, {packet}).size", work) for packet in packets]


CASES = [
    Case('encode(sample("Hi Jo", LENGTH)).size', 50),
    Case('encode(sample("привет", LENGTH)).size', 140),
    Case('encode(sample("привет नमस्ते ", LENGTH)).size', 480),
    Case('encode(sample("我很好", LENGTH)).size', 2300),
    Case("encode(sample(spread(0x4E00, 0x5200), LENGTH)).size", 490),
    Case('encode(sample("明日はホテルです", LENGTH)).size', 3500),
    Case(r'encode(sample("Я❤\u{FE0F}", LENGTH)).size', 2000),
    Case('encode(sample("𞤕─🅰㊗", LENGTH)).size', 2700),
    Case(r'encode(sample("\u{1}\u{2}", LENGTH)).size', 120),
    Case('encode_utf8(sample("привет", LENGTH)).size', 140),
    Case('encode_utf8(concat([sample("привет", LENGTH), [0xFF]])) catch _ { [] }', 15),
    # These keep the beam full, and are the slowest that we know.
    Case("encode(sample(spread(0x1000, 0x400), LENGTH)).size", 14000),
    Case("encode(sample(spread(0x1F300, 0x400), LENGTH)).size", 7000),
    Case("decode([u8(0x01), 0xB4].repeat(LENGTH)).size", 60),
    Case('decode(concat([[0x7F], sample("привет", LENGTH), [0xFF]])) catch _ { "" }', 15),
    Case(r'split("a" + sample("\u{301}", LENGTH), 140) catch _ { [] }', 150),
    *splits_of('sample("Hi Jo", LENGTH)', 350),
    *splits_of('sample("привет", LENGTH)', 680),
    *splits_of('sample("我很好，", LENGTH)', 11000),
    *splits_of('sample("🇵🇭", LENGTH)', 790),
    *splits_of(r'sample("\u{1}\u{2}", LENGTH)', 740),
    # The whole of this is verbatim, but some of its parts aren't.
    *splits_of(r'"я".repeat(LENGTH / 4) + "\u{1}".repeat(LENGTH * 3 / 4)', 750),
    *splits_of("sample(spread(0x1000, 0x400), LENGTH)", 59000),
    *splits_of('sample("See http://a.example/7 ", LENGTH)', 430),
    # One address, which is too long for any of the packets.
    *splits_of('sample("http://", LENGTH)', 430),
    # Each address is too long for the middle packet, and the part before it gives up nearly all.
    *splits_of('sample("a http://" + "b".repeat(LENGTH / 8), LENGTH)', 650),
    # This one's answer has a part for each character, which takes more memory.
    Case('split(sample("Hi Jo", LENGTH), 1).size', 1400, heap=100),
]

runs = [(case.call.replace("LENGTH", str(n)), n, case) for case in CASES for n in LENGTHS]
report = subprocess.run(
    ["stet", "eval", "manyscript.stet", "--cost"],
    input=HELPERS + "\n".join(call for call, *_ in runs), stdout=subprocess.PIPE, encoding="utf-8",
)
costs = re.findall(r"(\d+) units of work, and (\d+) bytes of heap", report.stdout)
if report.returncode != 0 or len(costs) != len(runs):
    sys.exit(f"Not every call was measured:\n{report.stdout}")

for (call, length, case), (work, heap) in zip(runs, costs):
    print(f"{call}: {int(work) // length} units a character, {heap} bytes of heap")
    assert int(work) <= case.work * length, f"that's over {case.work} units"
    assert int(heap) <= case.heap * length + HEAP_FOR_THE_TRAIL, "that's too much memory"
