// Splits generated texts, and compares the results with the plain version of the rules.

import manyscript { Cutting, encode }
import random
import ./plain_splitting { check_split }

fn check_at_drawn_size(text: Str, edit rng: random.Rng) {
  packet_size = 1 + rng.below(encode(text).size + 2)
  for cutting in Cutting.all { check_split(text, packet_size, cutting) }
}

// Separators, and characters that join others or stop them from joining.
const special =
  "    \t\n\r\r\n。、，！？\u{1}\u{7F}\u{301}\u{200D}\u{FE0F}\u{600}\u{94D}\u{1100}\u{1161}🇵🇭👨🏽"

fn scripts_with_specials(edit rng: random.Rng) -> Text {
  starts = [0, 0x61, 0xE0, 0x3B1, 0x430, 0x915, 0xB95, 0x1200, 0x3041, 0x4E00, 0xAC00, 0x1F600]
  specials = special.char_list()
  var text = ""
  for _ in 0..rng.below(12) {
    start = starts[rng.below(starts.size)]
    spread = [4, 26, 380][rng.below(3)]
    for _ in 0..rng.below(8) {
      text.push_char(Char.of(u32(start + rng.below(spread))) else panic("none is a surrogate"))
    }

    for _ in 0..rng.below(4) { text.push_char(specials[rng.below(specials.size)]) }
  }

  text
}

fn check_mixture(seed: Int) {
  var rng = random.new(seed)
  check_at_drawn_size(scripts_with_specials(edit rng), edit rng)
}

// The plain version takes cubic time. test/large.py splits long texts.
type ShortText = Text where it.size <= 300

test "any text is split as the rules say" (text: ShortText, packet_size: u8, cutting: Cutting) {
  check_split(text, Int(packet_size) + 1, cutting)
}

test "any mixture of scripts, marks and separators is split as the rules say" (seed: u32) {
  check_mixture(seed)
}

test "each of 2,000 mixtures of scripts, marks and separators is split as the rules say" {
  for seed in 0..2000 { check_mixture(seed) }
}

// Beginnings of addresses, near misses, and what may come before, within or after one.
const scraps: List<Text> = [
  "http://",
  "https://",
  "HTTP://",
  "hTtPs://",
  "\u{600}http://",
  "http:/",
  "ttp://",
  "httpss://",
  "h",
  "/",
  "(",
  "a.example/",
  "?u=",
  "море",
  "照片",
  "ኩኾሥ",
  "👨🏽",
  "\u{301}",
  "\u{600}",
  "\u{1}",
  " ",
  " ",
  " ",
  "\r\n",
  "。",
  "\u{3000}",
  "\u{A0}",
  "\u{B}",
  "\u{200B}",
  "\u{200C}",
]

fn check_links(seed: Int) {
  var rng = random.new(seed), text = ""
  for _ in 0..rng.below(20) { text += scraps[rng.below(scraps.size)] }
  check_at_drawn_size(text, edit rng)
}

test "any text with web addresses is split as the rules say" (seed: u32) { check_links(seed) }

test "each of 2,000 texts with web addresses is split as the rules say" {
  for seed in 0..2000 { check_links(seed) }
}
