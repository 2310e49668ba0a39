// Where texts are cut, and when they're refused, in cases that were worked by hand.

import manyscript {
  CharacterTooLong, Cutting, InvalidPacketSize, InvalidText, Part, decode, split, split_utf8,
}
import ./helpers { described, texts }

const greeting = "Мамо, я вже в порту. Цілую!"
const family = "👨\u{200D}👩\u{200D}👧\u{200D}👦"

test "a text that fits a packet is one part" {
  expect described(split(greeting, each(28, 140, Int.max_value()))) == [("{greeting}", 0, 46, 28)]
}

test "a greeting with a heart after each letter takes one packet" {
  letters = "СДНЁМРОЖДЕНИЯЛЮБИМАЯМАМА".char_list()
  parts = split("안녕 " + letters.map(letter => "{letter}❤\u{FE0F}").join(""), 140)
  expect parts.size == 1 and parts[0].start == 0 and parts[0].end == 199
  expect parts[0].message.size <= 130
}

test "a full part has no room for the next visible character" {
  expect described(split(greeting, 18, :full_parts))
    == [("Мамо, я вже в пор", 0, 29, 18), ("ту. Цілую!", 29, 46, 11)]
}

test "by default, a cut moves back to just after the last separator" {
  expect described(split(greeting, 18))
    == [("Мамо, я вже в ", 0, 23, 15), ("порту. Цілую!", 23, 46, 14)]
  expect described(split("妈，我很好，别担心。明天到新加坡", 16))
    == [("妈，我很好，", 0, 18, 13), ("别担心。明天到", 18, 39, 15), ("新加坡", 39, 48, 7)]
  expect texts(split("abcdef g hij", 10)) == ["abcdef g ", "hij"]
  expect texts(split("abcdef g hij", 9)) == ["abcdef g ", "hij"]
}

test "keeping words whole gives up at most a third of the visible characters, whatever their bytes" {
  expect described(split("abcde fghij", 9)) == [("abcde ", 0, 6, 6), ("fghij", 6, 11, 5)]
  expect described(split("abcd efghij", 9)) == [("abcd efgh", 0, 9, 9), ("ij", 9, 11, 2)]
  expect texts(split("a {family}b", 15)) == ["a ", "{family}b"]
  expect texts(split("{family} abc", 16)) == ["{family} ab", "c"]
}

test "the last part isn't cut back" { expect texts(split("abcde fgh", 9)) == ["abcde fgh"] }

test "each separator stays with the words before it" {
  separator = each(" ", "\t", "\n", "\r", "\r\n", "。", "、", "，", "！", "？")
  expect texts(split("abcdefg{separator}hijkl", 11)) == ["abcdefg{separator}", "hijkl"]
}

test "other signs and spaces aren't separators, and nor is a separator that has a mark" {
  other = each(",", ".", "!", "?", "\u{B}", "\u{A0}", "\u{3000}", "．", " \u{301}", "。\u{301}")
  text = "abcdefghi{other}jklmnop"
  expect split(text, 14) == split(text, 14, :full_parts)
}

test "each part pays for its own window, so it reads without the others" {
  expect described(split("α".repeat(20), 10))
    == [("αααααααα", 0, 16, 10), ("αααααααα", 16, 32, 10), ("αααα", 32, 40, 6)]
}

test "each part is verbatim only if its own codes would be too long" {
  expect split("\u{1}\u{2}\u{3}\u{4}\u{5}", 3, each(Cutting.all)) == [
    Part { message: [0x7F, 0x01, 0x02], start: 0, end: 2 },
    Part { message: [0x7F, 0x03, 0x04], start: 2, end: 4 },
    Part { message: [0x0E, 0x05], start: 4, end: 5 },
  ]
}

test "splitting keeps a byte order mark" {
  expect described(split("\u{FEFF}ab\u{FEFF}cd", 4))
    == [("\u{FEFF}a", 0, 4, 4), ("b\u{FEFF}", 4, 8, 4), ("cd", 8, 10, 2)]
}

test "a letter keeps its marks, and CR LF and a flag stay whole" {
  expect described(split("abce\u{301}", 5, :full_parts))
    == [("abc", 0, 3, 3), ("e\u{301}", 3, 6, 3)]
  expect described(split("ab\r\ncd", 3, :full_parts))
    == [("ab", 0, 2, 2), ("\r\nc", 2, 5, 3), ("d", 5, 6, 1)]
  expect described(split("🇵🇭🇮🇩", 6, :full_parts)) == [("🇵🇭", 0, 8, 4), ("🇮🇩", 8, 16, 4)]
}

test "an emoji sequence stays whole, and is refused if it's longer than a packet" {
  expect described(split("ok {family}", 13)) == [("ok ", 0, 3, 3), ("{family}", 3, 28, 13)]
  expect split("ok {family}", 12) fails CharacterTooLong { offset: 3, size: 13 }
}

test "a conjunct stays whole, and is refused if it's longer than a packet" {
  expect described(split("नमस्ते", 5)) == [("नम", 0, 6, 3), ("स्ते", 6, 18, 5)]
  expect split("नमस्ते", 4) fails CharacterTooLong { offset: 6, size: 5 }
}

test "a million letters are split for small packets and for huge ones" {
  text = "я".repeat(1_000_000)
  letters = split(text, 140).map(part => (part.end - part.start) / 2)
  expect letters == List.filled(7194, 139) + [34]
  expect split(text, 500_000).map(part => (part.end - part.start) / 2) == [499_999, 499_999, 2]
}

test "the empty text has no parts" { expect split("", 1) == [] }

test "a packet size below 1 is refused, even for the empty text" {
  size = each(0, -1, Int.min_value())
  expect split(each("", "a", family), size) fails InvalidPacketSize { size }
}

test "bytes are refused for the packet size, then as invalid, and then for a long character" {
  bytes: List<u8> = [0xD1, 0x8F, 0x61, 0x62, 0xFF]
  expect split_utf8(bytes, 0) fails InvalidPacketSize { size: 0 }
  expect split_utf8(bytes, 1) fails InvalidText { offset: 4 }
  expect split_utf8(bytes[..4], 1) fails CharacterTooLong { offset: 0, size: 2 }
  expect split_utf8([], 0) fails InvalidPacketSize { size: 0 }
}

test "valid bytes give the same parts as their text" {
  expect split_utf8(greeting, 18) == split(greeting, 18)
  expect split_utf8(greeting, 18, :full_parts) == split(greeting, 18, :full_parts)
  expect split_utf8([], 1) == []
}

test "a refusal to split says what's wrong" {
  expect "{InvalidPacketSize { size: 0 }}" == "the packet size has to be at least 1, but is 0"
  expect "{CharacterTooLong { offset: 3, size: 13 }}"
    == "the visible character at byte 3 needs a packet of 13 bytes"
}
