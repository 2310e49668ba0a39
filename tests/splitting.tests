import manyscript { CharacterTooLong, InvalidPacketSize, Part, decode, split }

// Each part's text, as it's decoded without the others, its start and end, and its message's size.
fn described(parts: [Part]) -> List<(Text, Int, Int, Int)> {
  parts.map(part => (decode(part.message), Int(part.start), Int(part.end), Int(part.message.size)))
}

const greeting = "Мамо, я вже в порту. Цілую!"
const family = "👨\u{200D}👩\u{200D}👧\u{200D}👦"

test "a text that fits a packet is one part" {
  expect described(split(greeting, each(28, 140, Int.max_value()))) == [("{greeting}", 0, 46, 28)]
}

test "a full part has no room for the next visible character" {
  expect described(split(greeting, 18))
    == [("Мамо, я вже в пор", 0, 29, 18), ("ту. Цілую!", 29, 46, 11)]
}

test "each part pays for its own window, so it reads without the others" {
  expect described(split("α".repeat(20), 10))
    == [("αααααααα", 0, 16, 10), ("αααααααα", 16, 32, 10), ("αααα", 32, 40, 6)]
}

test "a letter keeps its marks, and CR LF and a flag stay whole" {
  expect described(split("abce\u{301}", 5)) == [("abc", 0, 3, 3), ("e\u{301}", 3, 6, 3)]
  expect described(split("ab\r\ncd", 3)) == [("ab", 0, 2, 2), ("\r\nc", 2, 5, 3), ("d", 5, 6, 1)]
  expect described(split("🇵🇭🇮🇩", 6)) == [("🇵🇭", 0, 8, 4), ("🇮🇩", 8, 16, 4)]
}

test "an emoji sequence stays whole, and is refused if it's longer than a packet" {
  expect described(split("ok {family}", 13)) == [("ok ", 0, 3, 3), ("{family}", 3, 28, 13)]
  expect split("ok {family}", 12) fails CharacterTooLong { offset: 3, size: 13 }
}

test "a million letters are split for small packets and for huge ones" {
  text = "я".repeat(1_000_000)
  letters = split(text, 140).map(part => (part.end - part.start) / 2)
  expect letters == List.filled(7194, 139) + [34]
  expect split(text, 500_000).map(part => (part.end - part.start) / 2) == [499_999, 499_999, 2]
}

test "the empty text has no parts" { expect split("", 1) == [] }

test "a packet size below 1 is refused, even for the empty text" {
  size = each(0, -1, Int.min_value())
  expect split(each("", "a", family), size) fails InvalidPacketSize { size }
}

test "refusals say what's wrong" {
  expect "{InvalidPacketSize { size: 0 }}" == "the packet size has to be at least 1, but is 0"
  expect "{CharacterTooLong { offset: 3, size: 13 }}"
    == "the visible character at byte 3 needs a packet of 13 bytes"
}
