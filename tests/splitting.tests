import manyscript {
  CharacterTooLong, Cutting, InvalidPacketSize, InvalidText, Part, decode, split, split_utf8,
}
import ./helpers { described, texts }

const greeting = "Мамо, я вже в порту. Цілую!"
const family = "👨\u{200D}👩\u{200D}👧\u{200D}👦"

test "a text that fits a packet is one part" {
  expect described(split(greeting, each(28, 140, Int.max_value()))) == [("{greeting}", 0, 46, 28)]
}

test "a greeting with a heart after each letter takes one packet" {
  letters = "СДНЁМРОЖДЕНИЯЛЮБИМАЯМАМА".char_list()
  parts = split("안녕 " + letters.map(letter => "{letter}❤\u{FE0F}").join(""), 140)
  expect parts.size == 1 and parts[0].start == 0 and parts[0].end == 199
  expect parts[0].message.size <= 130
}

test "a full part has no room for the next visible character" {
  expect described(split(greeting, 18, :full_parts))
    == [("Мамо, я вже в пор", 0, 29, 18), ("ту. Цілую!", 29, 46, 11)]
}

test "by default, a cut moves back to just after the last separator" {
  expect described(split(greeting, 18))
    == [("Мамо, я вже в ", 0, 23, 15), ("порту. Цілую!", 23, 46, 14)]
  expect described(split("妈，我很好，别担心。明天到新加坡", 16))
    == [("妈，我很好，", 0, 18, 13), ("别担心。明天到", 18, 39, 15), ("新加坡", 39, 48, 7)]
  expect texts(split("abcdef g hij", 10)) == ["abcdef g ", "hij"]
  expect texts(split("abcdef g hij", 9)) == ["abcdef g ", "hij"]
}

test "it gives up at most a third of the visible characters, whatever their bytes" {
  expect described(split("abcde fghij", 9)) == [("abcde ", 0, 6, 6), ("fghij", 6, 11, 5)]
  expect described(split("abcd efghij", 9)) == [("abcd efgh", 0, 9, 9), ("ij", 9, 11, 2)]
  expect texts(split("a {family}b", 15)) == ["a ", "{family}b"]
  expect texts(split("{family} abc", 16)) == ["{family} ab", "c"]
}

test "the last part isn't cut back" { expect texts(split("abcde fgh", 9)) == ["abcde fgh"] }

test "each separator stays with the words before it" {
  separator = each(" ", "\t", "\n", "\r", "\r\n", "。", "、", "，", "！", "？")
  expect texts(split("abcdefg{separator}hijkl", 11)) == ["abcdefg{separator}", "hijkl"]
}

test "nothing else is a separator, and nor is one that has a mark" {
  other = each(",", ".", "!", "?", "\u{B}", "\u{A0}", "\u{3000}", "．", " \u{301}", "。\u{301}")
  text = "abcdefghi{other}jklmnop"
  expect split(text, 14) == split(text, 14, :full_parts)
}

const photos = "Photos: https://pics.example/a7Kq2 enjoy"

test "a cut inside a web address moves back to just before it, however much that gives up" {
  expect described(split(photos, 30))
    == [("Photos: ", 0, 8, 8), ("https://pics.example/a7Kq2 ", 8, 35, 27), ("enjoy", 35, 40, 5)]
  expect described(split("a http://a.example/1 http://b.example/22 z", 19)) == [
    ("a ", 0, 2, 2),
    ("http://a.example/1 ", 2, 21, 19),
    ("http://b.example/22", 21, 40, 19),
    (" z", 40, 42, 2),
  ]
  expect texts(split("a http://a.example/1", 19)) == ["a ", "http://a.example/1"]
  expect split_utf8(photos, 30) == split(photos, 30)
}

test "full parts ignore addresses" {
  expect described(split(photos, 30, :full_parts))
    == [("Photos: https://pics.example/a", 0, 30, 30), ("7Kq2 enjoy", 30, 40, 10)]
}

test "a cut just before or just after an address isn't inside it" {
  expect described(split(photos, 34))
    == [("Photos: https://pics.example/a7Kq2", 0, 34, 34), (" enjoy", 34, 40, 6)]
  expect described(split(photos, 40)) == [("{photos}", 0, 40, 40)]
  expect texts(split("abcdefghijhttp://a.b", 10)) == ["abcdefghij", "http://a.b"]
}

test "an address may begin with small or capital letters" {
  expect described(split("Фото тут: Https://pics.example/море Цілую!", 32)) == [
    ("Фото тут: ", 0, 17, 11),
    ("Https://pics.example/море ", 17, 47, 27),
    ("Цілую!", 47, 58, 7),
  ]

  address = "{each("HTTP", "HTTPS", "hTtP", "httpS")}://a.example"
  expect texts(split("See {address}", 17)) == ["See ", address]
}

test "an address may begin straight after a letter or a bracket" {
  expect described(split("照片在这里请看一下http://a.example/7。明天见", 22)) == [
    ("照片在这里请看一下", 0, 27, 19),
    ("http://a.example/7。", 27, 48, 20),
    ("明天见", 48, 57, 7),
  ]
  expect described(split("Photos (http://a.example/7) now", 21))
    == [("Photos (", 0, 8, 8), ("http://a.example/7) ", 8, 28, 20), ("now", 28, 31, 3)]
}

test "a separator that's near enough is still where the cut goes" {
  expect described(split("See the photos (http://a.example/7) now", 21))
    == [("See the photos ", 0, 15, 15), ("(http://a.example/7) ", 15, 36, 21), ("now", 36, 39, 3)]
}

test "a full stop after a link is part of the address" {
  text = "See http://a.example/1. Bye"
  expect described(split(text, 22))
    == [("See ", 0, 4, 4), ("http://a.example/1. ", 4, 24, 20), ("Bye", 24, 27, 3)]
  expect described(split(text, 23)) == [("See http://a.example/1.", 0, 23, 23), (" Bye", 23, 27, 4)]
}

test "http:// is an address even with nothing after it" {
  expect described(split("ab http://", 8)) == [("ab ", 0, 3, 3), ("http://", 3, 10, 7)]
  expect described(split("ab http:/x", 8)) == [("ab http:", 0, 8, 8), ("/x", 8, 10, 2)]
}

test "an address within another belongs to it" {
  expect described(split("Go http://a.example/?u=http://b.example/1 ok", 40))
    == [("Go ", 0, 3, 3), ("http://a.example/?u=http://b.example/1 ", 3, 42, 39), ("ok", 42, 44, 2)]
}

test "nothing else is an address" {
  expect described(split("Photos: www.pics.example/a7Kq2xyz enjoy", 30))
    == [("Photos: www.pics.example/a7Kq2", 0, 30, 30), ("xyz enjoy", 30, 39, 9)]
  expect described(split("Photos: https:/pics.example/a7Kq2 enjoy", 30))
    == [("Photos: https:/pics.example/a7", 0, 30, 30), ("Kq2 enjoy", 30, 39, 9)]

  text = "See {each("ftp://", "httpſ://", "ｈttp://", "h\u{301}ttp://", "http:")}a.example/a7Kq2"
  expect split(text, 20) == split(text, 20, :full_parts)
}

test "an address runs on past a separator that has a mark, unless it's a space" {
  expect texts(split("See http://a。\u{301}bcdef", 18)) == ["See ", "http://a。\u{301}bcdef"]
  expect texts(split("See http://a \u{301}bcdef", 18)) == ["See http://a \u{301}bcd", "ef"]
}

const first_link = "http://a.example/1"
const second_link = "http://b.example/2"

test "any kind of space ends an address, so the link after it stays whole" {
  (space, end, size) = each(("\u{3000}", 21, 20), ("\u{A0}", 20, 19), (" \u{200C}", 22, 21))
  expect described(split(first_link + space + second_link, 24))
    == [(first_link + space, 0, end, size), ("{second_link}", end, end + 18, 18)]

  expect described(split("{first_link}\u{3000}{second_link}", 24, :full_parts))
    == [("{first_link}\u{3000}http", 0, 25, 24), ("://b.example/2", 25, 39, 14)]
}

test "a line separator ends an address, but a zero-width space isn't white space" {
  expect described(split("{first_link}\u{2028}{second_link}", 24))
    == [("{first_link}\u{2028}", 0, 21, 20), ("{second_link}", 21, 39, 18)]
  expect described(split("{first_link}\u{200B}{second_link}", 24))
    == [("{first_link}\u{200B}http", 0, 25, 24), ("://b.example/2", 25, 39, 14)]
}

test "the space isn't part of the address, and nor is the text after it" {
  expect described(split("Go {first_link}\u{A0}see", 21))
    == [("Go {first_link}", 0, 21, 21), ("\u{A0}see", 21, 26, 4)]
  expect described(split("See {first_link}\u{3000}照片在这里请看一下", 31))
    == [("See {first_link}\u{3000}照片在", 0, 34, 31), ("这里请看一下", 34, 52, 13)]
}

test "a cut doesn't move back to a no-break space to keep a word whole" {
  expect described(split("Hello there\u{A0}friend", 15))
    == [("Hello there\u{A0}fri", 0, 16, 15), ("end", 16, 19, 3)]
}

test "an ASCII comma doesn't end an address, but an ideographic one does" {
  expect described(split("{first_link},{second_link}", 24))
    == [("{first_link},http:", 0, 24, 24), ("//b.example/2", 24, 37, 13)]
  expect described(split("See https://ja.example/wiki/春、夏 ok", 33))
    == [("See https://ja.example/wiki/春、", 0, 34, 33), ("夏 ok", 34, 40, 6)]
}

test "an address that's too long for a packet begins a part, and is then cut like other text" {
  expect texts(split(photos, 20)) == ["Photos: ", "https://pics.example", "/a7Kq2 enjoy"]
  expect texts(split("a http://b", 1)).join("|") == "a| |h|t|t|p|:|/|/|b"

  // Its rest doesn't move back to an address within it, but does for the next one.
  expect texts(split("http://a.example/?u=http://b.example/1 http://c.example", 16))
    == ["http://a.example", "/?u=http://b.exa", "mple/1 ", "http://c.example"]
}

test "a sign that joins an address's first letter stays with it" {
  expect texts(split("See:\u{600}http://a.example", 20)) == ["See:", "\u{600}http://a.example"]
}

test "each part pays for its own window, so it reads without the others" {
  expect described(split("α".repeat(20), 10))
    == [("αααααααα", 0, 16, 10), ("αααααααα", 16, 32, 10), ("αααα", 32, 40, 6)]
}

test "each part is verbatim only if its own codes would be too long" {
  expect split("\u{1}\u{2}\u{3}\u{4}\u{5}", 3, each(Cutting.all)) == [
    Part { message: [0x7F, 0x01, 0x02], start: 0, end: 2 },
    Part { message: [0x7F, 0x03, 0x04], start: 2, end: 4 },
    Part { message: [0x0E, 0x05], start: 4, end: 5 },
  ]
}

test "splitting keeps a byte order mark" {
  expect described(split("\u{FEFF}ab\u{FEFF}cd", 4))
    == [("\u{FEFF}a", 0, 4, 4), ("b\u{FEFF}", 4, 8, 4), ("cd", 8, 10, 2)]
}

test "a letter keeps its marks, and CR LF and a flag stay whole" {
  expect described(split("abce\u{301}", 5, :full_parts))
    == [("abc", 0, 3, 3), ("e\u{301}", 3, 6, 3)]
  expect described(split("ab\r\ncd", 3, :full_parts))
    == [("ab", 0, 2, 2), ("\r\nc", 2, 5, 3), ("d", 5, 6, 1)]
  expect described(split("🇵🇭🇮🇩", 6, :full_parts)) == [("🇵🇭", 0, 8, 4), ("🇮🇩", 8, 16, 4)]
}

test "an emoji sequence stays whole, and is refused if it's longer than a packet" {
  expect described(split("ok {family}", 13)) == [("ok ", 0, 3, 3), ("{family}", 3, 28, 13)]
  expect split("ok {family}", 12) fails CharacterTooLong { offset: 3, size: 13 }
}

test "a conjunct stays whole, and is refused if it's longer than a packet" {
  expect described(split("नमस्ते", 5)) == [("नम", 0, 6, 3), ("स्ते", 6, 18, 5)]
  expect split("नमस्ते", 4) fails CharacterTooLong { offset: 6, size: 5 }
}

test "a million letters are split for small packets and for huge ones" {
  text = "я".repeat(1_000_000)
  letters = split(text, 140).map(part => (part.end - part.start) / 2)
  expect letters == List.filled(7194, 139) + [34]
  expect split(text, 500_000).map(part => (part.end - part.start) / 2) == [499_999, 499_999, 2]
}

test "the empty text has no parts" { expect split("", 1) == [] }

test "a packet size below 1 is refused, even for the empty text" {
  size = each(0, -1, Int.min_value())
  expect split(each("", "a", family), size) fails InvalidPacketSize { size }
}

test "bytes are refused for the packet size, then as invalid, and then for a long character" {
  bytes: List<u8> = [0xD1, 0x8F, 0x61, 0x62, 0xFF]
  expect split_utf8(bytes, 0) fails InvalidPacketSize { size: 0 }
  expect split_utf8(bytes, 1) fails InvalidText { offset: 4 }
  expect split_utf8(bytes[..4], 1) fails CharacterTooLong { offset: 0, size: 2 }
  expect split_utf8([], 0) fails InvalidPacketSize { size: 0 }
}

test "valid bytes give the same parts as their text" {
  expect split_utf8(greeting, 18) == split(greeting, 18)
  expect split_utf8(greeting, 18, :full_parts) == split(greeting, 18, :full_parts)
  expect split_utf8([], 1) == []
}

test "refusals say what's wrong" {
  expect "{InvalidPacketSize { size: 0 }}" == "the packet size has to be at least 1, but is 0"
  expect "{CharacterTooLong { offset: 3, size: 13 }}"
    == "the visible character at byte 3 needs a packet of 13 bytes"
}
