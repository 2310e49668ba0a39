// Where texts with web addresses are cut, in cases that were worked by hand.

import manyscript { split, split_utf8 }
import ./helpers { described, texts }
import ./plain_splitting { white_space }

const photos = "Photos: https://pics.example/a7Kq2 enjoy"

test "a cut inside a web address moves back to just before it, however much that gives up" {
  expect described(split(photos, 30))
    == [("Photos: ", 0, 8, 8), ("https://pics.example/a7Kq2 ", 8, 35, 27), ("enjoy", 35, 40, 5)]
  expect described(split("a http://a.example/1 http://b.example/22 z", 19)) == [
    ("a ", 0, 2, 2),
    ("http://a.example/1 ", 2, 21, 19),
    ("http://b.example/22", 21, 40, 19),
    (" z", 40, 42, 2),
  ]
  expect texts(split("a http://a.example/1", 19)) == ["a ", "http://a.example/1"]
  expect split_utf8(photos, 30) == split(photos, 30)
}

test "full parts ignore addresses" {
  expect described(split(photos, 30, :full_parts))
    == [("Photos: https://pics.example/a", 0, 30, 30), ("7Kq2 enjoy", 30, 40, 10)]
}

test "a cut just before or just after an address isn't inside it" {
  expect described(split(photos, 34))
    == [("Photos: https://pics.example/a7Kq2", 0, 34, 34), (" enjoy", 34, 40, 6)]
  expect described(split(photos, 40)) == [("{photos}", 0, 40, 40)]
  expect texts(split("abcdefghijhttp://a.b", 10)) == ["abcdefghij", "http://a.b"]
}

test "an address may begin with small or capital letters" {
  expect described(split("Фото тут: Https://pics.example/море Цілую!", 32)) == [
    ("Фото тут: ", 0, 17, 11),
    ("Https://pics.example/море ", 17, 47, 27),
    ("Цілую!", 47, 58, 7),
  ]

  address = "{each("HTTP", "HTTPS", "hTtP", "httpS")}://a.example"
  expect texts(split("See {address}", 17)) == ["See ", address]
}

test "an address may begin straight after a letter or a bracket" {
  expect described(split("照片在这里请看一下http://a.example/7。明天见", 22)) == [
    ("照片在这里请看一下", 0, 27, 19),
    ("http://a.example/7。", 27, 48, 20),
    ("明天见", 48, 57, 7),
  ]
  expect described(split("Photos (http://a.example/7) now", 21))
    == [("Photos (", 0, 8, 8), ("http://a.example/7) ", 8, 28, 20), ("now", 28, 31, 3)]
}

test "a cut before an address still goes to a separator that's near enough" {
  expect described(split("See the photos (http://a.example/7) now", 21))
    == [("See the photos ", 0, 15, 15), ("(http://a.example/7) ", 15, 36, 21), ("now", 36, 39, 3)]
}

test "a full stop after a link is part of the address" {
  text = "See http://a.example/1. Bye"
  expect described(split(text, 22))
    == [("See ", 0, 4, 4), ("http://a.example/1. ", 4, 24, 20), ("Bye", 24, 27, 3)]
  expect described(split(text, 23)) == [("See http://a.example/1.", 0, 23, 23), (" Bye", 23, 27, 4)]
}

test "http:// is an address even with nothing after it" {
  expect described(split("ab http://", 8)) == [("ab ", 0, 3, 3), ("http://", 3, 10, 7)]
  expect described(split("ab http:/x", 8)) == [("ab http:", 0, 8, 8), ("/x", 8, 10, 2)]
}

test "an address within another belongs to it" {
  expect described(split("Go http://a.example/?u=http://b.example/1 ok", 40))
    == [("Go ", 0, 3, 3), ("http://a.example/?u=http://b.example/1 ", 3, 42, 39), ("ok", 42, 44, 2)]
}

test "a link that doesn't begin with http:// or https:// isn't an address" {
  expect described(split("Photos: www.pics.example/a7Kq2xyz enjoy", 30))
    == [("Photos: www.pics.example/a7Kq2", 0, 30, 30), ("xyz enjoy", 30, 39, 9)]
  expect described(split("Photos: https:/pics.example/a7Kq2 enjoy", 30))
    == [("Photos: https:/pics.example/a7", 0, 30, 30), ("Kq2 enjoy", 30, 39, 9)]

  text = "See {each("ftp://", "httpſ://", "ｈttp://", "h\u{301}ttp://", "http:")}a.example/a7Kq2"
  expect split(text, 20) == split(text, 20, :full_parts)
}

test "an address runs on past a separator that has a mark, unless it's a space" {
  expect texts(split("See http://a。\u{301}bcdef", 18)) == ["See ", "http://a。\u{301}bcdef"]
  expect texts(split("See http://a \u{301}bcdef", 18)) == ["See http://a \u{301}bcd", "ef"]
}

const first_link = "http://a.example/1"
const second_link = "http://b.example/2"

test "any kind of space ends an address, so the link after it stays whole" {
  (space, end, size) = each(("\u{3000}", 21, 20), ("\u{A0}", 20, 19), (" \u{200C}", 22, 21))
  expect described(split(first_link + space + second_link, 24))
    == [(first_link + space, 0, end, size), ("{second_link}", end, end + 18, 18)]

  expect described(split("{first_link}\u{3000}{second_link}", 24, :full_parts))
    == [("{first_link}\u{3000}http", 0, 25, 24), ("://b.example/2", 25, 39, 14)]
}

test "a line separator ends an address, but a zero-width space isn't white space" {
  expect described(split("{first_link}\u{2028}{second_link}", 24))
    == [("{first_link}\u{2028}", 0, 21, 20), ("{second_link}", 21, 39, 18)]
  expect described(split("{first_link}\u{200B}{second_link}", 24))
    == [("{first_link}\u{200B}http", 0, 25, 24), ("://b.example/2", 25, 39, 14)]
}

test "the space that ends an address isn't part of it, and nor is the text after that" {
  expect described(split("Go {first_link}\u{A0}see", 21))
    == [("Go {first_link}", 0, 21, 21), ("\u{A0}see", 21, 26, 4)]
  expect described(split("See {first_link}\u{3000}照片在这里请看一下", 31))
    == [("See {first_link}\u{3000}照片在", 0, 34, 31), ("这里请看一下", 34, 52, 13)]
}

test "a cut doesn't move back to a no-break space to keep a word whole" {
  expect described(split("Hello there\u{A0}friend", 15))
    == [("Hello there\u{A0}fri", 0, 16, 15), ("end", 16, 19, 3)]
}

test "an ASCII comma doesn't end an address, but an ideographic one does" {
  expect described(split("{first_link},{second_link}", 24))
    == [("{first_link},http:", 0, 24, 24), ("//b.example/2", 24, 37, 13)]
  expect described(split("See https://ja.example/wiki/春、夏 ok", 33))
    == [("See https://ja.example/wiki/春、", 0, 34, 33), ("夏 ok", 34, 40, 6)]
}

test "an address that's too long for a packet begins a part, and is then cut like other text" {
  expect texts(split(photos, 20)) == ["Photos: ", "https://pics.example", "/a7Kq2 enjoy"]
  expect texts(split("a http://b", 1)).join("|") == "a| |h|t|t|p|:|/|/|b"

  // Its rest doesn't move back to an address within it, but does for the next one.
  expect texts(split("http://a.example/?u=http://b.example/1 http://c.example", 16))
    == ["http://a.example", "/?u=http://b.exa", "mple/1 ", "http://c.example"]
}

test "a sign that joins an address's first letter stays with it" {
  expect texts(split("See:\u{600}http://a.example", 20)) == ["See:", "\u{600}http://a.example"]
}

// This knows where the links are because it wrote them, and not from the plain version of the
// rules.
test "a link that fits a packet arrives in one part, whichever kind of space is around it" {
  space = each("", "\u{600}") + "{each(white_space)}" + each("", "\u{200C}", "\u{301}")
  links = ["http://a.example/1", "https://b.example/море", "http://c.example/照片"]
  text = "见{space}{links.join(space)}{space}见见"
  for packet_size in 23..60 {
    received = texts(split(text, packet_size))
    for link in links { expect received.any(words => words.contains(link)) }
  }
}
