import manyscript { InvalidText, decode, encode, encode_utf8 }
import ./helpers { checked_size }

test "any text comes back, from a message that's at most a byte longer" (text: Text) {
  _ = checked_size(text)
}

test "marks, joiners and unusual characters are left as they were" {
  _ = checked_size(
    each(
      "",
      "\u{0}",
      "\u{7F}",
      "\u{7F}abc",
      "\u{FEFF}a\u{FEFF}",
      "\u{FFFD}\u{FFFE}\u{FFFF}",
      "\r\n\n\r",
      "\u{D7FF}\u{E000}\u{10FFFF}",
      "\u{E9} e\u{301}",
      "q\u{307}\u{323} q\u{323}\u{307}",
      "👨\u{200D}👩\u{200D}👧 ❤\u{FE0F}",
      "می\u{200C}خواهم",
      "ශ්\u{200D}රී",
      "\u{1112}\u{1161}\u{11AB} 한",
      "\u{202E}abc\u{202C}",
      "🏴\u{E0067}\u{E0062}\u{E0073}\u{E0063}\u{E0074}\u{E007F}",
    )
  )
}

test "plain ASCII is its own message" {
  expect encode("Home on the 12th.\r\n\tLove, Jo") == "Home on the 12th.\r\n\tLove, Jo".bytes
}

test "a text whose codes would be too long is sent verbatim" {
  expect encode("\u{1}") == [0x0E, 0x01]
  expect encode("\u{1}\u{2}") == [0x7F, 0x01, 0x02]
}

test "invalid text is refused, with the offset of its first fault" {
  faults: List<List<u8>> = [
    [0x80],
    [0xFF],
    [0xC3],
    [0xC3, 'a'],
    [0xE4, 0xBD],
    [0xF0, 0x9F, 0x98],
    // Longer than they need to be
    [0xC0, 0x80],
    [0xE0, 0x9F, 0xBF],
    [0xF0, 0x8F, 0xBF, 0xBF],
    // Surrogates
    [0xED, 0xA0, 0x80],
    [0xED, 0xA0, 0xBD, 0xED, 0xB8, 0x80],
    [0xF4, 0x90, 0x80, 0x80],  // Above U+10FFFF
  ]

  for fault in faults {
    expect encode_utf8(fault) fails InvalidText { offset: 0 }
    expect encode_utf8(concat(["aд你", fault, "b", fault])) fails InvalidText { offset: 6 }
  }
}

test "valid bytes give the same message as their text" (text: Text) {
  expect encode_utf8(text) == encode(text)
}

test "a failure to encode or decode says where the fault is" {
  expect "{InvalidText { offset: 6 }}" == "the text isn't valid UTF-8 at byte 6"
  expect (decode(['a', 0x04]) catch e { "{e}" }) == "the code at byte 1 is cut short"
  expect (decode(['a', 0x7F]) catch e { "{e}" }) == "the code at byte 1 isn't a character"
}
