test "each kind of code decodes to the text that was worked out by hand" {
  expect decode([]) == ""
  expect decode("Hi!\r\n") == "Hi!\r\n"
  expect decode([0xC9]) == "é"
  expect decode([0x01, 0x34, 0xC9]) == "дé"  // A shift leaves the mode alone.
  expect decode([0x01, 0xB4, 0xB0]) == "да"  // A switch doesn't.
  expect decode([0x04, 0x31, 0x0E, 0xB2]) == "αβ"
  expect decode([0x05, 0x00, 0xD8, 0x07, 0x81]) == "😀😁"
  expect decode([0x06, 0x60, 0x4F, ' ', 0xAD, 0x7D]) == "你 好"
  expect decode([0x06, 0x00, 0xAC, 0x80, 0x01, 0xD8, 0x34]) == "가각д"
  expect decode([0x07, 0x60, 0x4F, 0xC9]) == "你é"
  expect decode([0x08, 0xFF, 0xFF, 0x10]) == "\u{10FFFF}"
  expect decode([0x0E, 0x00, 0x13, 0x8D, 0x1D, 0x02]) == "\u{0}\u{200D}😂"
  expect decode([0x7F, 0x00, 0xC3, 0xA9]) == "\u{0}é"
}

test "a leading 7F marks a verbatim message, and isn't part of its text" {
  expect decode([0x7F]) == ""
  expect decode([0x7F, 0x7F]) == "\u{7F}"
  expect decode([0x0E, 0x7F]) == "\u{7F}"
}

test "a move drops the oldest window, and keeps the other three" {
  expect decode([0x04, 0x31, 0x0E, 0x01, 0x49, 0x02, 0x34, 0x03, 0x28]) == "αéдب"
}

test "a damaged message is refused, with the offset of the faulty code" {
  expect decode(['a', each(0x00, 0x04, 0x05, 0x06, 0x07, 0x08, 0x1F)]) fails :truncated(1)
  expect decode([0x06, 0x60, 0x4F, 0xAD]) fails :truncated(3)
  expect decode([0x08, 0x00, 0xD8]) fails :truncated(0)
  expect decode(['a', 0x7F]) fails :not_a_character(1)
  expect decode(['a', 0x07, 0x00, 0xD8]) fails :not_a_character(1)
  expect decode([0x06, 0x00, 0xAC, 0xAC, 0x00]) fails :not_a_character(3)
  expect decode([0x08, 0x00, 0x00, 0x11]) fails :not_a_character(0)
  expect decode([0x05, 0x41, 0x00, 0x80]) fails :not_a_character(0)
  expect decode([0x7F, 'a', 0xFF, 'b']) fails :not_a_character(2)
  expect decode([0x7F, 'a', 0xE4, 0xBD]) fails :truncated(2)
}
