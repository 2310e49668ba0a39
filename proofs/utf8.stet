// Where bytes stop being UTF-8, and whether that's only because they were cut short.

part of utf8

// Whether everything before an offset is valid UTF-8, and no valid character starts there.
pub spec fn is_first_fault(bytes: [u8], offset: Int) -> Bool {
  0 <= offset < bytes.size and is_utf8(bytes[..offset]) and not utf8_whole(bytes, offset)
}

// Whether more bytes could make these start with a character. Every range that UTF-8 allows for a
// later byte has 0x80 or 0xBF in it.
pub spec fn can_be_completed(bytes: [u8]) -> Bool {
  utf8_whole(bytes + [0x80, 0x80, 0x80], 0) or utf8_whole(bytes + [0xBF, 0xBF, 0xBF], 0)
}

// If valid UTF-8 is cut at `size`, what's left of a character can be completed.
pub proof fn cut_char_can_be_completed(bytes: [u8], offset: Int, size: Int) {
  claim if 0 <= offset < size <= bytes.size and is_utf8(bytes) and is_utf8(bytes[..offset]) {
    can_be_completed(bytes[offset..size])
  }

  if 0 <= offset < size <= bytes.size and is_utf8(bytes) and is_utf8(bytes[..offset]) {
    skip_valid_prefix(bytes, offset)
  }
}

proof fn skip_valid_prefix(bytes: [u8], offset: Int) {
  require 0 <= offset <= bytes.size, is_utf8(bytes), is_utf8(bytes[..offset])
  decreases offset

  claim is_utf8(bytes[offset..])

  if offset > 0 {
    width = utf8_width(bytes[0])
    skip_valid_prefix(bytes[width..], offset - width)
  }
}
