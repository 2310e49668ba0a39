// Tells the characters of large scripts from the rest.

// Whether a character is one of Han, Yi or Hangul's syllables.
pub fn is_of_large_script(char: Char) -> Bool {
  Int(char) is 0x3400..=0x4DBF | 0x4E00..=0xA48F | 0xAC00..=0xD7AF | 0x2_0000..=0x3_FFFF
}
