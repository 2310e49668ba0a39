// The helpers that several files of tests share.

import manyscript { Part, decode, encode }
import ./plain_format { plain_decode }

// Returns the size of a text's message, once both decoders have read it back.
pub fn checked_size(text: Str) -> Int {
  message = encode(text)
  expect decode(message) == text
  expect plain_decode(message) == :text("{text}")
  expect message.size <= text.size + 1
  message.size
}

// Each part's text, as it's decoded without the others.
pub fn texts(parts: [Part]) -> List<Text> { parts.map(part => decode(part.message)) }

// Each part's text, its start and end, and its message's size.
pub fn described(parts: [Part]) -> List<(Text, Int, Int, Int)> {
  parts.map(part => (decode(part.message), Int(part.start), Int(part.end), Int(part.message.size)))
}
