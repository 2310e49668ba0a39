// Laws that involve both encoding and decoding. The package's users can't import this file.

import ./codes { cut_code_is_char }
import ./manyscript { Cutting, decode, encode, encode_utf8, split }
import ./utf8 { cut_char_can_be_completed }
import ./windows { initial_state }

// Decoding a text's message succeeds, and gives that text.
pub fn text_comes_back(text: Str) -> Bool {
  claim never panics
  claim terminates
  claim succeeds and result

  decode(encode(text)) == text
}

// The same goes for any bytes that encode_utf8 accepts.
pub fn accepted_bytes_come_back(bytes: [u8]) -> Bool {
  claim never panics
  claim terminates
  claim succeeds and result

  message = encode_utf8(bytes) catch _ { return true }
  decode(message).bytes == bytes
}

// Decoding each part by itself succeeds, and gives its own bytes of the text. In order, those are
// the whole text.
pub fn parts_come_back(text: Str, packet_size: Int, cutting: Cutting) -> Bool {
  claim never panics
  claim terminates
  claim succeeds and result

  parts = split(text, packet_size, cutting) catch _ { return true }
  var received = List<u8>()
  for i, part in parts {
    invariant received == text.bytes[..if i == 0 { 0 } else { parts[i - 1].end }]

    own = decode(part.message)
    if own != text[part.start..part.end] { return false }
    received.extend(own)
  }

  received == text.bytes
}

// A sound message that has only lost its end is never blamed for a code that isn't a character.
pub fn a_cut_is_called_a_cut(message: [u8], size: Size) -> Bool {
  require size <= message.size

  claim result

  _ = decode(message) catch _ { return true }
  _ = decode(message[..size]) catch problem {
    :not_a_character(offset) = problem else return true
    proof cut_code_is_char(initial_state, message, offset, size)
    proof cut_char_can_be_completed(message[1..], offset - 1, size - 1)
    return false
  }

  true
}
