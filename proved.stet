// Laws that involve both encoding and decoding. The package's users can't import this file.

import ./manyscript { decode, encode, encode_utf8 }
import ./meaning { cut_char_can_be_completed, cut_code_is_char }
import ./windows { initial_state }

// Decoding a text's message succeeds, and gives that text.
pub fn text_comes_back(text: Str) -> Bool {
  claim never panics
  claim terminates
  claim succeeds and result

  decode(encode(text)) == text
}

// The same goes for any bytes that encode_utf8 accepts.
pub fn accepted_bytes_come_back(bytes: [u8]) -> Bool {
  claim never panics
  claim terminates
  claim succeeds and result

  message = encode_utf8(bytes) catch _ { return true }
  decode(message).bytes == bytes
}

// A sound message that has only lost its end is never blamed for a code that isn't a character.
pub fn a_cut_is_called_a_cut(message: [u8], size: Size) -> Bool {
  require size <= message.size

  claim result

  _ = decode(message) catch _ { return true }
  _ = decode(message[..size]) catch problem {
    :not_a_character(offset) = problem else return true
    proof cut_code_is_char(initial_state, message, offset, size)
    proof cut_char_can_be_completed(message[1..], offset - 1, size - 1)
    return false
  }

  true
}
