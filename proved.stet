// Laws that involve both encoding and decoding. The package's users can't import this file.

import ./manyscript { decode, encode, encode_utf8 }

// Decoding a text's message succeeds, and gives that text.
pub fn text_comes_back(text: Str) -> Bool {
  claim succeeds and result

  decode(encode(text)) == text
}

// The same goes for any bytes that encode_utf8 accepts.
pub fn accepted_bytes_come_back(bytes: [u8]) -> Bool {
  claim succeeds and result

  message = encode_utf8(bytes) catch _ { return true }
  decode(message).bytes == bytes
}
