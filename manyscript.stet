// Codes short texts compactly, in any mixture of writing systems. FORMAT.md describes the bytes.

pub module

import ./decoder { is_first_damage, text_of }
import ./encoder
import ./parts { is_refusal, is_split, keeps_addresses }
import ./splitter
import ./utf8 { first_fault, is_first_fault }

// Bytes that aren't UTF-8. Those before `offset` are valid, and no character starts there.
pub data InvalidText { offset: Size }

InvalidText is Shown {
  fn text(self) -> Text { "the text isn't valid UTF-8 at byte {@offset}" }
}

// Why a message can't be read: `:truncated(offset)` or `:not_a_character(offset)`, with the offset
// of the faulty code in the message.
pub type Damaged = decoder.Damaged

// A part of a split text. Its `message` is for the bytes of the text's UTF-8 from its `start` up
// to, but not including, its `end`.
pub type Part = parts.Part

// Either `:whole_words` or `:full_parts`. To keep words whole, a part may give up as much as a
// third of its visible characters, or more to keep a web address whole. An address that's too long
// for a packet is still cut. Full parts ignore words and addresses, and take fewer packets.
pub type Cutting = parts.Cutting

// A packet size below 1.
pub data InvalidPacketSize { size: Int }

InvalidPacketSize is Shown {
  fn text(self) -> Text { "the packet size has to be at least 1, but is {@size}" }
}

// The visible character at `offset` would begin a part, but its own message takes `size` bytes,
// which is more than a packet.
pub type CharacterTooLong = parts.CharacterTooLong

// Returns the message for a text. It's at most one byte longer than the text's UTF-8.
pub fn encode(text: Str) -> List<u8> {
  claim result.size <= text.size + 1
  claim text.size <= 4 * result.size
  claim text_of(result) == some(text.bytes)
  claim never panics
  claim terminates

  // The claims about a part's message name the encoder's function.
  claim result == encoder.encode(text)

  encoder.encode(text)
}

// Like encode, for bytes that haven't been checked.
pub fn encode_utf8(bytes: [u8]) -> List<u8> fails InvalidText {
  claim never panics
  claim terminates
  claim fails == (not is_utf8(bytes))
  claim if fails InvalidText { offset } { is_first_fault(bytes, offset) }
  claim if succeeds {
    result.size <= bytes.size + 1 and text_of(result) == some(bytes)
  }

  if bytes.utf8() is some(text) { return encode(text) }
  fail InvalidText { offset: first_fault(bytes) }
}

// Returns the text of a message. There's no checksum, so only impossible codes are noticed.
// Pass exactly one message's bytes, since padding or a second message can silently give wrong text.
pub fn decode(message: [u8]) -> Text fails Damaged {
  claim never panics
  claim terminates
  claim text_of(message) == if succeeds { some(result.bytes) } else { none }
  claim if fails problem { is_first_damage(message, problem) }

  // A small message can't fill the reader's memory.
  claim if succeeds { result.size <= 4 * message.size }

  decoder.decode(message)
}

// Cuts a text between visible characters, into parts whose messages each fit a packet. Each has to
// be decoded by itself before the texts are joined, and none says where it comes in the order.
pub fn split(text: Str, packet_size: Int, cutting: Cutting = :whole_words) -> List<Part>
    fails InvalidPacketSize | CharacterTooLong {
  claim never panics
  claim terminates
  claim (fails InvalidPacketSize) == (packet_size < 1)
  claim if fails CharacterTooLong(refusal) { is_refusal(text, packet_size, refusal) }
  claim if succeeds { is_split(text, packet_size, result) }
  claim if succeeds and cutting is :whole_words { keeps_addresses(text, packet_size, result) }

  check_packet_size(packet_size)
  splitter.split(text, packet_size, cutting)
}

// Like split, for bytes that haven't been checked.
pub fn split_utf8(bytes: [u8], packet_size: Int, cutting: Cutting = :whole_words) -> List<Part>
    fails InvalidPacketSize | InvalidText | CharacterTooLong {
  claim never panics
  claim terminates
  claim (fails InvalidPacketSize) == (packet_size < 1)
  claim (fails InvalidText) == (packet_size >= 1 and not is_utf8(bytes))
  claim if fails InvalidText { offset } { is_first_fault(bytes, offset) }
  claim if fails CharacterTooLong(refusal) {
    bytes.utf8() is some(text) and is_refusal(text, packet_size, refusal)
  }

  claim if succeeds {
    bytes.utf8() is some(text) and is_split(text, packet_size, result)
  }

  claim if succeeds and cutting is :whole_words {
    bytes.utf8() is some(text) and keeps_addresses(text, packet_size, result)
  }

  check_packet_size(packet_size)
  text = bytes.utf8() else fail InvalidText { offset: first_fault(bytes) }
  splitter.split(text, packet_size, cutting)
}

fn check_packet_size(size: Int) fails InvalidPacketSize {
  if size < 1 { fail InvalidPacketSize { size } }
}
