// Codes short texts compactly, in any mixture of writing systems. FORMAT.md describes the bytes.

pub module

import ./codes { extend_prefix, meaning_is_bounded, meaning_of, read_code, verbatim_tag, word_of }
import ./parts { is_refusal, is_split, keeps_addresses }
import ./planner
import ./splitter
import ./utf8 { can_be_completed, first_fault, is_first_fault }
import ./windows { initial_state }
import ./writer

// Bytes that aren't UTF-8. Those before `offset` are valid, and no character starts there.
pub data InvalidText { offset: Size }

InvalidText is Shown {
  fn text(self) -> Text { "the text isn't valid UTF-8 at byte {@offset}" }
}

// Why a message can't be read. Each case has the offset of the faulty code in the message.
pub type Damaged = truncated(Size) | not_a_character(Size)

Damaged is Shown {
  fn text(self) -> Text {
    match self {
      :truncated(offset) => "the code at byte {offset} is cut short"
      :not_a_character(offset) => "the code at byte {offset} isn't a character"
    }
  }
}

// The message for the bytes of a text's UTF-8 from `start` up to, but not including, `end`.
pub data Part { message: List<u8>, start: Size, end: Size }

// To keep words whole, a part may give up as much as a third of its visible characters, or more to
// keep a web address whole. An address that's too long for a packet is still cut. Full parts ignore
// words and addresses, and take fewer packets.
pub type Cutting = whole_words | full_parts

// A packet size below 1.
pub data InvalidPacketSize { size: Int }

InvalidPacketSize is Shown {
  fn text(self) -> Text { "the packet size has to be at least 1, but is {@size}" }
}

// The visible character at `offset` would begin a part, but its own message takes `size` bytes,
// which is more than a packet.
pub data CharacterTooLong { offset: Size, size: Size }

CharacterTooLong is Shown {
  fn text(self) -> Text {
    "the visible character at byte {@offset} needs a packet of {@size} bytes"
  }
}

// Returns the message for a text. It's at most one byte longer than the text's UTF-8.
pub fn encode(text: Str) -> List<u8> {
  claim result.size <= text.size + 1
  claim text.size <= 4 * result.size
  claim text_of(result) == some(text.bytes)
  claim never panics
  claim terminates

  message = codes_of(text)
  proof meaning_is_bounded(initial_state, message)
  if message.size <= text.size + 1 { message } else { concat([[verbatim_tag], text]) }
}

// Returns a text's codes, even if a verbatim message would be shorter.
internal fn codes_of(text: Str) -> List<u8> {
  claim meaning_of(initial_state, result) is some(meaning) and meaning.text == text.bytes

  writer.write(text, planner.plan(text)) catch _ {
    panic("the planner only takes turns that reach their characters")
  }
}

// Like encode, for bytes that haven't been checked.
pub fn encode_utf8(bytes: [u8]) -> List<u8> fails InvalidText {
  claim never panics
  claim terminates
  claim fails == (not is_utf8(bytes))
  claim if fails InvalidText { offset } { is_first_fault(bytes, offset) }
  claim if succeeds {
    result.size <= bytes.size + 1 and text_of(result) == some(bytes)
  }

  if bytes.utf8() is some(text) { return encode(text) }
  fail InvalidText { offset: first_fault(bytes) }
}

// Returns the text of a message. There's no checksum, so only impossible codes are noticed.
// Pass exactly one message's bytes, since padding or a second message can silently give wrong text.
pub fn decode(message: [u8]) -> Text fails Damaged {
  claim never panics
  claim terminates
  claim text_of(message) == if succeeds { some(result.bytes) } else { none }
  claim if fails problem { is_first_damage(message, problem) }

  // A small message can't fill the reader's memory.
  claim if succeeds { result.size <= 4 * message.size }

  if message.first() == verbatim_tag {
    decode_verbatim(message[1..])
  } else {
    decode_codes(message)
  }
}

// Cuts a text between visible characters, into parts whose messages each fit a packet. Each has to
// be decoded by itself before the texts are joined, and none says where it comes in the order.
pub fn split(text: Str, packet_size: Int, cutting: Cutting = :whole_words) -> List<Part>
    fails InvalidPacketSize | CharacterTooLong {
  claim never panics
  claim terminates
  claim (fails InvalidPacketSize) == (packet_size < 1)
  claim if fails CharacterTooLong(refusal) { is_refusal(text, packet_size, refusal) }
  claim if succeeds { is_split(text, packet_size, result) }
  claim if succeeds and cutting is :whole_words { keeps_addresses(text, packet_size, result) }

  check_packet_size(packet_size)
  splitter.split(text, packet_size, cutting)
}

// Like split, for bytes that haven't been checked.
pub fn split_utf8(bytes: [u8], packet_size: Int, cutting: Cutting = :whole_words) -> List<Part>
    fails InvalidPacketSize | InvalidText | CharacterTooLong {
  claim never panics
  claim terminates
  claim (fails InvalidPacketSize) == (packet_size < 1)
  claim (fails InvalidText) == (packet_size >= 1 and not is_utf8(bytes))
  claim if fails InvalidText { offset } { is_first_fault(bytes, offset) }
  claim if fails CharacterTooLong(refusal) {
    bytes.utf8() is some(text) and is_refusal(text, packet_size, refusal)
  }

  claim if succeeds {
    bytes.utf8() is some(text) and is_split(text, packet_size, result)
  }

  claim if succeeds and cutting is :whole_words {
    bytes.utf8() is some(text) and keeps_addresses(text, packet_size, result)
  }

  check_packet_size(packet_size)
  text = bytes.utf8() else fail InvalidText { offset: first_fault(bytes) }
  splitter.split(text, packet_size, cutting)
}

fn check_packet_size(size: Int) fails InvalidPacketSize {
  if size < 1 { fail InvalidPacketSize { size } }
}

// The UTF-8 of the text that a message stands for, or none if it's damaged.
internal spec fn text_of(message: [u8]) -> [u8]? {
  if message.first() != verbatim_tag { return (try meaning_of(initial_state, message)).text }
  if is_utf8(message[1..]) { message[1..] } else { none }
}

// Whether a message is sound up to a failure's offset, and the code there has that fault.
spec fn is_first_damage(message: [u8], problem: Damaged) -> Bool {
  if message.first() == verbatim_tag {
    is_first_verbatim_damage(message[1..], problem)
  } else {
    is_first_code_damage(message, problem)
  }
}

spec fn is_first_code_damage(message: [u8], problem: Damaged) -> Bool {
  offset = offset_of(problem)
  if offset >= message.size { return false }
  before = meaning_of(initial_state, message[..offset]) else return false
  code = read_code(before.state, word_of(message[offset..]))
  is_whole = offset + code.size <= message.size
  match problem {
    :truncated(_) => not is_whole
    :not_a_character(_) => is_whole and code.char is none
  }
}

spec fn is_first_verbatim_damage(body: [u8], problem: Damaged) -> Bool {
  fault = offset_of(problem) - 1
  is_first_fault(body, fault) and (problem is :truncated(_)) == can_be_completed(body[fault..])
}

spec fn offset_of(problem: Damaged) -> Int {
  match problem {
    :truncated(offset) | :not_a_character(offset) => offset
  }
}

fn decode_verbatim(body: [u8]) -> Text fails Damaged {
  claim if fails problem { is_first_verbatim_damage(body, problem) }

  if body.utf8() is some(text) { return text }
  fault = first_fault(body)
  if fault == body.trim_partial_char().size { fail :truncated(fault + 1) }
  fail :not_a_character(fault + 1)
}

fn decode_codes(message: [u8]) -> Text fails Damaged {
  claim fails == (meaning_of(initial_state, message) is none)
  claim if succeeds and meaning_of(initial_state, message) is some(whole) {
    result.bytes == whole.text
  }

  claim if fails problem { is_first_code_damage(message, problem) }

  var text = "", state = initial_state
  var offset: Size = 0
  text.reserve(message.size * 3)
  while offset < message.size {
    invariant (meaning_of(initial_state, message) is none)
      == (meaning_of(state, message[offset..]) is none)
    invariant if meaning_of(initial_state, message) is some(whole)
        and meaning_of(state, message[offset..]) is some(rest) {
      whole.text == text.bytes + rest.text
    }

    invariant meaning_of(initial_state, message[..offset]) is some(done) and done.state == state

    code = read_code(state, word_at(message, offset))
    if code.size > message.size - offset { fail :truncated(offset) }
    text.push_char(code.char else fail :not_a_character(offset))
    proof extend_prefix(initial_state, message, offset, state)
    state = code.state
    offset += code.size
  }

  text
}

// Returns the four bytes at an offset, with zeros for any that are past the end.
internal fn word_at(message: [u8], offset: Size) -> u32 {
  require offset < message.size

  claim result == word_of(message[offset..])

  message.le32(offset) else u32.wrap(message[offset..].load_le64_padded())
}
