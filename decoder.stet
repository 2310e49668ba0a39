// Reads a message back into its text, or finds its first fault.

part proofs/decoder

import ./codes { extend_prefix, meaning_of, read_code, verbatim_tag, word_at, word_of }
import ./utf8 { can_be_completed, first_fault, is_first_fault }
import ./windows { initial_state }

// Why a message can't be read. Each case has the offset of the faulty code in the message.
pub type Damaged = truncated(Size) | not_a_character(Size)

Damaged is Shown {
  fn text(self) -> Text {
    match self {
      :truncated(offset) => "the code at byte {offset} is cut short"
      :not_a_character(offset) => "the code at byte {offset} isn't a character"
    }
  }
}

pub fn decode(message: [u8]) -> Text fails Damaged {
  if message.first() == verbatim_tag {
    decode_verbatim(message[1..])
  } else {
    decode_codes(message)
  }
}

fn decode_verbatim(body: [u8]) -> Text fails Damaged {
  claim if fails problem { is_first_verbatim_damage(body, problem) }

  if body.utf8() is some(text) { return text }
  fault = first_fault(body)
  if fault == body.trim_partial_char().size { fail :truncated(fault + 1) }
  fail :not_a_character(fault + 1)
}

fn decode_codes(message: [u8]) -> Text fails Damaged {
  claim fails == (meaning_of(initial_state, message) is none)
  claim if succeeds and meaning_of(initial_state, message) is some(whole) {
    result.bytes == whole.text
  }

  claim if fails problem { is_first_code_damage(message, problem) }

  var text = "", state = initial_state
  var offset: Size = 0
  text.reserve(message.size * 3)
  while offset < message.size {
    invariant (meaning_of(initial_state, message) is none)
      == (meaning_of(state, message[offset..]) is none)
    invariant if meaning_of(initial_state, message) is some(whole)
        and meaning_of(state, message[offset..]) is some(rest) {
      whole.text == text.bytes + rest.text
    }

    invariant meaning_of(initial_state, message[..offset]) is some(done) and done.state == state

    code = read_code(state, word_at(message, offset))
    if code.size > message.size - offset { fail :truncated(offset) }
    text.push_char(code.char else fail :not_a_character(offset))
    proof extend_prefix(initial_state, message, offset, state)
    state = code.state
    offset += code.size
  }

  text
}
