// Makes a text's message, from the planner's turns and the writer's codes.

import ./codes { meaning_is_bounded, meaning_of, read_code, verbatim_tag, word_at }
import ./decoder { text_of }
import ./planner
import ./windows { initial_state }
import ./writer

pub fn encode(text: Str) -> List<u8> {
  claim result.size <= text.size + 1
  claim text.size <= 4 * result.size
  claim text_of(result) == some(text.bytes)
  claim never panics
  claim terminates

  message = codes_of(text)
  proof meaning_is_bounded(initial_state, message)
  if message.size <= text.size + 1 { message } else { concat([[verbatim_tag], text]) }
}

// Returns a text's codes, even if a verbatim message would be shorter.
fn codes_of(text: Str) -> List<u8> {
  claim meaning_of(initial_state, result) is some(meaning) and meaning.text == text.bytes

  writer.write(text, planner.plan(text)) catch _ {
    panic("the planner only takes turns that reach their characters")
  }
}

// Returns roughly how many bytes at the start of a text would fill a packet. It only affects the
// splitter's effort, and which cut is found if a part is full at several.
//
// Cutting a text short only changes what the planner does within its lookahead of the cut, and the
// paths before that are within its slack of each other. So the error has a limit that doesn't
// depend on the packet's size. A binary search would take more tries for a larger packet.
pub fn estimate_fitting_size(text: Str, packet_size: Int) -> Int {
  require packet_size >= 1

  claim never panics
  claim terminates

  // No code is shorter than a byte, so these are all the characters that could fit.
  codes = codes_of(text.first_chars(packet_size))
  var state = initial_state, size = 0
  var offset: Size = 0
  while offset < codes.size {
    invariant offset <= codes.size and meaning_of(state, codes[offset..]) is not none

    code = read_code(state, word_at(codes, offset))
    if code.size > packet_size - offset { break }
    size += (code.char else panic("the writer's codes are all characters")).utf8_size()
    state = code.state
    offset += code.size
  }

  // A verbatim message may hold more.
  max(size, packet_size - 1)
}
