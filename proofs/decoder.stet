// What a message stands for, and what it means for a failure to name its first fault.

part of decoder

// The UTF-8 of the text that a message stands for, or none if it's damaged.
pub spec fn text_of(message: [u8]) -> [u8]? {
  if message.first() != verbatim_tag { return (try meaning_of(initial_state, message)).text }
  if is_utf8(message[1..]) { message[1..] } else { none }
}

// Whether a message is sound up to a failure's offset, and the code there has that fault.
pub spec fn is_first_damage(message: [u8], problem: Damaged) -> Bool {
  if message.first() == verbatim_tag {
    is_first_verbatim_damage(message[1..], problem)
  } else {
    is_first_code_damage(message, problem)
  }
}

spec fn is_first_code_damage(message: [u8], problem: Damaged) -> Bool {
  offset = offset_of(problem)
  if offset >= message.size { return false }
  before = meaning_of(initial_state, message[..offset]) else return false
  code = read_code(before.state, word_of(message[offset..]))
  is_whole = offset + code.size <= message.size
  match problem {
    :truncated(_) => not is_whole
    :not_a_character(_) => is_whole and code.char is none
  }
}

spec fn is_first_verbatim_damage(body: [u8], problem: Damaged) -> Bool {
  fault = offset_of(problem) - 1
  is_first_fault(body, fault) and (problem is :truncated(_)) == can_be_completed(body[fault..])
}

spec fn offset_of(problem: Damaged) -> Int {
  match problem {
    :truncated(offset) | :not_a_character(offset) => offset
  }
}
