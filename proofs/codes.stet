// What a code, and a series of codes, stands for, and the lemmas behind the round trip and the
// decoder's failures. The writer and the decoder are each proved against meaning_of.

part of codes

// The state after an action that reaches its character.
pub spec fn Action.applied(self, state: State, point: Int) -> State {
  match self {
    :stay => state
    :switch(slot) => state.with_mode(:narrow(slot))
    :move(position) => state.with_window(position)
    :widen => state.with_mode(:wide(wide_range_of(u16.wrap(point))))
  }
}

// Whether a reader in the same state gets this character from a code, and stays in step.
pub spec fn reads_back(state: State, code: Code, char: Char) -> Bool {
  read_code(state, code.word) == Reading { char, size: code.size, state: code.state }
}

// Whether no shorter code gives this character and leads to the same state.
pub spec fn is_shortest(state: State, code: Code, char: Char) -> Bool {
  every word: u32 {
    other = read_code(state, word)
    if other.char == char and other.state == code.state { code.size <= other.size }
  }
}

// A text in UTF-8, and the state after its last character.
pub spec data Meaning { text: List<u8>, state: State }

// Returns none if a code is cut short or isn't a character.
pub spec fn meaning_of(state: State, bytes: [u8]) -> Meaning? {
  decreases bytes.size

  if bytes.size == 0 { return Meaning { text: [], state } }
  code = read_code(state, word_of(bytes))
  if code.size > bytes.size { return none }
  char = try code.char
  rest = try meaning_of(code.state, bytes[code.size..])
  Meaning { text: utf8_of(Int(char)) + rest.text, state: rest.state }
}

// The first four bytes, lowest first, with zeros for any that are missing.
pub spec fn word_of(bytes: [u8]) -> u32 {
  u32(
    byte_at(bytes, 0)
      + byte_at(bytes, 1) * 0x100
      + byte_at(bytes, 2) * 0x1_0000
      + byte_at(bytes, 3) * 0x100_0000
  )
}

spec fn byte_at(bytes: [u8], i: Int) -> Int {
  if 0 <= i < bytes.size { bytes[i] } else { 0 }
}

pub spec fn bytes_of(word: u32) -> [u8] {
  [u8.wrap(word), u8.wrap(word >> 8), u8.wrap(word >> 16), u8.wrap(word >> 24)]
}

spec fn low_bytes(word: u32, count: CodeSize) -> Int {
  match count {
    1 => word % 0x100
    2 => word % 0x1_0000
    3 => word % 0x100_0000
    else => word
  }
}

proof fn later_bytes_are_ignored(state: State, word: u32, other: u32) {
  require low_bytes(word, read_code(state, word).size)
    == low_bytes(other, read_code(state, word).size)

  claim read_code(state, other) == read_code(state, word)
}

// Each code has at least one byte, and its character at most four.
pub proof fn meaning_is_bounded(state: State, bytes: [u8]) {
  decreases bytes.size

  claim if meaning_of(state, bytes) is some(meaning) { meaning.text.size <= 4 * bytes.size }

  code = read_code(state, word_of(bytes))
  if code.size <= bytes.size { meaning_is_bounded(code.state, bytes[code.size..]) }
}

// Codes that follow a whole message are read from the state that it ends in.
proof fn meanings_join(state: State, front: [u8], back: [u8]) {
  decreases front.size

  claim if meaning_of(state, front) is some(first)
      and meaning_of(first.state, back) is some(second) {
    meaning_of(state, front + back)
      == Meaning { text: first.text + second.text, state: second.state }
  }

  if front.size > 0 {
    code = read_code(state, word_of(front))
    if code.size <= front.size {
      later_bytes_are_ignored(state, word_of(front), word_of(front + back))
      meanings_join(code.state, front[code.size..], back)
    }
  }
}

pub proof fn append_code(start: State, message: [u8], state: State, char: Char, code: Code) {
  require reads_back(state, code, char)

  claim if meaning_of(start, message) is some(before) and before.state == state {
    meaning_of(start, message + bytes_of(code.word)[..code.size])
      == Meaning { text: before.text + utf8_of(Int(char)), state: code.state }
  }

  bytes = bytes_of(code.word)[..code.size]
  later_bytes_are_ignored(state, code.word, word_of(bytes))
  prove meaning_of(state, bytes) == Meaning { text: utf8_of(Int(char)), state: code.state }
  meanings_join(start, message, bytes)
}

pub proof fn append_direct(start: State, message: [u8], state: State, char: Char) {
  require is_direct(Int(char))

  claim if meaning_of(start, message) is some(before) and before.state == state {
    meaning_of(start, message + [u8(Int(char))])
      == Meaning { text: before.text + utf8_of(Int(char)), state }
  }

  meanings_join(start, message, [u8(Int(char))])
}

// A sound part of a message is still sound with the next code, if that's whole and is a character.
pub proof fn extend_prefix(start: State, message: [u8], offset: Int, state: State) {
  require 0 <= offset < message.size
  require meaning_of(start, message[..offset]) is some(before) and before.state == state

  spec code = read_code(state, word_of(message[offset..]))
  claim if offset + code.size <= message.size and code.char is not none {
    meaning_of(start, message[..offset + code.size]) is some(after) and after.state == code.state
  }

  if offset + code.size <= message.size and code.char is not none {
    bytes = message[offset..offset + code.size]
    later_bytes_are_ignored(state, word_of(message[offset..]), word_of(bytes))
    meanings_join(start, message[..offset], bytes)
  }
}

// What follows a sound part of a sound message is sound too.
proof fn meanings_split(state: State, message: [u8], offset: Int) {
  require 0 <= offset <= message.size
  decreases offset

  claim if meaning_of(state, message) is not none
      and meaning_of(state, message[..offset]) is some(before) {
    meaning_of(before.state, message[offset..]) is not none
  }

  if offset > 0 {
    code = read_code(state, word_of(message[..offset]))
    if code.size <= offset {
      later_bytes_are_ignored(state, word_of(message[..offset]), word_of(message))
      meanings_split(code.state, message[code.size..], offset - code.size)
    }
  }
}

// If a sound message is cut at `size`, a code that's still whole is still a character.
pub proof fn cut_code_is_char(start: State, message: [u8], offset: Int, size: Int) {
  require 0 <= offset < size <= message.size

  claim if meaning_of(start, message) is not none
      and meaning_of(start, message[..offset]) is some(before) {
    code = read_code(before.state, word_of(message[offset..size]))
    offset + code.size > size or code.char is not none
  }

  meanings_split(start, message, offset)
  if meaning_of(start, message[..offset]) is some(before) {
    if offset + read_code(before.state, word_of(message[offset..size])).size <= size {
      later_bytes_are_ignored(
        before.state,
        word_of(message[offset..size]),
        word_of(message[offset..]),
      )
    }
  }
}
