// The code for one character, which takes one to four bytes. FORMAT.md lists the codes.
//
// A code is handled as a word, with its first byte lowest.

part proofs/codes

import ./windows {
  Position, Slot, State, fixed_starts, fixed_window_of, slot_count, wide_range_of, window_holds,
  window_size, window_step,
}

// The first bytes that aren't characters. Those from 0x00 to 0x03 name a slot.
const near_move_tag = 0x04
const far_move_tag = 0x05
const widen_tag = 0x06
const literal_tag = 0x07
const long_literal_tag = 0x08
const first_fixed_tag = 0x0E
pub const verbatim_tag = 0x7F

pub type CodeSize = Int where 1 <= it <= 4

// A near move has nine bits for its position.
const near_positions = 512
const near_move_size = 3
const far_move_size = 4

// What a character's code does to the state. To stay is to use the shortest code that leaves it
// alone, which may be a shift or a literal.
pub type Action = stay | switch(Slot) | move(Position) | widen

// A code, and the state after it.
pub data Code { word: u32, size: CodeSize, state: State }

// `char` is none if the code stands for no character.
pub data Reading { char: Char?, size: CodeSize, state: State }

// Whether a character's code is its own ASCII byte, in every mode.
pub fn is_direct(point: Int) -> Bool { 0x20 <= point <= 0x7E or 0x09 <= point <= 0x0D }

// Whether an action leads to a mode that has this character.
pub fn Action.reaches(self, state: State, point: Int) -> Bool {
  match self {
    :stay => true
    :switch(slot) => state.holds(slot, point)
    :move(position) => window_holds(Int(position) * window_step, point)
    :widen => point <= 0xFFFF
  }
}

pub fn move_size(position: Position) -> CodeSize {
  if position < near_positions { near_move_size } else { far_move_size }
}

pub inline fn write_code(state: State, char: Char, action: Action) -> Code {
  require action.reaches(state, Int(char))

  claim reads_back(state, result, char)
  claim result.state == action.applied(state, Int(char))
  claim if action is :stay { is_shortest(state, result, char) }
  claim if action is :move(_) and result.state.positions != state.positions {
    is_shortest(state, result, char)
  }

  point = Int(char)
  match action {
    :stay => staying_code(state, char)
    :switch(slot) => code(slot, 0x80 + point - state.start(slot), 2, state.with_mode(:narrow(slot)))
    :move(position) => {
      number = Int(position) * window_size + point - Int(position) * window_step
      size = move_size(position)
      tag = if size == near_move_size { near_move_tag } else { far_move_tag }
      code(tag, number, size, state.with_window(position))
    }
    :widen => code(widen_tag, point, 3, state.with_mode(:wide(wide_range_of(u16(point)))))
  }
}

inline fn staying_code(state: State, char: Char) -> Code {
  claim reads_back(state, result, char)
  claim is_shortest(state, result, char)

  point = Int(char)
  if is_direct(point) { return code(point, 0, 1, state) }

  match state.mode {
    :narrow(slot) => if state.holds(slot, point) {
      return code(0x80 + point - state.start(slot), 0, 1, state)
    }
    :wide(range) => if range.holds(point) {
      number = Int(u16(point) -% range.start)
      return code(0x80 + number / 256, number % 256, 2, state)
    }
  }

  if fixed_window_of(point) is some(window) {
    return code(
      first_fixed_tag + window / 2,
      window % 2 * window_size + point % window_size,
      2,
      state,
    )
  }

  for slot in 0..slot_count {
    if state.holds(u8(slot), point) { return code(slot, point - state.start(u8(slot)), 2, state) }
  }

  if point <= 0xFFFF {
    code(literal_tag, point, 3, state)
  } else {
    code(long_literal_tag, point, 4, state)
  }
}

fn code(first: Int, number: Int, size: CodeSize, state: State) -> Code {
  require 0 <= first < 256, 0 <= number < 1 << 24

  Code { word: u32(first + number * 256), size, state }
}

// Returns the four bytes at an offset, with zeros for any that are past the end.
pub fn word_at(message: [u8], offset: Size) -> u32 {
  require offset < message.size

  claim result == word_of(message[offset..])

  message.le32(offset) else u32.wrap(message[offset..].load_le64_padded())
}

// Reads the code at the start of a word, and ignores the bytes after it.
pub inline fn read_code(state: State, word: u32) -> Reading {
  claim never panics

  first = Int(word & 0xFF)
  if is_direct(first) { return reading(first, 1, state) }

  second = Int((word >> 8) & 0xFF)
  if first >= 0x80 {
    return match state.mode {
      :narrow(slot) => reading(state.start(slot) + first - 0x80, 1, state)
      :wide(range) => reading((range.start + (first - 0x80) * 256 + second) % 0x10000, 2, state)
    }
  }

  next_two = u16((word >> 8) & 0xFFFF)
  next_three = Int(word >> 8)
  offset = second % window_size
  match first {
    0..=3 => {
      slot = u8(first)
      after = if second >= 0x80 { state.with_mode(:narrow(slot)) } else { state }
      reading(state.start(slot) + offset, 2, after)
    }
    codes.near_move_tag => read_move(state, next_two, near_move_size)
    codes.far_move_tag => read_move(state, next_three, far_move_size)
    codes.widen_tag => reading(next_two, 3, state.with_mode(:wide(wide_range_of(next_two))))
    codes.literal_tag => reading(next_two, 3, state)
    codes.long_literal_tag => reading(next_three, 4, state)
    first_fixed_tag..=0x1F => {
      window = (first - first_fixed_tag) * 2 + second / window_size
      reading(Int(fixed_starts[window]) + offset, 2, state)
    }
    else => Reading { char: none, size: 1, state }
  }
}

fn read_move(state: State, number: Int, size: CodeSize) -> Reading {
  require 0 <= number < 1 << 24

  // A position that needs a seventeenth bit is far beyond the last character.
  position = u16.of(number / window_size) else return Reading { char: none, size, state }
  reading(Int(position) * window_step + number % window_size, size, state.with_window(position))
}

fn reading(point: Int, size: CodeSize, state: State) -> Reading {
  require 0 <= point < 1 << 32

  Reading { char: Char.of(u32(point)), size, state }
}
