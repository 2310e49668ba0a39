// Follows the alphabet that a text is being written in, across any symbols between its letters, so
// that the search can always keep a way to code those letters in one byte each.

import unicode
import ./codes { Action, move_size }
import ./windows { Position, Slot, State, row_count, slot_count, window_rows, window_step }

// The rows of the latest letters, going back for as long as one window could hold them all.
pub type Alphabet { first_row: Int, last_row: Int }
  claim 0 <= @first_row <= @last_row < row_count
  claim @last_row - @first_row < window_rows

// Returns the alphabet that's in use after one more character. A symbol leaves it as it was, and a
// character of a large script ends it.
pub fn alphabet_after(before: Alphabet?, char: Char) -> Alphabet? {
  claim never panics

  if before is some(known) and known.has(char) { return known }
  if is_of_large_script(char) { return none }
  if not is_letter(char) { return before }

  row = Int(char) / window_step
  if before is some(known) and known.last_row - window_rows < row < known.first_row + window_rows {
    return Alphabet { first_row: min(known.first_row, row), last_row: max(known.last_row, row) }
  }

  Alphabet { first_row: row, last_row: row }
}

// Whether a character is one of Han, Yi or Hangul's syllables.
pub fn is_of_large_script(char: Char) -> Bool {
  Int(char) is 0x3400..=0x4DBF | 0x4E00..=0xA48F | 0xAC00..=0xD7AF | 0x2_0000..=0x3_FFFF
}

// Unicode's letters in these ranges, such as º, ˇ, ℹ and ﾟ, are written as symbols.
fn is_letter(char: Char) -> Bool {
  unicode.is_letter(char)
    and Int(char) is not (0xA0..=0xBF | 0x2B0..=0x2FF | 0x2100..=0x214F | 0xFF9E..=0xFF9F)
}

fn Alphabet.has(self, char: Char) -> Bool { @first_row <= Int(char) / window_step <= @last_row }

// The plain way to code a character: enter the alphabet for a letter, and stay for anything else.
pub fn Alphabet.action_for(self, state: State, char: Char) -> Action {
  claim never panics
  claim result.reaches(state, Int(char))

  if not @has(char) or @is_mode_of(state) { return :stay }
  if @slot_in(state) is some(slot) { :switch(slot) } else { :move(@position()) }
}

// The bytes that it takes to enter the alphabet, beyond the one for a letter.
pub inline fn Alphabet.entry_fee(self, state: State) -> Int {
  if @is_mode_of(state) { return 0 }
  if @slot_in(state) is not none { 1 } else { move_size(@position()) - 1 }
}

pub inline fn Alphabet.is_mode_of(self, state: State) -> Bool {
  state.mode is :narrow(slot) and @is_in(state, slot)
}

inline fn Alphabet.slot_in(self, state: State) -> Slot? {
  for slot in 0..slot_count {
    if @is_in(state, u8(slot)) { return u8(slot) }
  }

  none
}

inline fn Alphabet.is_in(self, state: State, slot: Slot) -> Bool {
  @last_row - window_rows < state.start(slot) / window_step <= @first_row
}

// The window starts as near as it can to a multiple of 128, since most scripts start at one.
fn Alphabet.position(self) -> Position {
  u16(max(@first_row / window_rows * window_rows, @last_row - window_rows + 1))
}
