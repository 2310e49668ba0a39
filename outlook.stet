// Looks a little way ahead of a character, to find where it's worth putting a window for it.
// Without this, the search would fill up with moves that no later character uses.
//
// A row is window_step code points, so a window is four rows. Four different windows hold any one
// character, and between them they cover seven rows, with the character's own in the middle.

import ./windows { Position, State, slot_count, window_step }

// How many of the next characters are looked at.
const lookahead = 32

// Bit i of `rows` is set if one of those characters is in row `first_row + i`.
pub type Outlook { first_row: Int, rows: u8 }

pub fn Outlook.new(char: Char, later: [Char]) -> Outlook {
  first_row = Int(char) / window_step - 3
  var rows = u8(0)
  for other in later.first_items(lookahead) {
    row = Int(other) / window_step - first_row
    if 0 <= row < 7 { rows |= u8(1) << row }
  }

  Outlook { first_row, rows }
}

// Visits each window for the character that would serve some later one, unless a window that the
// state already has, or another that's visited, would serve all the same ones.
pub inline fn Outlook.each_useful_position(self, state: State, visit: fn(Position)) {
  if @rows == 0 { return }

  // Of windows that look alike, the aligned one comes first, since most scripts are aligned too.
  aligned = -@first_row & 3
  for i in 0..4 {
    shift = (aligned + i) % 4
    served = @served_by(shift)
    var is_useful = served != 0 and @first_row + shift >= 0
    for j in 0..4 {
      rival = @served_by((aligned + j) % 4)
      if served & ~rival == 0 and (served != rival or j < i) { is_useful = false }
    }

    for slot in 0..slot_count {
      held = state.start(u8(slot)) / window_step - @first_row
      if 0 <= held < 4 and served & ~@served_by(held) == 0 { is_useful = false }
    }

    if is_useful { visit(u16(@first_row + shift)) }
  }
}

// The rows that are in use, of those in the window that starts `shift` rows after the first.
fn Outlook.served_by(self, shift: Int) -> u8 {
  require 0 <= shift < 4

  @rows & (u8(0b1111) << shift)
}
