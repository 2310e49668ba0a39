// Looks a little way ahead of a character, to find where it's worth putting a window for it.
// Without this, the search would fill up with moves that no later character uses.
//
// A row is window_step code points, so a window is four rows. Four different windows hold any one
// character, and between them they cover seven rows, with the character's own in the middle.

import ./windows { Position, State, slot_count, window_step }

// How many of the next characters are looked at.
const lookahead = 32

// Bit i of `rows` is set if one of those characters is in row `first_row + i`.
pub type Outlook { first_row: Int, rows: Int }
  claim -3 <= @first_row < 0x11_0000 / window_step, 0 <= @rows < 128

pub spec fn Outlook.is_for(self, char: Char) -> Bool { @first_row == Int(char) / window_step - 3 }

pub fn Outlook.new(char: Char, later: [Char]) -> Outlook {
  claim never panics
  claim result.is_for(char)

  first_row = Int(char) / window_step - 3
  var rows = 0
  for other in later.first_items(lookahead) {
    row = Int(other) / window_step - first_row
    rows |= Int((row >= 0) & (row < 7)) << (row & 7)  // A branch here would be hard to predict.
  }

  Outlook { first_row, rows }
}

// Visits each window for the character that would serve some later one, unless a window that the
// state already has, or another that's visited, would serve all the same ones.
pub inline fn Outlook.each_useful_position(self, state: State, visit: fn(Position)) {
  var shifts = best_shifts[@rows * 4 + (-@first_row & 3)]
  while shifts != 0 {
    shift = shifts.trailing_zeros()
    shifts &= shifts - 1
    if @first_row + shift >= 0 and not @is_served(state, served_by(@rows, shift)) {
      visit(u16(@first_row + shift))
    }
  }
}

// Counts the rows of later characters that a state's mode codes in one byte, if it does so for this
// character too.
pub fn Outlook.count_served(self, state: State) -> Int {
  :narrow(slot) = state.mode else return 0
  shift = state.start(slot) / window_step - @first_row
  if 0 <= shift < 4 { served_by(@rows, shift).count_ones() } else { 0 }
}

// Whether one of the state's windows holds the character and all of these rows.
fn Outlook.is_served(self, state: State, wanted: Int) -> Bool {
  for slot in 0..slot_count {
    shift = state.start(u8(slot)) / window_step - @first_row
    if 0 <= shift < 4 and served_by(wanted, shift) == wanted { return true }
  }

  false
}

// A bit for each of the four windows that hold the character.
type Shifts = u8 where it < 16

const best_shifts: List<Shifts> = List.filled_by(128 * 4, i => find_best_shifts(i / 4, i % 4))

// Returns a bit for each window that serves some of the rows, and that no other one makes needless.
// `aligned` is the window that starts at a multiple of 128. It wins a tie, since most scripts start
// at one too.
fn find_best_shifts(rows: Int, aligned: Int) -> Shifts {
  order = [aligned, (aligned + 1) % 4, (aligned + 2) % 4, (aligned + 3) % 4]
  var shifts = u8(0)
  for rank, shift in order {
    served = served_by(rows, shift)
    var is_best = served != 0
    for rival_rank, rival_shift in order {
      rival = served_by(rows, rival_shift)
      if served & rival == served and (served != rival or rival_rank < rank) { is_best = false }
    }

    if is_best { shifts |= u8(1) << shift }
  }

  shifts
}

// Those of the rows that are in the window that starts `shift` rows after the first.
fn served_by(rows: Int, shift: Int) -> Int { rows & (0b1111 << shift) }
