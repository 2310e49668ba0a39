// Looks a little way ahead of a character, to find where it's worth putting a window for it.
// Without this, the search would fill up with moves that no later character uses.

part proofs/outlook

import ./windows { Position, State, row_count, slot_count, window_rows, window_step }

// How many of the next characters are looked at.
const lookahead = 32

// A window that holds a character reaches at most this many rows to either side of that one's own.
const reach = window_rows - 1

// The rows that such windows cover between them, with the character's own in the middle. A window's
// shift is how many rows after the first of these it starts.
const span = reach + 1 + reach

// A bit for each of a window's rows.
const window_mask = (1 << window_rows) - 1

// Bit i of `rows` is set if one of those characters is in row `first_row + i`.
pub type Outlook { first_row: Int, rows: Int }
  claim -reach <= @first_row < row_count, 0 <= @rows < 1 << span

pub fn Outlook.new(char: Char, later: [Char]) -> Outlook {
  claim never panics
  claim result.is_for(char)

  first_row = Int(char) / window_step - reach
  var rows = 0
  for other in later.first_items(lookahead) {
    row = Int(other) / window_step - first_row

    // A branch here would be hard to predict. The mask only changes a row that adds no bit.
    rows |= Int((row >= 0) & (row < span)) << (row & span)
  }

  Outlook { first_row, rows }
}

// Visits each window for the character that would serve some later one, unless a window that the
// state already has, or another that's visited, would serve all the same ones.
pub inline fn Outlook.each_useful_position(self, state: State, visit: fn(Position)) {
  var shifts = best_shifts[@rows * window_rows + (-@first_row & reach)]
  while shifts != 0 {
    shift = shifts.trailing_zeros()
    shifts &= shifts - 1
    if @first_row + shift >= 0 and not @is_served(state, served_by(@rows, shift)) {
      visit(u16(@first_row + shift))
    }
  }
}

// Counts the rows of later characters that a state's mode codes in one byte, if it does so for this
// character too.
pub fn Outlook.count_served(self, state: State) -> Int {
  :narrow(slot) = state.mode else return 0
  shift = state.start(slot) / window_step - @first_row
  if 0 <= shift <= reach { served_by(@rows, shift).count_ones() } else { 0 }
}

// Whether one of the state's windows holds the character and all of these rows.
fn Outlook.is_served(self, state: State, wanted: Int) -> Bool {
  for slot in 0..slot_count {
    shift = state.start(u8(slot)) / window_step - @first_row
    if 0 <= shift <= reach and served_by(wanted, shift) == wanted { return true }
  }

  false
}

// A bit for each of the windows that hold the character.
type Shifts = u8 where it < 1 << window_rows

// Indexed by an outlook's rows, and then by the shift of its aligned window.
const best_shifts: List<Shifts> = List.filled_by((1 << span) * window_rows, i => {
  find_best_shifts(i / window_rows, i % window_rows)
})

// Returns a bit for each window that serves some of the rows, and that no other one makes needless.
// `aligned` is the window that starts at a multiple of 128. It wins a tie, since most scripts start
// at one too.
fn find_best_shifts(rows: Int, aligned: Int) -> Shifts {
  order = List.filled_by(window_rows, i => (aligned + i) % window_rows)
  var shifts = u8(0)
  for rank, shift in order {
    served = served_by(rows, shift)
    var is_best = served != 0
    for rival_rank, rival_shift in order {
      rival = served_by(rows, rival_shift)
      if served & rival == served and (served != rival or rival_rank < rank) { is_best = false }
    }

    if is_best { shifts |= u8(1) << shift }
  }

  shifts
}

// Those of the rows that are in the window that starts `shift` rows after the first.
fn served_by(rows: Int, shift: Int) -> Int { rows & (window_mask << shift) }
