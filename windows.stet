// The state that the writer and the reader of a message keep in step: where the movable windows
// are, and which of them, or which wide range, is in use. FORMAT.md describes it.

pub const window_size = 128
pub const window_step = 32
pub const slot_count = 4
pub const wide_size = 0x8000

// A row is window_step code points, and rows are numbered from U+0000.
pub const row_count = 0x11_0000 / window_step
pub const window_rows = window_size / window_step

pub type Slot = u8 where it < slot_count

// The row at which a window starts.
pub type Position = u16

// The Hangul range runs up to U+FFFF and carries on from U+0000.
pub table WideRange | start: u16 {
  han               | 0x2C00
  hangul            | 0xAC00
}

pub type Mode = narrow(Slot) | wide(WideRange)

// The four positions share one word, with slot 0 lowest, so a State fits in two registers.
pub data State { positions: u64, mode: Mode }

// Latin, Cyrillic, Arabic and Devanagari, at U+00A0, U+0400, U+0600 and U+0900.
pub const initial_state = State { positions: 0x0048_0030_0020_0005, mode: :narrow(0) }

// Returns the first code point of a slot's window.
pub fn State.start(self, slot: Slot) -> Int {
  Int((@positions >> (16 * slot)) & 0xFFFF) * window_step
}

pub fn State.holds(self, slot: Slot, point: Int) -> Bool { window_holds(@start(slot), point) }

pub fn State.has_window(self, start: Int) -> Bool {
  for slot in 0..slot_count {
    if @start(u8(slot)) == start { return true }
  }

  false
}

pub fn State.with_mode(self, mode: Mode) -> State { State { positions: @positions, mode } }

// Puts a window in slot 0 and makes it the mode. The oldest window drops out of the last slot.
pub fn State.with_window(self, position: Position) -> State {
  claim result.start(0) == Int(position) * window_step

  State { positions: (@positions <<% 16) | u64(position), mode: :narrow(0) }
}

pub fn window_holds(start: Int, point: Int) -> Bool {
  require 0 <= start < 1 << 21

  start <= point < start + window_size
}

pub fn WideRange.holds(self, point: Int) -> Bool {
  u16.of(point) is some(short) and wide_range_of(short) == self
}

pub fn wide_range_of(point: u16) -> WideRange {
  if WideRange.han.start <= point < WideRange.hangul.start { :han } else { :hangul }
}

// The windows that never move. Their order is part of the format.
pub const fixed_starts: [u32; 36] = [
  0x0000, 0x0080, 0x0100, 0x0180, 0x0200, 0x0280, 0x0300, 0x1E80, 0x0480, 0x0680, 0x0900, 0x2000,
  0x2080, 0x2100, 0x3000, 0x3080, 0x3100, 0xFF00, 0x2600, 0x2680, 0x2700, 0x2B00, 0xFE00, 0x1F180,
  0x1F300, 0x1F380, 0x1F400, 0x1F480, 0x1F500, 0x1F580, 0x1F600, 0x1F680, 0x1F780, 0x1F900,
  0x1F980, 0x1FA80,
]

pub type FixedWindow = u8 where it < 36

// For each run of 128 code points, up to the last fixed window, the fixed window that it is.
const fixed_by_run: List<FixedWindow?> = List.filled_by(0x20000 / window_size, run => {
  FixedWindow.of(try fixed_starts.find(u32(run * window_size)))
})

pub fn fixed_window_of(point: Int) -> FixedWindow? {
  claim if result is some(window) { fixed_starts[window] == point / window_size * window_size }
  claim if result is none {
    every start in fixed_starts { not (start <= point < start + window_size) }
  }

  try fixed_by_run.get(point / window_size)
}
