// A slow, plain reading of FORMAT.md, which shares nothing with the package.

pub data Model { windows: List<Int>, slot: Int, wide_start: Int? }

pub fn Model.new() -> Model {
  Model { windows: [0xA0, 0x400, 0x600, 0x900], slot: 0, wide_start: none }
}

pub const fixed_windows: List<Int> = """
  0000 0080 0100 0180 0200 0280 0300 1E80 0480 0680 0900 2000 2080 2100 3000 3080 3100 FF00
  2600 2680 2700 2B00 FE00 1F180 1F300 1F380 1F400 1F480 1F500 1F580 1F600 1F680 1F780 1F900
  1F980 1FA80
  """.words()
  .map(word => word.parse_digits(16) else panic("not hexadecimal"))

pub fn is_direct(byte: Int) -> Bool { byte is 0x09..=0x0D | 0x20..=0x7E }

pub fn Model.switch_to(edit self, slot: Int) {
  @slot = slot
  @wide_start = none
}

pub fn Model.move_to(edit self, start: Int) {
  @windows = [start, @windows[0], @windows[1], @windows[2]]
  @switch_to(0)
}

pub fn Model.widen_for(edit self, point: Int) {
  @slot = 0
  @wide_start = if point is 0x2C00..=0xABFF { 0x2C00 } else { 0xAC00 }
}

fn Model.code_size(self, first: Int) -> Int {
  match first {
    0x00..=0x03 | 0x0E..=0x1F => 2
    0x04 | 0x06 | 0x07 => 3
    0x05 | 0x08 => 4
    0x80..=0xFF if @wide_start is not none => 2
    else => 1
  }
}

fn Model.read_point(edit self, code: [u8]) -> Int? {
  first = Int(code[0])
  var n = 0
  for byte in reverse code[1..] { n = n * 256 + byte }
  (rest, offset) = (n / 128, n % 128)

  if is_direct(first) { return first }
  match first {
    0x00..=0x03 => {
      if rest == 1 { @switch_to(first) }
      @windows[first] + offset
    }
    0x04 | 0x05 => {
      @move_to(rest * 0x20)
      rest * 0x20 + offset
    }
    0x06 => {
      @widen_for(n)
      n
    }
    0x07 | 0x08 => n
    0x0E..=0x1F => fixed_windows[(first - 0x0E) * 2 + rest] + offset
    0x7F => none
    else => {
      start = @wide_start else return @windows[@slot] + first - 0x80
      point = start + (first - 0x80) * 0x100 + n
      if point > 0xFFFF { point - 0x10000 } else { point }
    }
  }
}

// A message's text, or else why a decoder has to refuse it, and at which offset.
pub type Verdict = text(Text) | truncated(Int) | not_a_character(Int)

pub fn plain_decode(message: [u8]) -> Verdict {
  if message.starts_with([0x7F]) { return read_verbatim(message) }

  var model = Model(), text = "", at = 0
  while at < message.size {
    code = message.slice(at, at + model.code_size(message[at])) else return :truncated(at)
    point = model.read_point(code) else return :not_a_character(at)
    text.push_char(Char.of(u32(point)) else return :not_a_character(at))
    at += code.size
  }

  :text(text)
}

fn read_verbatim(message: [u8]) -> Verdict {
  var text = "", at = 1
  while at < message.size {
    char = leading_char(message[at..]) else {
      return if can_be_completed(message[at..]) { :truncated(at) } else { :not_a_character(at) }
    }

    text.push_char(char)
    at += char.utf8_size()
  }

  :text(text)
}

fn leading_char(bytes: [u8]) -> Char? {
  for size in 1..=min(4, bytes.size) {
    if bytes[..size].utf8() is some(text) { return text.char_list()[0] }
  }

  none
}

// Whether more bytes could make these start with a character. Every range that UTF-8 allows for a
// later byte has 80 or BF in it, so only those two are tried.
fn can_be_completed(bytes: [u8]) -> Bool {
  [u8(0x80), 0xBF].any(filler => leading_char(concat([bytes, [filler; 3]])) is not none)
}

// Whether any series of codes gives these characters in at most `budget` bytes.
pub fn Model.can_fit(self, chars: [Char], budget: Int) -> Bool {
  if budget < chars.size { return false }
  char = chars.first() else return true
  @codes_for(Int(char)).any(((size, after)) => after.can_fit(chars[1..], budget - size))
}

// The size of each code for a character, and the state that it leads to.
fn Model.codes_for(self, point: Int) -> List<(Int, Model)> {
  var sizes: List<Int> = [if point <= 0xFFFF { 3 } else { 4 }]
  if is_direct(point) { sizes.push(1) }
  if (@windows + fixed_windows).any(start => start <= point < start + 128) { sizes.push(2) }
  match @wide_start {
    some(start) => if point <= 0xFFFF and (point - start).floor_mod(0x10000) < 0x8000 {
      sizes.push(2)
    }
    none => if 0 <= point - @windows[@slot] < 128 { sizes.push(1) }
  }

  var codes: List<(Int, Model)> = [(sizes.min() else panic("there's always a literal"), self)]
  for slot, start in @windows {
    var after = self
    after.switch_to(slot)
    if start <= point < start + 128 { codes.push((2, after)) }
  }

  for start in max(0, point - 127)..=point {
    if start % 0x20 != 0 { continue }
    var after = self
    after.move_to(start)
    codes.push((if start < 0x4000 { 3 } else { 4 }, after))
  }

  var widened = self
  widened.widen_for(point)
  if point <= 0xFFFF { codes.push((3, widened)) }
  codes
}
