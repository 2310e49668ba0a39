// Decides where to cut a text, so that each part's message fits a packet.
//
// A message's size doesn't always grow with its text, since the planner is bounded and looks ahead.
// So the only way to know that some text fits is to encode it.

import unicode
import ./manyscript { CharacterTooLong, Part, encode }

// Visible character number i runs from `edges[i]` to `edges[i + 1]`.
type Splitter { text: Str, edges: List<Size>, packet_size: Int }

// The message for some visible characters, and the number of the one after them.
data Piece { message: List<u8>, end: Size }

pub fn split(text: Str, packet_size: Int) -> List<Part> fails CharacterTooLong {
  require packet_size >= 1

  splitter = Splitter { text, edges: edges_of(text), packet_size }
  var parts = List<Part>(), first: Size = 0
  while first < splitter.count() {
    Piece { message, end } = take splitter.next_piece(first)
    parts.push(Part { message, start: splitter.edges[first], end: splitter.edges[end] })
    first = end
  }

  parts
}

// Returns the offset of each visible character, and then the text's size.
fn edges_of(text: Str) -> List<Size> {
  var edges: List<Size> = [0], offset: Size = 0
  while offset < text.size {
    offset += unicode.first_graphemes(text[offset..], 1).size
    edges.push(offset)
  }

  edges
}

fn Splitter.count(self) -> Size { @edges.size - 1 }

fn Splitter.between(self, first: Size, end: Size) -> Str { @text[@edges[first]..@edges[end]] }

// Returns none if these visible characters don't fit a packet.
fn Splitter.piece(self, first: Size, end: Size) -> Piece? {
  text = @between(first, end)

  // A message is at least a quarter of its text's size, so a long text needn't be encoded.
  if text.size / 4 > @packet_size { return none }
  message = encode(text)
  if message.size <= @packet_size { Piece { message, end } } else { none }
}

fn Splitter.next_piece(self, first: Size) -> Piece fails CharacterTooLong {
  if @piece(first, @count()) is some(rest) { return rest }

  message = encode(@between(first, first + 1))
  if message.size > @packet_size {
    fail CharacterTooLong { offset: @edges[first], size: message.size }
  }

  @fill(first, Piece { message, end: first + 1 })
}

// Adds visible characters to a piece until it's full. All that are left mustn't fit.
fn Splitter.fill(self, first: Size, take piece: Piece) -> Piece {
  var full = piece
  loop { full = @piece(first, full.end + 1) else return full }
}
