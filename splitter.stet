// Decides where to cut a text, so that each part's message fits a packet.
//
// A message's size doesn't always grow with its text, since the planner is bounded and looks ahead.
// So the only way to know that some text fits is to encode it. To keep those tries few, they start
// from an estimate of where the part is full.

part proofs/splitter

import ./decoder { text_of }
import ./encoder { encode, estimate_fitting_size }
import ./parts {
  CharacterTooLong, Cutting, Part, ends_address_at, has_scheme_at, is_address, is_refusal, is_split,
  is_too_long, keeps_addresses, spares_addresses,
}
import ./visible { are_edges, edges_of, is_separator }

// Visible character number i runs from `edges[i]` to `edges[i + 1]`. `in_address[i]` says whether a
// cut just before it is inside a web address. That list is empty for full parts, which ignore
// those.
type Splitter { text: Str, edges: List<Size>, in_address: List<Bool>, packet_size: Int }
  claim are_edges(@text, @edges), @packet_size >= 1

// The message for some visible characters, and the number of the one after them.
data Piece { message: List<u8>, end: Size }

pub fn split(text: Str, packet_size: Int, cutting: Cutting) -> List<Part> fails CharacterTooLong {
  require packet_size >= 1

  claim never panics
  claim terminates
  claim if succeeds { is_split(text, packet_size, result) }
  claim if succeeds and cutting is :whole_words { keeps_addresses(text, packet_size, result) }
  claim if fails refusal { is_refusal(text, packet_size, refusal) }

  edges = edges_of(text)
  in_address: List<Bool> = if cutting is :whole_words { mark_addresses(text, edges) } else { [] }
  splitter = Splitter { text, edges, in_address, packet_size }
  var parts = List<Part>(), first: Size = 0
  while first < splitter.count() {
    decreases splitter.count() - first
    invariant splitter.edges[first] == if parts.last() is some(last) { last.end } else { 0 }

    // A part only begins inside an address that's too long, so it may end inside that one too.
    invariant if cutting is :whole_words { splitter.may_cut(first) }

    Piece { message, end } = take splitter.next_piece(first, cutting)
    proof if cutting is :whole_words { splitter.cut_spares_addresses(end) }
    prove if cutting is :whole_words {
      spares_addresses(text, splitter.edges, packet_size, splitter.edges[end])
    }

    parts.push(Part { message, start: splitter.edges[first], end: splitter.edges[end] })
    first = end
  }

  parts
}

// Returns whether each edge is inside a web address.
fn mark_addresses(text: Str, edges: [Size]) -> List<Bool> {
  proved require are_edges(text, edges)

  claim never panics
  claim terminates
  claim are_marks(text, edges, result)

  var in_address = List.filled(edges.size, false)

  // Most texts have no address, and this is far quicker than the loop.
  if not text.contains("://") { return in_address }

  for i in 1..edges.size - 1 {
    // An address's "h" is the last byte of its visible character, since no "t" joins an "h". It
    // needn't be the first, since a sign such as U+0600 joins whatever letter follows it.
    if in_address[i - 1] or begins_address(text.bytes[edges[i] - 1..]) {
      in_address[i] = not ends_address(text[edges[i]..edges[i + 1]])
    }
  }

  in_address
}

fn begins_address(bytes: [u8]) -> Bool {
  bytes.starts_with_no_case_ascii("http://") or bytes.starts_with_no_case_ascii("https://")
}

fn ends_address(visible: Str) -> Bool {
  is_separator(visible) or visible.chars.any(char => char.is_space())
}

fn Splitter.count(self) -> Size { @edges.size - 1 }

fn Splitter.between(self, first: Size, end: Size) -> Str {
  require first < end < @edges.size

  @text[@edges[first]..@edges[end]]
}

// The test of the text's own size rules out nothing more, by encode's claims, but a proof can't
// suppose that a call returns if the code never makes it.
spec fn Splitter.fits(self, first: Size, end: Size) -> Bool {
  first < end < @edges.size
    and @between(first, end).size / 4 <= @packet_size
    and encode(@between(first, end)).size <= @packet_size
}

spec fn Splitter.holds(self, first: Size, piece: Piece) -> Bool {
  @fits(first, piece.end)
    and piece.message == encode(@between(first, piece.end))
    and text_of(piece.message) == some(@between(first, piece.end).bytes)
}

// Returns none if these visible characters don't fit a packet.
fn Splitter.piece(self, first: Size, end: Size) -> Piece? {
  require first < end < @edges.size

  claim (result is not none) == @fits(first, end)
  claim if result is some(piece) { piece.end == end and @holds(first, piece) }

  text = @between(first, end)

  // A message is at least a quarter of its text's size, so a long text needn't be encoded.
  if text.size / 4 > @packet_size { return none }
  message = encode(text)
  if message.size <= @packet_size { Piece { message, end } } else { none }
}

fn Splitter.next_piece(self, first: Size, cutting: Cutting) -> Piece fails CharacterTooLong {
  require first < @count()
  proved require if cutting is :whole_words {
    are_marks(@text, @edges, @in_address) and @may_cut(first)
  }

  claim never panics
  claim terminates
  claim if succeeds { @holds(first, result) }
  claim if succeeds and cutting is :whole_words { @may_cut(result.end) }
  claim if fails CharacterTooLong { offset, size } {
    offset == @edges[first]
      and size == encode(@between(first, first + 1)).size
      and size > @packet_size
  }

  if @piece(first, @count()) is some(rest) { return rest }

  size = encode(@between(first, first + 1)).size
  if size > @packet_size { fail CharacterTooLong { offset: @edges[first], size } }

  full = @full_piece(first)
  match cutting {
    :full_parts => full
    :whole_words => @keep_address_whole(first, @piece_of_words(first, full.end) else full)
  }
}

// Moves a cut that's inside a web address back to just before it, or to the nearest place before
// that which fits. The cut only stays inside an address that's too long for a packet.
fn Splitter.keep_address_whole(self, first: Size, take chosen: Piece) -> Piece {
  proved require @in_address.size == @edges.size, not @in_address[@count()], first < @count()
  proved require @holds(first, chosen), @fits(first, first + 1), @may_cut(first)

  claim never panics
  claim terminates
  claim @holds(first, result) and @may_cut(result.end)
  claim if not @in_address[chosen.end] { result == chosen }

  var piece = chosen
  while @in_address[piece.end] {
    decreases piece.end

    var start = piece.end
    while start > first and @in_address[start] { start -= 1 }

    // An earlier part has already cut this address.
    if @in_address[start] { break }

    // Moving back would leave nothing. But the whole address may fit, though less of it didn't.
    if start == first {
      var end = piece.end
      while @in_address[end] { end += 1 }
      return @piece(first, end) else piece
    }

    piece = @longest_piece(first, start)
  }

  piece
}

// Moves a cut back to just after the last separator. Returns none if there's no need, if it would
// give up more than a third of the visible characters, or if the shorter text doesn't fit.
fn Splitter.piece_of_words(self, first: Size, full_end: Size) -> Piece? {
  require first < full_end < @edges.size

  claim never panics
  claim terminates
  claim if result is some(piece) { @holds(first, piece) }

  var end = full_end
  while not is_separator(@between(end - 1, end)) {
    end -= 1
    if 3 * (full_end - end) > full_end - first { return none }
  }

  if end == full_end { none } else { @piece(first, end) }
}

fn Splitter.full_piece(self, first: Size) -> Piece {
  proved require first < @count(), @fits(first, first + 1), not @fits(first, @count())

  claim never panics
  claim terminates
  claim @holds(first, result) and result.end < @count() and not @fits(first, result.end + 1)

  start = @edges[first]
  estimate = estimate_fitting_size(@text[start..], @packet_size)
  var end = first + 1
  while end < @count() and @edges[end + 1] - start <= estimate { end += 1 }

  if take @piece(first, end) is some(fitting) {
    var full = fitting
    loop {
      decreases @count() - full.end

      full = @piece(first, full.end + 1) else return full
    }
  }

  @longest_piece(first, end - 1)
}

// Returns the longest piece that fits and ends no later than `limit`.
fn Splitter.longest_piece(self, first: Size, limit: Size) -> Piece {
  proved require first < limit <= @count(), @fits(first, first + 1)

  claim never panics
  claim terminates
  claim @holds(first, result) and result.end <= limit
  claim result.end == limit or not @fits(first, result.end + 1)

  var end = limit
  loop {
    decreases end

    if take @piece(first, end) is some(piece) { return piece }
    end -= 1
  }
}
