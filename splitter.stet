// Decides where to cut a text, so that each part's message fits a packet.
//
// A message's size doesn't always grow with its text, since the planner is bounded and looks ahead.
// So the only way to know that some text fits is to encode it. To keep those tries few, they start
// from an estimate of where the part is full.

part proofs/splitter

import ./addresses {
  Address, address_around, addresses_in, are_addresses_before, are_in_order, ending_after,
  is_address,
}
import ./decoder { text_of }
import ./encoder { encode, estimate_fitting_size }
import ./parts {
  CharacterTooLong, Cutting, Part, is_packed, is_refusal, is_split, is_too_long, keeps_addresses,
  spares_addresses,
}
import ./visible { are_edges, edges_of, is_separator }

type Splitter { text: Str, edges: List<Size>, packet_size: Int }
  claim are_edges(@text, @edges), @edges == edges_of(@text), @packet_size >= 1

// The message for some visible characters, and the number of the one after them.
data Piece { message: List<u8>, end: Size }

pub fn split(text: Str, packet_size: Int, cutting: Cutting) -> List<Part> fails CharacterTooLong {
  require packet_size >= 1

  claim never panics
  claim terminates
  claim if succeeds { is_split(text, packet_size, result) }
  claim if succeeds and cutting is :whole_words { keeps_addresses(text, packet_size, result) }
  claim if fails refusal { is_refusal(text, packet_size, refusal) }

  splitter = Splitter { text, edges: edges_of(text), packet_size }
  match cutting {
    :full_parts => splitter.full_parts()
    :whole_words => splitter.parts_of_whole_words()
  }
}

fn Splitter.full_parts(self) -> List<Part> fails CharacterTooLong {
  claim if succeeds { is_split(@text, @packet_size, result) }
  claim if fails refusal { is_refusal(@text, @packet_size, refusal) }

  var parts = List<Part>(), first: Size = 0
  while first < @count() {
    decreases @count() - first
    invariant @edges[first] == if parts.last() is some(last) { last.end } else { 0 }

    Piece { message, end } = take @full_piece(first)
    parts.push(Part { message, start: @edges[first], end: @edges[end] })
    first = end
  }

  parts
}

fn Splitter.parts_of_whole_words(self) -> List<Part> fails CharacterTooLong {
  claim if succeeds { is_split(@text, @packet_size, result) }
  claim if succeeds { keeps_addresses(@text, @packet_size, result) }
  claim if fails refusal { is_refusal(@text, @packet_size, refusal) }

  addresses = addresses_in(@text, @edges)
  var parts = List<Part>(), first: Size = 0, ahead = addresses[..]
  while first < @count() {
    decreases @count() - first
    invariant @edges[first] == if parts.last() is some(last) { last.end } else { 0 }
    invariant every part in parts {
      is_packed(@text, @packet_size, part) and @edges.has(part.end)
    }

    invariant are_in_order(ahead, @count())
    invariant every address in addresses { address.end <= first or ahead.has(address) }

    // A part only begins inside an address that's too long, so it may end inside that one too.
    invariant @may_cut(first, ahead)

    Piece { message, end } = take @piece_of_whole_words(first, ahead)
    proof @cut_spares_addresses(end, addresses)
    prove spares_addresses(@text, @edges, @packet_size, @edges[end])

    parts.push(Part { message, start: @edges[first], end: @edges[end] })
    first = end
    ahead = ending_after(ahead, end)
  }

  parts
}

fn Splitter.piece_of_whole_words(self, first: Size, addresses: [Address]) -> Piece
    fails CharacterTooLong {
  proved require first < @count(), are_in_order(addresses, @count()), @may_cut(first, addresses)

  claim never panics
  claim terminates
  claim if succeeds { @holds(first, result) and @may_cut(result.end, addresses) }
  claim if fails refusal { is_refusal(@text, @packet_size, refusal) }

  full = @full_piece(first)
  if full.end == @count() { return full }
  @keep_addresses_whole(first, @keep_words_whole(first, full), addresses)
}

// Moves a cut back to just after the last separator, unless that would give up more than a third of
// the visible characters, or the shorter text doesn't fit.
fn Splitter.keep_words_whole(self, first: Size, take full: Piece) -> Piece {
  proved require @holds(first, full)

  claim never panics
  claim terminates
  claim @holds(first, result)

  var end = full.end
  while not is_separator(@between(end - 1, end)) {
    end -= 1
    if 3 * (full.end - end) > full.end - first { return full }
  }

  if end == full.end { full } else { @piece(first, end) else full }
}

// Moves a cut out of a web address. It only stays inside one that's too long for a packet.
fn Splitter.keep_addresses_whole(
  self,
  first: Size,
  take chosen: Piece,
  addresses: [Address],
) -> Piece {
  proved require are_in_order(addresses, @count())
  proved require @holds(first, chosen), @fits(first, first + 1), @may_cut(first, addresses)

  claim never panics
  claim terminates
  claim @holds(first, result) and @may_cut(result.end, addresses)
  claim if (every address in addresses { not address.has_inside(chosen.end) }) { result == chosen }

  piece = @back_out_of_addresses(first, chosen, addresses)
  address = address_around(addresses, piece.end) else return piece

  // An earlier part has already cut this address.
  if address.first < first { return piece }

  // The address begins the part. All of it may fit, though less of it didn't.
  @piece(first, address.end) else piece
}

// Moves a cut back to just before the address that it's inside, unless that would leave nothing. If
// the text before the address doesn't fit, the cut goes further, which may be into another one.
fn Splitter.back_out_of_addresses(
  self,
  first: Size,
  take chosen: Piece,
  addresses: [Address],
) -> Piece {
  proved require are_in_order(addresses, @count())
  proved require @holds(first, chosen), @fits(first, first + 1)

  claim never panics
  claim terminates
  claim @holds(first, result)
  claim every address in addresses {
    if address.has_inside(result.end) { address.first <= first }
  }

  claim if (every address in addresses { not address.has_inside(chosen.end) }) { result == chosen }

  var piece = chosen
  while address_around(addresses, piece.end) is some(address) and address.first > first {
    decreases piece.end

    piece = @longest_piece(first, address.first)
  }

  piece
}

fn Splitter.count(self) -> Size { @edges.size - 1 }

fn Splitter.between(self, first: Size, end: Size) -> Str {
  require first < end < @edges.size

  @text[@edges[first]..@edges[end]]
}

// Returns none if these visible characters don't fit a packet.
fn Splitter.piece(self, first: Size, end: Size) -> Piece? {
  require first < end < @edges.size

  claim (result is not none) == @fits(first, end)
  claim if result is some(piece) { piece.end == end and @holds(first, piece) }

  text = @between(first, end)

  // A message is at least a quarter of its text's size, so a long text needn't be encoded.
  if text.size / 4 > @packet_size { return none }
  message = encode(text)
  if message.size <= @packet_size { Piece { message, end } } else { none }
}

// Returns all the rest of the text if that fits, or else a piece that has no room for the next
// visible character.
fn Splitter.full_piece(self, first: Size) -> Piece fails CharacterTooLong {
  require first < @count()

  claim never panics
  claim terminates
  claim if succeeds { @holds(first, result) }
  claim if succeeds { result.end == @count() or @fits(first, first + 1) }
  claim if fails CharacterTooLong { offset, size } {
    offset == @edges[first]
      and size == encode(@between(first, first + 1)).size
      and size > @packet_size
  }

  if @piece(first, @count()) is some(rest) { return rest }

  size = encode(@between(first, first + 1)).size
  if size > @packet_size { fail CharacterTooLong { offset: @edges[first], size } }

  @fill_packet(first)
}

// Tries cuts one at a time, from the estimate, until it finds one at which the packet is full.
fn Splitter.fill_packet(self, first: Size) -> Piece {
  proved require first < @count(), @fits(first, first + 1), not @fits(first, @count())

  claim never panics
  claim terminates
  claim @holds(first, result) and result.end < @count() and not @fits(first, result.end + 1)

  start = @edges[first]
  estimate = estimate_fitting_size(@text[start..], @packet_size)
  var end = first + 1
  while end < @count() and @edges[end + 1] - start <= estimate { end += 1 }

  if take @piece(first, end) is some(fitting) {
    var full = fitting
    loop {
      decreases @count() - full.end

      full = @piece(first, full.end + 1) else return full
    }
  }

  @longest_piece(first, end - 1)
}

// Returns the longest piece that fits and ends no later than `limit`.
fn Splitter.longest_piece(self, first: Size, limit: Size) -> Piece {
  proved require first < limit <= @count(), @fits(first, first + 1)

  claim never panics
  claim terminates
  claim @holds(first, result) and result.end <= limit
  claim result.end == limit or not @fits(first, result.end + 1)

  var end = limit
  loop {
    decreases end

    if take @piece(first, end) is some(piece) { return piece }
    end -= 1
  }
}
