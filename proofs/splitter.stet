// The terms of the proofs that each piece fits a packet, and that the splitter only cuts a web
// address that doesn't.

part of splitter

// The test of the text's own size rules out nothing more, by encode's claims, but a proof can't
// suppose that a call returns if the code never makes it.
spec fn Splitter.fits(self, first: Size, end: Size) -> Bool {
  first < end < @edges.size
    and @between(first, end).size / 4 <= @packet_size
    and encode(@between(first, end)).size <= @packet_size
}

spec fn Splitter.holds(self, first: Size, piece: Piece) -> Bool {
  @fits(first, piece.end)
    and piece.message == encode(@between(first, piece.end))
    and text_of(piece.message) == some(@between(first, piece.end).bytes)
}

// Whether a cut is outside every address, or the one that it's inside is too long for a packet.
spec fn Splitter.may_cut(self, at: Size, addresses: [Address]) -> Bool {
  every address in addresses {
    if address.has_inside(at) { not @fits(address.first, address.end) }
  }
}

proof fn Splitter.cut_spares_addresses(self, at: Size, addresses: [Address]) {
  require are_addresses_before(@text, @edges, addresses, @count()),
    at < @edges.size,
    @may_cut(at, addresses)

  claim every end in 0..@edges.size {
    every first in 0..end {
      if is_address(@text, @edges, first, end) and @edges[first] < @edges[at] < @edges[end] {
        is_too_long(@text[@edges[first]..@edges[end]], @packet_size)
      }
    }
  }
}
