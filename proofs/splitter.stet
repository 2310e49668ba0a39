// The terms of the proof that the splitter only cuts a web address that's too long for a packet.
// None of this is compiled.

part of splitter

// Whether each mark says if its edge is inside a web address.
spec fn are_marks(text: Str, edges: [Size], marks: [Bool]) -> Bool {
  marks.size == edges.size
    and every i in 0..marks.size { marks[i] == mark_at(text, edges, marks, i) }
}

spec fn mark_at(text: Str, edges: [Size], marks: [Bool], i: Int) -> Bool {
  0 < i < edges.size - 1
    and (marks[i - 1] or has_scheme_at(text, edges, i - 1))
    and not ends_address_at(text, edges, i)
}

// An address is a whole run of marks.
proof fn address_is_marked(text: Str, edges: [Size], marks: [Bool], first: Int, end: Int) {
  require are_edges(text, edges), are_marks(text, edges, marks), is_address(text, edges, first, end)

  claim not marks[first] and not marks[end]
  claim every i in first + 1..end { marks[i] }

  mark_has_a_scheme(text, edges, marks, first)
}

proof fn mark_has_a_scheme(text: Str, edges: [Size], marks: [Bool], at: Int) {
  require are_edges(text, edges), are_marks(text, edges, marks), 0 <= at < edges.size

  claim if marks[at] {
    any first in 0..at {
      has_scheme_at(text, edges, first)
        and every i in first + 1..=at { not ends_address_at(text, edges, i) }
    }
  }

  if at > 0 { mark_has_a_scheme(text, edges, marks, at - 1) }
}

// Whether a cut is outside every address, or the one that it's inside is too long for a packet.
spec fn Splitter.may_cut(self, at: Size) -> Bool {
  every end in at + 1..@edges.size {
    every first in 0..at {
      if @is_marked_run(first, end) { not @fits(first, end) }
    }
  }
}

spec fn Splitter.is_marked_run(self, first: Size, end: Size) -> Bool {
  not @in_address[first] and not @in_address[end] and every i in first + 1..end { @in_address[i] }
}

proof fn Splitter.cut_spares_addresses(self, at: Size) {
  require are_marks(@text, @edges, @in_address), at < @edges.size, @may_cut(at)

  claim every end in 0..@edges.size {
    every first in 0..end {
      if is_address(@text, @edges, first, end) and @edges[first] < @edges[at] < @edges[end] {
        is_too_long(@text[@edges[first]..@edges[end]], @packet_size)
      }
    }
  } by {
    if is_address(@text, @edges, first, end) {
      address_is_marked(@text, @edges, @in_address, first, end)
    }
  }
}
