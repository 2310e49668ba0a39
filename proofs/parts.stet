// What it means to split a text, in terms of the text and its parts alone.

part of parts

// Whether a part has some of the text, as an ordinary message that fits a packet.
pub spec fn is_packed(text: Str, packet_size: Int, part: Part) -> Bool {
  part.start < part.end
    and text.is_boundary(part.start)
    and text.is_boundary(part.end)
    and part.message == encode(text[part.start..part.end])
    and text_of(part.message) == some(text.bytes[part.start..part.end])
    and part.message.size <= packet_size
}

// Whether each part starts where the one before it ends, and together they're the whole text.
pub spec fn is_split(text: Str, packet_size: Int, parts: [Part]) -> Bool {
  (every part in parts {
    is_packed(text, packet_size, part) and edges_of(text).has(part.end)
  })
    and (every i, part in parts {
      part.start == if i == 0 { 0 } else { parts[i - 1].end }
    })
    and text.size == if parts.last() is some(last) { last.end } else { 0 }
}

// Whether a visible character is at the offset, and its message has that size, which is too long.
pub spec fn is_refusal(text: Str, packet_size: Int, refusal: CharacterTooLong) -> Bool {
  edges = edges_of(text)
  refusal.size > packet_size and any i in 1..edges.size {
    refusal.offset == edges[i - 1] and refusal.size == encode(text[edges[i - 1]..edges[i]]).size
  }
}

pub spec fn keeps_addresses(text: Str, packet_size: Int, parts: [Part]) -> Bool {
  every part in parts {
    spares_addresses(text, edges_of(text), packet_size, part.end)
  }
}

// Whether a cut is outside each web address whose own message fits a packet.
pub spec fn spares_addresses(text: Str, edges: [Size], packet_size: Int, cut: Int) -> Bool {
  every end in 0..edges.size {
    every first in 0..end {
      if is_address(text, edges, first, end) and edges[first] < cut < edges[end] {
        is_too_long(text[edges[first]..edges[end]], packet_size)
      }
    }
  }
}

// Only running out of memory could stop encode from returning.
pub spec fn is_too_long(text: Str, packet_size: Int) -> Bool {
  if encode(text) returns message { message.size > packet_size }
}
