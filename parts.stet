// What it means to split a text, in terms of the text and its parts alone. None of this is
// compiled.

import unicode
import ./manyscript { CharacterTooLong, Part, encode, text_of }
import ./splitter { edges_of }

// Whether these are the offset of each visible character in order, and then the text's size.
pub spec fn are_edges(text: Str, edges: [Size]) -> Bool {
  edges.first() == 0
    and edges.last() == text.size
    and (every edge in edges { text.is_boundary(edge) })
    and (every i in 0..edges.size {
      every j in 0..i { edges[j] < edges[i] }
    })
    and every i in 1..edges.size {
      edges[i] == edges[i - 1] + unicode.first_grapheme_size(text[edges[i - 1]..])
    }
}

// Whether a part has some of the text, as an ordinary message that fits a packet.
spec fn is_packed(text: Str, packet_size: Int, part: Part) -> Bool {
  part.start < part.end
    and text.is_boundary(part.start)
    and text.is_boundary(part.end)
    and part.message == encode(text[part.start..part.end])
    and text_of(part.message) == some(text.bytes[part.start..part.end])
    and part.message.size <= packet_size
}

// Whether each part starts where the one before it ends, and together they're the whole text.
pub spec fn is_split(text: Str, packet_size: Int, parts: [Part]) -> Bool {
  (every part in parts {
    is_packed(text, packet_size, part) and edges_of(text).has(part.end)
  })
    and (every i, part in parts {
      part.start == if i == 0 { 0 } else { parts[i - 1].end }
    })
    and text.size == if parts.last() is some(last) { last.end } else { 0 }
}

// Whether a visible character is at the offset, and its message has that size, which is too long.
pub spec fn is_refusal(text: Str, packet_size: Int, refusal: CharacterTooLong) -> Bool {
  edges = edges_of(text)
  refusal.size > packet_size and any i in 1..edges.size {
    refusal.offset == edges[i - 1] and refusal.size == encode(text[edges[i - 1]..edges[i]]).size
  }
}
