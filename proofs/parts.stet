// What it means to split a text, in terms of the text and its parts alone.

part of parts

// Whether a part has some of the text, as an ordinary message that fits a packet.
spec fn is_packed(text: Str, packet_size: Int, part: Part) -> Bool {
  part.start < part.end
    and text.is_boundary(part.start)
    and text.is_boundary(part.end)
    and part.message == encode(text[part.start..part.end])
    and text_of(part.message) == some(text.bytes[part.start..part.end])
    and part.message.size <= packet_size
}

// Whether each part starts where the one before it ends, and together they're the whole text.
pub spec fn is_split(text: Str, packet_size: Int, parts: [Part]) -> Bool {
  (every part in parts {
    is_packed(text, packet_size, part) and edges_of(text).has(part.end)
  })
    and (every i, part in parts {
      part.start == if i == 0 { 0 } else { parts[i - 1].end }
    })
    and text.size == if parts.last() is some(last) { last.end } else { 0 }
}

// Whether a visible character is at the offset, and its message has that size, which is too long.
pub spec fn is_refusal(text: Str, packet_size: Int, refusal: CharacterTooLong) -> Bool {
  edges = edges_of(text)
  refusal.size > packet_size and any i in 1..edges.size {
    refusal.offset == edges[i - 1] and refusal.size == encode(text[edges[i - 1]..edges[i]]).size
  }
}

pub spec fn keeps_addresses(text: Str, packet_size: Int, parts: [Part]) -> Bool {
  every part in parts {
    spares_addresses(text, edges_of(text), packet_size, part.end)
  }
}

// Whether a cut is outside each web address whose own message fits a packet.
pub spec fn spares_addresses(text: Str, edges: [Size], packet_size: Int, cut: Int) -> Bool {
  every end in 0..edges.size {
    every first in 0..end {
      if is_address(text, edges, first, end) and edges[first] < cut < edges[end] {
        is_too_long(text[edges[first]..edges[end]], packet_size)
      }
    }
  }
}

// Only running out of memory could stop encode from returning.
pub spec fn is_too_long(text: Str, packet_size: Int) -> Bool {
  if encode(text) returns message { message.size > packet_size }
}

// Whether the visible characters from number `first` up to `end` are the whole of a web address.
pub spec fn is_address(text: Str, edges: [Size], first: Int, end: Int) -> Bool {
  0 <= first < end < edges.size
    and has_scheme_at(text, edges, first)
    and (every i in first..end { not ends_address_at(text, edges, i) })
    and (end == edges.size - 1 or ends_address_at(text, edges, end))
    and every earlier in 0..first {
      if has_scheme_at(text, edges, earlier) {
        any i in earlier + 1..=first { ends_address_at(text, edges, i) }
      }
    }
}

// Whether visible character number i ends with the "h" of "http://" or "https://".
pub spec fn has_scheme_at(text: Str, edges: [Size], i: Int) -> Bool {
  rest = text.bytes[edges[i + 1] - 1..]
  rest.starts_with_no_case_ascii("http://") or rest.starts_with_no_case_ascii("https://")
}

// Whether visible character number i is a separator, or has white space in it.
pub spec fn ends_address_at(text: Str, edges: [Size], i: Int) -> Bool {
  visible = text[edges[i]..edges[i + 1]]
  visible is " " | "\t" | "\n" | "\r" | "\r\n" | "。" | "、" | "，" | "！" | "？"
    or visible.chars.remaining().any(char => char.is_space())
}
