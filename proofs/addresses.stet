// What a web address is, and what it means to have found them all. These share nothing with the
// code that finds them, even where they look like a copy.

part of addresses

// Whether the visible characters from number `first` up to `end` are the whole of a web address.
pub spec fn is_address(text: Str, edges: [Size], first: Int, end: Int) -> Bool {
  0 <= first < end < edges.size
    and has_scheme_at(text, edges, first)
    and (every i in first..end { not ends_address_at(text, edges, i) })
    and (end == edges.size - 1 or ends_address_at(text, edges, end))
    and every earlier in 0..first {
      if has_scheme_at(text, edges, earlier) {
        any i in earlier + 1..=first { ends_address_at(text, edges, i) }
      }
    }
}

// Whether visible character number i ends with the "h" of "http://" or "https://".
spec fn has_scheme_at(text: Str, edges: [Size], i: Int) -> Bool {
  rest = text.bytes[edges[i + 1] - 1..]
  rest.starts_with_no_case_ascii("http://") or rest.starts_with_no_case_ascii("https://")
}

// Whether visible character number i is a separator, or has white space in it.
spec fn ends_address_at(text: Str, edges: [Size], i: Int) -> Bool {
  visible = text[edges[i]..edges[i + 1]]
  visible is " " | "\t" | "\n" | "\r" | "\r\n" | "。" | "、" | "，" | "！" | "？"
    or visible.chars.remaining().any(char => char.is_space())
}

// Whether the list has just the addresses that begin before visible character number `limit`.
pub spec fn are_addresses_before(
  text: Str,
  edges: [Size],
  addresses: [Address],
  limit: Int,
) -> Bool {
  limit < edges.size
    and are_in_order(addresses, limit)
    and (every address in addresses {
      has_scheme_at(text, edges, address.first)
        and no_address_is_open(text, edges, address.first)
        and runs_to(text, edges, address.first, address.end)
    })
    and every end in 0..edges.size {
      every first in 0..end {
        if first < limit and is_address(text, edges, first, end) {
          any address in addresses { address.first == first and address.end == end }
        }
      }
    }
}

pub spec fn Address.has_inside(self, cut: Int) -> Bool { @first < cut < @end }

// Whether each address comes after those before it, within the first `count` visible characters.
pub spec fn are_in_order(addresses: [Address], count: Int) -> Bool {
  every i, address in addresses {
    address.first < address.end <= count and every j in 0..i { addresses[j].end <= address.first }
  }
}

// Whether each scheme before a visible character has had its address ended by then.
spec fn no_address_is_open(text: Str, edges: [Size], at: Int) -> Bool {
  every earlier in 0..at {
    if has_scheme_at(text, edges, earlier) {
      any i in earlier + 1..=at { ends_address_at(text, edges, i) }
    }
  }
}

// Whether `end` is the first place after `first` at which an address would stop.
spec fn runs_to(text: Str, edges: [Size], first: Int, end: Int) -> Bool {
  first < end < edges.size
    and (every i in first + 1..end { not ends_address_at(text, edges, i) })
    and (end == edges.size - 1 or ends_address_at(text, edges, end))
}

// No other address begins inside the one that's added.
proof fn add_address(text: Str, edges: [Size], addresses: [Address], next: Address) {
  require are_edges(text, edges), are_addresses_before(text, edges, addresses, next.first)
  require runs_to(text, edges, next.first, next.end)
  require has_scheme_at(text, edges, next.first), no_address_is_open(text, edges, next.first)

  claim are_addresses_before(text, edges, addresses + [next], next.end)
  claim next.end == edges.size - 1 or no_address_is_open(text, edges, next.end)
}

proof fn schemes_have_slashes(text: Str, edges: [Size]) {
  require are_edges(text, edges)

  claim every i in 0..edges.size - 1 {
    if has_scheme_at(text, edges, i) { text.contains("://") }
  } by {
    prove if has_scheme_at(text, edges, i) {
      appears_at(text.bytes, "://", edges[i + 1] + 3)
        or appears_at(text.bytes, "://", edges[i + 1] + 4)
    }
  }
}
