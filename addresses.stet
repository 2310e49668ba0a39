// Finds the web addresses in a text.

part proofs/addresses

import ./visible { are_edges, is_separator }

// The visible characters from number `first` up to, but not including, `end`.
pub data Address { first: Size, end: Size }

// Returns a text's addresses, in order.
pub fn addresses_in(text: Str, edges: [Size]) -> List<Address> {
  proved require are_edges(text, edges)

  claim never panics
  claim terminates
  claim are_addresses_before(text, edges, result, edges.size - 1)

  var addresses = List<Address>()

  // Most texts have no address, and this is far quicker than the loop.
  proof schemes_have_slashes(text, edges)
  if not text.contains("://") { return addresses }

  count = edges.size - 1
  var first: Size = 0
  while first < count {
    decreases count - first
    invariant are_addresses_before(text, edges, addresses, first)
    invariant first == count or no_address_is_open(text, edges, first)

    // An address's "h" is the last byte of its visible character, since no "t" joins an "h". It
    // needn't be the first, since a sign such as U+0600 joins whatever letter follows it.
    if begins_address(text.bytes[edges[first + 1] - 1..]) {
      address = Address { first, end: end_of_address(text, edges, first) }
      proof add_address(text, edges, addresses, address)
      addresses.push(address)
      first = address.end
    } else {
      first += 1
    }
  }

  addresses
}

fn end_of_address(text: Str, edges: [Size], first: Size) -> Size {
  proved require are_edges(text, edges), first < edges.size - 1

  claim never panics
  claim terminates
  claim runs_to(text, edges, first, result)

  for i in first + 1..edges.size - 1 {
    if ends_address(text[edges[i]..edges[i + 1]]) { return i }
  }

  edges.size - 1
}

fn begins_address(bytes: [u8]) -> Bool {
  bytes.starts_with_no_case_ascii("http://") or bytes.starts_with_no_case_ascii("https://")
}

fn ends_address(visible: Str) -> Bool {
  is_separator(visible) or visible.chars.any(char => char.is_space())
}

// Drops the leading addresses that end at or before a cut.
pub fn ending_after(addresses: [Address], cut: Size) -> [Address] {
  addresses[addresses.find_where(address => address.end > cut) else addresses.size..]
}

// Returns the address that a cut is inside, and not just before or after. It looks through all of
// the addresses before the cut, so drop those that are done with first.
pub fn address_around(addresses: [Address], cut: Size) -> Address? {
  next = try ending_after(addresses, cut).first()
  if next.first < cut { next } else { none }
}
