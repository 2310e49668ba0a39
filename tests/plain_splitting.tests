// A slow, plain version of the rules for splitting in README.md and NOTES.md. It measures every
// possible cut, and must share nothing with the code that splits.

import manyscript { CharacterTooLong, Cutting, Part, decode, encode, split }
import unicode

const separators: List<Text> = [" ", "\t", "\n", "\r", "\r\n", "。", "、", "，", "！", "？"]

// Every character that has Unicode's White_Space property.
pub const white_space: List<Char> = (
  "\t\n\u{B}\u{C}\r \u{85}\u{A0}\u{1680}\u{2000}\u{2001}\u{2002}\u{2003}\u{2004}\u{2005}\u{2006}"
    + "\u{2007}\u{2008}\u{2009}\u{200A}\u{2028}\u{2029}\u{202F}\u{205F}\u{3000}"
).char_list()

// The bytes of a web address, and of all of the visible character that it begins in.
data Address { start: Int, end: Int }

fn addresses_in(text: Str) -> List<Address> {
  var addresses = List<Address>(), offset = 0, start: Int? = none
  for character in unicode.graphemes(text) {
    if separators.has("{character}") or character.chars.any(char => white_space.has(char)) {
      if start.take() is some(begun) { addresses.push(Address { start: begun, end: offset }) }
    }

    for at in offset..offset + character.size {
      rest = text.bytes[at..].first_items(8).lower_ascii()
      if rest.starts_with("http://") or rest.starts_with("https://") { start = start else offset }
    }

    offset += character.size
  }

  if start is some(begun) { addresses.push(Address { start: begun, end: offset }) }
  addresses
}

// `fitting` has every part that fits and starts where the chosen one does.
fn with_address_whole(chosen: Part, fitting: [Part], addresses: [Address]) -> Part {
  address = addresses.first_where(it => it.start < chosen.end < it.end) else return chosen
  if fitting.last_where(part => part.end <= address.start) is some(shorter) {
    return with_address_whole(shorter, fitting, addresses)
  }

  fitting.first_where(part => part.start == address.start and part.end == address.end) else chosen
}

// Returns each part that the rules allow at an offset, or none at all if they refuse the text
// there.
fn allowed_parts(text: Str, start: Size, packet_size: Int, cutting: Cutting) -> List<Part> {
  visible = unicode.graphemes(text[start..]).list()

  // Number i has i + 1 visible characters.
  var parts = List<Part>(), end = start
  for character in visible {
    end += character.size
    parts.push(Part { message: encode(text[start..end]), start, end })
  }

  fits = parts.map(part => part.message.size <= packet_size)
  if fits.last() == true { return [parts[parts.size - 1]] }
  if not fits[0] { return [] }

  var allowed = List<Part>()
  for full in 0..parts.size - 1 {
    if not fits[full] or fits[full + 1] { continue }
    if cutting == :whole_words
        and visible[..full + 1].find_last_where(character => separators.has("{character}"))
          is some(last)
        and full - last <= (full + 1) / 3
        and fits[last] {
      allowed.push(parts[last])
    } else {
      allowed.push(parts[full])
    }
  }

  if cutting == :full_parts { return allowed }
  fitting = parts.filter(part => part.message.size <= packet_size)
  allowed.map(part => with_address_whole(part, fitting, addresses_in(text)))
}

// Every offset at which some series of allowed parts would stop, with a refusal.
fn allowed_refusals(text: Str, packet_size: Int, cutting: Cutting) -> List<CharacterTooLong> {
  var refusals = List<CharacterTooLong>(), starts: List<Size> = [0]
  while starts.pop() is some(start) {
    if start == text.size { continue }
    parts = allowed_parts(text, start, packet_size, cutting)
    for part in parts { starts.push_unique(part.end) }
    if parts.is_empty() {
      size = encode(unicode.first_graphemes(text[start..], 1)).size
      refusals.push(CharacterTooLong { offset: start, size })
    }
  }

  refusals
}

// Checks that `split` gives parts, or a refusal, that the rules allow.
pub fn check_split(text: Str, packet_size: Int, cutting: Cutting) {
  parts = split(text, packet_size, cutting) catch CharacterTooLong(refusal) {
    expect allowed_refusals(text, packet_size, cutting).has(refusal)
    return
  }

  var received = ""
  for part in parts {
    expect allowed_parts(text, received.size, packet_size, cutting).has(part)
    received += decode(part.message)
  }

  expect received == text

  // Whatever the rules above say, a link that could have been opened still can be.
  for Address { start, end } in addresses_in(text) {
    if cutting == :whole_words and encode(text[start..end]).size <= packet_size {
      expect parts.any(part => part.start <= start and end <= part.end)
    }
  }
}
