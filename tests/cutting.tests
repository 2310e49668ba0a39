// A slow, plain version of the rules for splitting in NOTES.md. It measures every possible cut, and
// must share nothing with splitter.stet.

import manyscript { CharacterTooLong, Cutting, Part, decode, encode, split }
import random
import unicode
import ./helpers { texts }

const separators: List<Text> = [" ", "\t", "\n", "\r", "\r\n", "。", "、", "，", "！", "？"]

// Every character that has Unicode's White_Space property.
const white_space: List<Char> = (
  "\t\n\u{B}\u{C}\r \u{85}\u{A0}\u{1680}\u{2000}\u{2001}\u{2002}\u{2003}\u{2004}\u{2005}\u{2006}"
    + "\u{2007}\u{2008}\u{2009}\u{200A}\u{2028}\u{2029}\u{202F}\u{205F}\u{3000}"
).char_list()

// The bytes of a web address, and of all of the visible character that it begins in.
data Address { start: Int, end: Int }

fn addresses_in(text: Str) -> List<Address> {
  var addresses = List<Address>(), offset = 0, start: Int? = none
  for character in unicode.graphemes(text) {
    if separators.has("{character}") or character.chars.any(char => white_space.has(char)) {
      if start.take() is some(begun) { addresses.push(Address { start: begun, end: offset }) }
    }

    for at in offset..offset + character.size {
      rest = text.bytes[at..].first_items(8).lower_ascii()
      if rest.starts_with("http://") or rest.starts_with("https://") { start = start else offset }
    }

    offset += character.size
  }

  if start is some(begun) { addresses.push(Address { start: begun, end: offset }) }
  addresses
}

// `fitting` has every part that fits and starts where the chosen one does.
fn with_address_whole(chosen: Part, fitting: [Part], addresses: [Address]) -> Part {
  address = addresses.first_where(it => it.start < chosen.end < it.end) else return chosen
  if fitting.last_where(part => part.end <= address.start) is some(shorter) {
    return with_address_whole(shorter, fitting, addresses)
  }

  fitting.first_where(part => part.start == address.start and part.end == address.end) else chosen
}

// Returns each part that the rules allow at an offset, or none at all if they refuse the text
// there.
fn allowed_parts(text: Str, start: Size, packet_size: Int, cutting: Cutting) -> List<Part> {
  visible = unicode.graphemes(text[start..]).list()

  // Number i has i + 1 visible characters.
  var parts = List<Part>(), end = start
  for character in visible {
    end += character.size
    parts.push(Part { message: encode(text[start..end]), start, end })
  }

  fits = parts.map(part => part.message.size <= packet_size)
  if fits.last() == true { return [parts[parts.size - 1]] }
  if not fits[0] { return [] }

  var allowed = List<Part>()
  for full in 0..parts.size - 1 {
    if not fits[full] or fits[full + 1] { continue }
    if cutting == :whole_words
        and visible[..full + 1].find_last_where(character => separators.has("{character}"))
          is some(last)
        and full - last <= (full + 1) / 3
        and fits[last] {
      allowed.push(parts[last])
    } else {
      allowed.push(parts[full])
    }
  }

  if cutting == :full_parts { return allowed }
  fitting = parts.filter(part => part.message.size <= packet_size)
  allowed.map(part => with_address_whole(part, fitting, addresses_in(text)))
}

// Every offset at which some series of allowed parts would stop, with a refusal.
fn allowed_refusals(text: Str, packet_size: Int, cutting: Cutting) -> List<CharacterTooLong> {
  var refusals = List<CharacterTooLong>(), starts: List<Size> = [0]
  while starts.pop() is some(start) {
    if start == text.size { continue }
    parts = allowed_parts(text, start, packet_size, cutting)
    for part in parts { starts.push_unique(part.end) }
    if parts.is_empty() {
      size = encode(unicode.first_graphemes(text[start..], 1)).size
      refusals.push(CharacterTooLong { offset: start, size })
    }
  }

  refusals
}

fn check_split(text: Str, packet_size: Int, cutting: Cutting) {
  parts = split(text, packet_size, cutting) catch CharacterTooLong(refusal) {
    expect allowed_refusals(text, packet_size, cutting).has(refusal)
    return
  }

  var received = ""
  for part in parts {
    expect allowed_parts(text, received.size, packet_size, cutting).has(part)
    received += decode(part.message)
  }

  expect received == text

  // Whatever the rules above say, a link that could have been opened still can be.
  for Address { start, end } in addresses_in(text) {
    if cutting == :whole_words and encode(text[start..end]).size <= packet_size {
      expect parts.any(part => part.start <= start and end <= part.end)
    }
  }
}

fn check_at_drawn_size(text: Str, edit rng: random.Rng) {
  packet_size = 1 + rng.below(encode(text).size + 2)
  for cutting in Cutting.all { check_split(text, packet_size, cutting) }
}

// Separators, and characters that join others or stop them from joining.
const special =
  "    \t\n\r\r\n。、，！？\u{1}\u{7F}\u{301}\u{200D}\u{FE0F}\u{600}\u{94D}\u{1100}\u{1161}🇵🇭👨🏽"

fn scripts_with_specials(edit rng: random.Rng) -> Text {
  starts = [0, 0x61, 0xE0, 0x3B1, 0x430, 0x915, 0xB95, 0x1200, 0x3041, 0x4E00, 0xAC00, 0x1F600]
  specials = special.char_list()
  var text = ""
  for _ in 0..rng.below(12) {
    start = starts[rng.below(starts.size)]
    spread = [4, 26, 380][rng.below(3)]
    for _ in 0..rng.below(8) {
      text.push_char(Char.of(u32(start + rng.below(spread))) else panic("none is a surrogate"))
    }

    for _ in 0..rng.below(4) { text.push_char(specials[rng.below(specials.size)]) }
  }

  text
}

fn check_mixture(seed: Int) {
  var rng = random.new(seed)
  check_at_drawn_size(scripts_with_specials(edit rng), edit rng)
}

// The plain version takes cubic time. test/large.py splits long texts.
type ShortText = Text where it.size <= 300

test "any text is split as the rules say" (text: ShortText, packet_size: u8, cutting: Cutting) {
  check_split(text, Int(packet_size) + 1, cutting)
}

test "so is any mixture of scripts, marks and separators" (seed: u32) { check_mixture(seed) }

test "so is each of 2,000 mixtures" {
  for seed in 0..2000 { check_mixture(seed) }
}

// Beginnings of addresses, near misses, and what may come before, within or after one.
const scraps: List<Text> = [
  "http://",
  "https://",
  "HTTP://",
  "hTtPs://",
  "\u{600}http://",
  "http:/",
  "ttp://",
  "httpss://",
  "h",
  "/",
  "(",
  "a.example/",
  "?u=",
  "море",
  "照片",
  "ኩኾሥ",
  "👨🏽",
  "\u{301}",
  "\u{600}",
  "\u{1}",
  " ",
  " ",
  " ",
  "\r\n",
  "。",
  "\u{3000}",
  "\u{A0}",
  "\u{B}",
  "\u{200B}",
  "\u{200C}",
]

fn check_links(seed: Int) {
  var rng = random.new(seed), text = ""
  for _ in 0..rng.below(20) { text += scraps[rng.below(scraps.size)] }
  check_at_drawn_size(text, edit rng)
}

test "any text with web addresses is split as the rules say" (seed: u32) { check_links(seed) }

test "so is each of 2,000 texts with web addresses" {
  for seed in 0..2000 { check_links(seed) }
}

// This knows where the links are because it wrote them, and not from the rules above.
test "a link that fits a packet arrives in one part, whichever kind of space is around it" {
  space = each("", "\u{600}") + "{each(white_space)}" + each("", "\u{200C}", "\u{301}")
  links = ["http://a.example/1", "https://b.example/море", "http://c.example/照片"]
  text = "见{space}{links.join(space)}{space}见见"
  for packet_size in 23..60 {
    received = texts(split(text, packet_size))
    for link in links { expect received.any(words => words.contains(link)) }
  }
}

// Each of these takes a byte less once the letter that's named is added.
const dearer_without_ba = "ኩኾሥሶጲኄካክፌቑኁፈደ፜ዹዅ፮ዙጱሥሰኑጋ"

const dearer_without_vav =
  "a\u{656}\u{353}\u{355}\u{E0070}\u{A8E1}\u{A8EB}\u{A8E9}\u{59D}\u{59A}\u{5B7}\u{E0071}"

test "a cut doesn't move back if the shorter text wouldn't fit" {
  words = "{dearer_without_ba} "
  expect encode(words).size == 41 and encode(words + "ባ").size == 40
  expect texts(split(words + "ባabc", 40)) == [words + "ባ", "abc"]
}

test "the rest is one part if it fits, even if less of it wouldn't" {
  expect encode(dearer_without_ba).size == 40
  expect split(dearer_without_ba + "ባ", 39).size == 1

  expect encode(dearer_without_vav).size == 26
  expect split(dearer_without_vav + "\u{5F0}", 25).size == 1
}

test "otherwise a first character that's too long is refused, even if more would fit" {
  expect split(dearer_without_vav + "\u{5F0}abc", 25) fails CharacterTooLong { offset: 0, size: 26 }
}

// This takes a byte less once "http://ዬዡ" is added.
const dearer_without_link = "ሬ፛ሸ።ኅኦጥኽሱሡጆሕዝጹው኎ጚ፬ኣፘሑ፨ሤፒጋኳ"

test "a cut moves further back if the text before an address wouldn't fit" {
  text = "{dearer_without_link}http://ዬዡ/abc"
  expect encode(dearer_without_link).size == 53
  expect decode(split(text, 52, :full_parts)[0].message) == dearer_without_link + "http://ዬዡ"
  expect texts(split(text, 52)) == [dearer_without_link.trim_suffix("ኳ"), "ኳhttp://ዬዡ/abc"]
}

test "and back again if that's inside another address" {
  first = "http://{dearer_without_link}"
  expect texts(split("a {first} http://ዬዡ/abc", 61)) == ["a ", "{first} ", "http://ዬዡ/abc"]
}

test "an address that fits a packet stays whole, even if less of it wouldn't fit" {
  address = "http://{dearer_without_ba}ባ"
  expect encode(address).size == 46
  expect split("{address} ይሰ", 46, :full_parts)[0].end < address.size
  expect texts(split("{address} ይሰ", 46)) == [address, " ይሰ"]
}

test "texts whose messages shrink as they grow are split as the rules say, for every packet" {
  text = each(
    "{dearer_without_ba} ባabc",
    "ab {dearer_without_ba}ባ。ባ",
    "ab{dearer_without_vav}\u{5F0} c",
    "{dearer_without_link} http://ዬዡ/abc",
    "a http://{dearer_without_link} http://ዬዡ/abc",
    "a http://{dearer_without_ba}ባ ይሰ",
  )
  cutting = each(Cutting.all)
  for packet_size in 1..65 { check_split(text, packet_size, cutting) }
}
