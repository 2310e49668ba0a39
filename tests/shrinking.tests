// Once in a while, a message gets shorter as its text grows. NOTES.md says how such a text is
// split.

import manyscript { CharacterTooLong, Cutting, decode, encode, split }
import ./helpers { texts }
import ./plain_splitting { check_split }

// Each of these takes a byte less once the letter that's named is added.
const dearer_without_ba = "ኩኾሥሶጲኄካክፌቑኁፈደ፜ዹዅ፮ዙጱሥሰኑጋ"

const dearer_without_vav =
  "a\u{656}\u{353}\u{355}\u{E0070}\u{A8E1}\u{A8EB}\u{A8E9}\u{59D}\u{59A}\u{5B7}\u{E0071}"

test "a cut doesn't move back if the shorter text wouldn't fit" {
  words = "{dearer_without_ba} "
  expect encode(words).size == 41 and encode(words + "ባ").size == 40
  expect texts(split(words + "ባabc", 40)) == [words + "ባ", "abc"]
}

test "the rest is one part if it fits, even if less of it wouldn't" {
  expect encode(dearer_without_ba).size == 40
  expect split(dearer_without_ba + "ባ", 39).size == 1

  expect encode(dearer_without_vav).size == 26
  expect split(dearer_without_vav + "\u{5F0}", 25).size == 1
}

test "a first character that's too long is refused, even if it fits with some of what follows" {
  expect split(dearer_without_vav + "\u{5F0}abc", 25) fails CharacterTooLong { offset: 0, size: 26 }
}

// This takes a byte less once "http://ዬዡ" is added.
const dearer_without_link = "ሬ፛ሸ።ኅኦጥኽሱሡጆሕዝጹው኎ጚ፬ኣፘሑ፨ሤፒጋኳ"

test "a cut moves further back if the text before an address wouldn't fit" {
  text = "{dearer_without_link}http://ዬዡ/abc"
  expect encode(dearer_without_link).size == 53
  expect decode(split(text, 52, :full_parts)[0].message) == dearer_without_link + "http://ዬዡ"
  expect texts(split(text, 52)) == [dearer_without_link.trim_suffix("ኳ"), "ኳhttp://ዬዡ/abc"]
}

test "a cut that moves back from one address into another moves back again" {
  first = "http://{dearer_without_link}"
  expect texts(split("a {first} http://ዬዡ/abc", 61)) == ["a ", "{first} ", "http://ዬዡ/abc"]
}

test "an address that fits a packet stays whole, even if less of it wouldn't fit" {
  address = "http://{dearer_without_ba}ባ"
  expect encode(address).size == 46
  expect split("{address} ይሰ", 46, :full_parts)[0].end < address.size
  expect texts(split("{address} ይሰ", 46)) == [address, " ይሰ"]
}

test "texts whose messages shrink as they grow are split as the rules say, for every packet" {
  text = each(
    "{dearer_without_ba} ባabc",
    "ab {dearer_without_ba}ባ。ባ",
    "ab{dearer_without_vav}\u{5F0} c",
    "{dearer_without_link} http://ዬዡ/abc",
    "a http://{dearer_without_link} http://ዬዡ/abc",
    "a http://{dearer_without_ba}ባ ይሰ",
  )
  cutting = each(Cutting.all)
  for packet_size in 1..65 { check_split(text, packet_size, cutting) }
}
