# manyscript
This is a Stet package that codes short messages compactly, in any mixture of writing systems. It's for
programs that send text over a link where every byte costs, such as one that lets a ship's crew message
home in dozens of languages. It can also split a long text into parts that each fit a packet.

Most alphabets take about one byte a letter, Chinese and Korean take two a character, and common emoji
take two. Printable ASCII, tabs and line ends are unchanged. A message is never more than one byte
longer than its text's UTF-8. The package needs no training, and each message stands alone.

It keeps four movable windows on the character set, and codes a character by its offset in one. A
bounded search decides when to shift for one character, switch, move a window or use wide codes.
[FORMAT.md](FORMAT.md) gives the bytes. The format is this package's own, so both ends need it.

## Encoding and decoding
Add this folder to your program with `stet add DIR crew/manyscript`, where DIR is its path. Then this
program encodes a text and reads it back, and prints what its comments show.

```stet
import crew/manyscript

fn main() {
  text = "Мамо, я вже в порту. Цілую!"
  message = manyscript.encode(text)
  Console.print("{text.size} bytes became {message.size}")  // 46 bytes became 28
  Console.print(manyscript.decode(message))  // Мамо, я вже в порту. Цілую!
}
```

These are all of the package's functions.

| Call | Returns | Fails with |
|-|-|-|
| `encode(text: Str)` | The message, as a `List<u8>` | Nothing |
| `encode_utf8(bytes: [u8])` | The same, for bytes that haven't been checked | `InvalidText { offset }`, where the offset counts bytes from 0 |
| `decode(message: [u8])` | The `Text` | `Damaged`, which is `:truncated(offset)` or `:not_a_character(offset)` |
| `split(text: Str, packet_size: Int, cutting = :whole_words)` | A `List<Part>`, in order | `InvalidPacketSize { size }` or `CharacterTooLong { offset, size }` |
| `split_utf8(bytes: [u8], packet_size: Int, cutting = :whole_words)` | The same, for bytes that haven't been checked | Those, or `InvalidText { offset }` |

**The link has to deliver exactly a message's bytes,** no more and no fewer. A message has no length or
checksum, so one that's been changed may decode to other text, with no failure.

**Remove any padding before you decode.** With two zero bytes after it, "Hello!" gains a no-break space.
A message can end with a zero byte of its own, so don't just strip zeros. If your link pads its packets,
send the message's length too, and leave room for it in the packet size.

demo/main.stet shows messages in several languages. Build it with
`stet build demo/main.stet -o tmp/demo`, and run `tmp/demo`.

## Splitting a long text
If your link carries packets of a limited size, such as 140 bytes for SMS, split the text to fit them.
Don't cut a message, since its later pieces would be unreadable. This program splits a text for packets
of 18 bytes.

```stet
import crew/manyscript

fn main() {
  text = "Мамо, я вже в порту. Цілую!"
  for part in manyscript.split(text, 18) {
    // 0 to 23 in 15 bytes: Мамо, я вже в
    // 23 to 46 in 14 bytes: порту. Цілую!
    words = manyscript.decode(part.message)
    Console.print("{part.start} to {part.end} in {part.message.size} bytes: {words}")
  }
}
```

A part's `message` is the ordinary message for `text[part.start..part.end]`, so `decode` reads it by
itself, and you can show which words weren't delivered. Positions count bytes of UTF-8 from 0. A part is
often shorter than a packet, and any padding has to be removed from it, as above.

**Decode each part by itself, and only then join the texts.** Don't join the parts' bytes, or send them in
a way that does, as a phone joins a long SMS. At 8 bytes, "Цілую! Mañana" has two parts, and if their
messages are joined they decode to "Цілую! Maёana", with no failure.

**Parts carry no order of their own.** They have no header or number, so the reader can't tell that one
is missing or out of turn. If your link doesn't see to that, number them yourself, and leave room for
the number in the packet size.

### Where the cuts fall
The package only cuts between *visible characters*, which are Unicode's extended grapheme clusters. So
a letter keeps its marks, and an emoji sequence, a flag or CR LF stays whole. No part is empty, and the
empty text has no parts.

If all the text that's left fits one packet, it's the last part. Otherwise the cut is chosen in three
steps:
1. The part is filled, until one more visible character would make its message too long.
2. To keep words whole, the cut moves back to just after the part's last *separator*, if that gives up
   no more than a third of its visible characters and the shorter text still fits. A separator is a
   visible character that is just an ASCII space, a tab, LF, CR, CR LF or one of 。、，！？.
3. If the cut is now inside a web address, it moves back to just before the address, however short that
   leaves the part. A cut just before or just after an address isn't inside it.

To stop after the first step, which ignores words and addresses and takes fewer packets, call
`split(text, 140, :full_parts)`. Once in a while a message gets shorter as its text grows, and
[NOTES.md](NOTES.md) says where the cut goes then.

### Web addresses
By default, a web address arrives in one part if its own message fits a packet. At 30 bytes,
"Photos: https://pics.example/a7Kq2 enjoy" is "Photos: ", "https://pics.example/a7Kq2 " and "enjoy".

An address begins with `http://` or `https://`, in any mixture of small and capital ASCII letters, even
straight after a letter or a bracket. It stops before the next separator, or before the next visible
character that has any of Unicode's white space in it, or else at the end of the text.

That isn't always what a person would call the link, and not every address fits. So a link can be cut
in these four cases, and **you aren't told when that happens.** The reader has to join the parts' texts
to open it.
- **The address is too long for a packet.** The text isn't refused. The address begins a part, and from
  there it's cut like other text.
- **Other text runs on from the link, and together they're too long.** A full stop, an ASCII comma and
  another `http://` don't end an address, and nor does one of 。、，！？ that has a mark or joiner after it.
  So the second of two links can be cut, even though it would fit a packet.
- **The link has one of 。、，！？ in it.** The address ends there, and the rest is ordinary text. At 33 bytes,
  "See https://ja.example/wiki/春、夏 ok" is "See https://ja.example/wiki/春、" and "夏 ok".
- **The link has no `http://` or `https://`.** So www.pics.example is cut like any other word.

### Refusals
When splitting refuses a text, it gives no parts. It checks for these faults in this order:
1. `InvalidPacketSize` means that the packet size is below 1.
2. `InvalidText` means that the bytes aren't UTF-8.
3. `CharacterTooLong` means that the visible character at `offset` would begin a part, but its own
   message takes `size` bytes, which is more than a packet. A family emoji can take 13.

## Size and speed
These are totals for some 4,000 lines of translated software messages in each language, of 15 to 200
characters, each coded by itself. SCSU is Unicode's scheme of the same kind, as ICU writes it.

| Language | UTF-8 | SCSU | manyscript |
|-|-:|-:|-:|
| Spanish | 200,289 | 196,111 | 196,111 |
| Vietnamese | 222,347 | 195,486 | 187,766 |
| Ukrainian | 319,138 | 190,013 | 189,980 |
| Hindi | 348,220 | 144,123 | 144,123 |
| Thai | 391,906 | 161,580 | 161,580 |
| Chinese | 214,785 | 181,155 | 165,658 |
| Japanese | 276,700 | 170,983 | 171,657 |
| Korean | 250,868 | 221,208 | 191,989 |

An alphabet that doesn't fit one window costs more. A character outside ASCII averages 1.2 bytes in
Persian, 1.3 in Urdu, 1.5 in Vietnamese and 1.7 in Amharic.

Symbols between letters don't raise the letters' price. Common ones take two bytes for each code point,
so ❤️, which has two, takes four. Others, such as → and ⌛, take up to three, or four above U+FFFF.

On one core, such a line usually takes 1 to 2 µs to encode (8 for Japanese), and under 0.5 µs to
decode. Time and memory grow in line with the text. The slowest input that we found takes 1.9 µs a
character. To measure your own messages, build bench/main.stet in the same way as the demo, and give
it one on each line of its standard input.

Splitting encodes each part several times. A million Cyrillic letters take about 0.1 s, and a million
random Ethiopic ones about 4 s. To measure your own text, build bench/split.stet, and give it a packet
size as its argument and the text as its standard input.

## What's proved
- Every valid text gets a message. No text can make `encode` panic or hang, and no bytes can do so to
  `encode_utf8`.
- Decoding a message that was encoded gives exactly the same text, so no mark or joiner is changed,
  dropped or moved. That needs nothing but the message, and holds whatever the search decides.
- A message is at most one byte longer than its text's UTF-8.
- `encode_utf8` refuses exactly the bytes that aren't UTF-8, with the offset of the first fault.
- When the encoder is asked to move a window, or to leave the windows and the mode alone, it picks the
  shortest code that does so.
- No bytes can make `decode` panic or hang, and its text is at most four times the message's size.
- When `decode` refuses a message, it gives the offset and the kind of the first fault. A good message
  that has only lost its end is never refused as `:not_a_character`, but it may decode to a shorter
  text with no refusal at all.
- Every part of a split fits its packet, isn't empty, and is the ordinary message for the text between
  its positions. Each decodes by itself, and in order they give exactly the text.
- No cut falls inside a visible character.
- With words kept whole, no cut falls inside a web address whose own message fits a packet. The address
  includes any text or link that runs on from it, as described above, and all of that has to fit.
- No text, bytes or packet size can make `split` or `split_utf8` panic or hang.
- Splitting refuses exactly the packet sizes below 1, and then exactly the bytes that aren't UTF-8, with
  the offset of the first fault.
- Any other refusal to split gives the offset of a visible character whose own message is longer than a
  packet, and that message's size. That the character would begin a part is only tested.

Those proofs have these limits:
- They assume that memory doesn't run out, and say that a call ends but not how soon.
- They take a code's size and meaning from the decoder's own `read_code`. So the two ends are proved
  to agree with each other, and not with FORMAT.md.
- They take visible characters and white space from Stet's libraries.
- They only cover an address whose first "h" and "t" are in separate visible characters. That this is
  true of every address is only tested.

## What's only tested
**Messages are compact.** The search is bounded, and can miss the shortest coding. It's compared with an
exhaustive search on sample messages, and on every four characters from a set of nine. Other tests put
each of these after generated mixtures of scripts, and check its price:
- A run in any of 22 scripts has to cost one byte a letter, or two for a large script, and at most 8 more
  in all.
- Words in one or two of those scripts have the same price, with a byte for each change of script and at
  most 8 more for each script. No test draws words in three or more scripts to check their price.
- Letters of any of 18 alphabets, with up to 40 symbols between them, have to cost a byte each and at
  most 8 more in all, with the symbols at the prices above.

The other figures under "Size and speed" were measured by hand.

**The effort for each character is bounded.** test/effort.py counts the work and the memory for fifteen
kinds of input, including the slowest that we know, at 1,000 and 32,000 characters. It holds each to a
fixed limit for a character. It does the same for splitting ten kinds of text, into small packets and
ones that grow with the text. test/large.py runs a million characters at a time.

**The cuts are the ones described above.** Splits and refusals of generated texts are compared with a plain
version of the rules, which measures every possible cut. That checks that parts are full, that words are
kept whole, that a cut moves no further than it has to for a web address, that addresses move no other
cut, and that the rest is one part if it fits.

**The bytes are those of FORMAT.md.** The decoder's texts, and the case and offset of its failures, are
compared with those of a plain one that follows that page, and with codes that were worked by hand. That
covers every code of up to three bytes, and a sample of those of four.
