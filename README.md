# manyscript
A Stet package that codes short messages compactly, in any mixture of writing systems. Most alphabets
take about one byte a letter, Chinese and Korean two a character, and common emoji two. Printable
ASCII, tabs and line ends are unchanged. It needs no training, and each message stands alone.

It keeps four movable windows on the character set, and codes a character by its offset in one. A
bounded search decides when to shift for one character, switch, move a window or use wide codes.
[FORMAT.md](FORMAT.md) gives the bytes. The format is this package's own, so both ends need it.

## Using it
Add this folder to your program with `stet add DIR crew/manyscript`, and then:

```stet
import crew/manyscript

fn main() {
  text = "Мамо, я вже в порту. Цілую!"
  message = manyscript.encode(text)
  Console.print("{text.size} bytes became {message.size}")  // 46 bytes became 28
  Console.print(manyscript.decode(message))
}
```

| Call | Returns | Fails with |
|-|-|-|
| `encode(text: Str)` | The message, as a `List<u8>` | Nothing |
| `encode_utf8(bytes: [u8])` | The same, for bytes that haven't been checked | `InvalidText { offset }`, where the offset counts bytes from 0 |
| `decode(message: [u8])` | The `Text` | `Damaged`, which is `:truncated(offset)` or `:not_a_character(offset)` |

A message has no length or checksum, so send it over a link that keeps it whole. One that's damaged
may decode to other text.

demo/main.stet shows messages in several languages. Build it with
`stet build demo/main.stet -o tmp/demo`, and run `tmp/demo`.

## Size and speed
These are totals for some 4,000 lines of translated software messages in each language, of 15 to 200
characters, each coded by itself. SCSU is Unicode's scheme of the same kind, as ICU writes it.

| Language | UTF-8 | SCSU | manyscript |
|-|-:|-:|-:|
| Spanish | 200,289 | 196,111 | 196,111 |
| Vietnamese | 222,347 | 195,486 | 187,766 |
| Ukrainian | 319,138 | 190,013 | 189,980 |
| Hindi | 348,220 | 144,123 | 144,123 |
| Thai | 391,906 | 161,580 | 161,580 |
| Chinese | 214,785 | 181,155 | 165,658 |
| Japanese | 276,700 | 170,983 | 171,657 |
| Korean | 250,868 | 221,208 | 191,989 |

An alphabet that doesn't fit one window costs more. A character outside ASCII averages 1.2 bytes in
Persian, 1.3 in Urdu, 1.5 in Vietnamese and 1.7 in Amharic.

On one core, such a line usually takes 1 to 2 µs to encode (8 for Japanese), and under 0.5 µs to
decode. Time and memory grow in line with the text. The slowest input that we found takes 1.7 µs a
character. To measure your own messages, build bench/main.stet in the same way as the demo, and give
it one on each line of its standard input.

## What's proved
- Every valid text gets a message. No text can make `encode` panic or hang, and no bytes can do so to
  `encode_utf8`.
- Decoding a message that was encoded gives exactly the same text, so no mark or joiner is changed,
  dropped or moved. That needs nothing but the message, and holds whatever the search decides.
- A message is at most one byte longer than its text's UTF-8.
- `encode_utf8` refuses exactly the bytes that aren't UTF-8, with the offset of the first fault.
- No bytes can make `decode` panic or hang, and it returns at most four bytes for each one.
- When `decode` refuses a message, everything before the failure's offset is sound, and the code there
  has the fault that the failure names. A sound message that has only lost its end is never refused
  as `:not_a_character`.

Where those proofs stop:
- They assume that memory doesn't run out, and say that a call ends but not how soon.
- They take a code's size and meaning from the decoder's own `read_code`. So the two ends are proved
  to agree with each other, and not with FORMAT.md.

## What's only tested
- **That messages are compact.** One part is proved: when asked to move a window, or to leave the
  windows and the mode alone, the encoder picks the shortest code that does so. When to change them is
  up to the search, which is bounded, and can miss the shortest coding. It's compared with an
  exhaustive search on sample messages, and on every four characters from a set of nine. After
  generated mixtures, a run in any of 22 scripts has to cost one byte a letter, or two for a large
  script, and at most 8 more in all. So do words in one or two of those scripts, with a byte for each
  change of script and at most 8 more for each script. No test draws words in three or more to check
  their price. The figures above were measured by hand.
- **That the effort for each character is bounded.** test/effort.py counts the work and the memory for
  thirteen kinds of input, including the slowest that we know, at 1,000 and 32,000 characters. It holds
  each to a fixed limit for a character. test/large.py runs a million characters at a time.
- **That the bytes are those of FORMAT.md.** The decoder's texts, and the case and offset of its
  failures, are compared with those of a plain one that follows that page, and with codes that were
  worked by hand. That covers every code of up to three bytes, and a sample of those of four.
