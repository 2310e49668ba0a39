# Reviews
The bug that these two reviews found is fixed, and the owner has settled all seven of their questions.
NOTES.md and README.md have the answers.

## 2027-01-07, at 336ae32
One small bug, which costs bytes. I found no lost or changed text, no panic and no slow input.

### What I tried
All of it went through built callers, and one of them imported the package as README.md says.
- 300,000 odd byte strings, through `decode` and `encode_utf8`. The texts, faults and offsets matched a
  decoder written from FORMAT.md, and Python's UTF-8.
- Translated software messages in 146 locales, up to 3,000 lines of each. They all came back.
- 12,000 splits of texts with links, marks, flags and conjuncts, at 1 to 44 bytes. They all matched a
  version of the rules written from NOTES.md.
- Every character up to U+1FFFF, and the tags, in eight settings each. The cuts and refusals agreed with
  the grapheme clusters of Python's `regex`.
- 120,000 links among real text, at 70 to 160 bytes. Just one that would fit was cut, as in question 1.
- The price of 150,000 texts of real words in one to six scripts, and of 60,000 with emoji or
  punctuation between their words, each after other scripts.
- The time to split 24 hostile texts of about 300,000 characters, at 4 to 250,000 bytes. The slowest
  took under 6 s for both kinds of cutting together.

### Bug: after a Korean word, letters with ❤️ between them cost two bytes each
**Input.** `encode("안녕 " + "Я❤️".repeat(20))`, where each heart is U+2764 U+FE0F, as phones type it.

**The right answer** is about 107 bytes. Rule 6 in NOTES.md promises about a byte for a letter, in any
mixture. Its exception is for three or more scripts that take turns, and here one alphabet follows one
Korean word. By themselves, "안녕 " takes 6 bytes and the rest takes 101.

**The program** gives 126 bytes, and never recovers. With 1,000 letters it's 6,006, and not 5,007. Greek
and Thai letters do the same, and so do ☺️, ✌️, ♥️ and ☀️. The price is right after "你好 ", or with 😂 or
a bare U+2764 between the letters.

It can cost a packet. Take "안녕 ", and then "СДНЁМРОЖДЕНИЯЛЮБИМАЯМАМА" with ❤️ after each letter. That
takes 150 bytes, and `split` at 140 gives two parts. But the messages for those two pieces, joined, are
127 bytes, and `decode` reads them as the same text.

### For the owner to decide
These follow the rules as they're written, but could hurt a user.
1. **Should a second link be kept whole when no separator comes before it?** At 24 bytes,
   "http://a.example/1,http://b.example/2" is "http://a.example/1,http:" and "//b.example/2", though each
   link fits a packet. They count as one address, which is too long. The same happens when what's
   between them looks like a space: U+3000, which Chinese and Japanese keyboards type, U+00A0, or a
   space followed by an invisible U+200C or U+FE0F.
2. **Should the caller be told when an address is cut?** At 20 bytes,
   "Photos: https://pics.example/a7Kq2 enjoy" is "Photos: ", "https://pics.example" and "/a7Kq2 enjoy".
   The second part looks like a whole link, but opens another page. NOTES.md asks about this too.
3. **Should a link that begins "www." be kept whole?** It's cut like any word, as the ticket's case 8 asks.
4. **Is the link trusted to keep messages whole, and parts in order?** A message that has lost its end
   can decode to a shorter text with no failure, and nothing shows that a part is missing. README.md
   warns of both.

## 2027-01-07, at 16f294b
No new bug, but the one above is still there, and doesn't need Korean. Again I found no lost or changed
text, no panic and no slow input.

### What I tried
All of it went through built callers that import the package.
- Sizes, against a much wider search written from FORMAT.md. Real lines in 142 locales were within 0.2%
  of it in each, and texts of up to 12,000 characters within 0.8%. Random words in over 100 scripts
  were within 7%.
- The same for 60,000 texts crowded with emoji and symbols. A repeated phrase can be a third longer than
  it needs to be, but the worst ones that I read still had their usual price, apart from the bug.
- The price of 480,000 runs of one alphabet, with symbols, marks or emoji between its letters or words.
  1,255 were too dear, as below. In none of those were the symbols between whole words.
- 3,000 real texts, each split both ways at eight packet sizes in a row. None was refused, a larger
  packet never took more parts, and nor did full parts.
- The time to split 18 texts, such as chains of joiners, viramas, tags and jamo, at 100,000 and 800,000
  characters. It grew in line with the text, and the slowest took under 4 s.
- Builds for JavaScript and WebAssembly. They matched the native one in 40,000 calls, which included
  damaged messages, byte order marks and packet sizes from −1 to 2^53 − 1.
- README.md's prices for Persian, Urdu, Vietnamese and Amharic, which held. `stet prove deps` passes in a
  program that has added the package.

### The same bug: two emoji can double the price of later letters too
**Input.** `encode("⏰⌛ " + "Я❤️".repeat(20))`, where each heart is U+2764 U+FE0F.

**The right answer** is about 107 bytes, by rule 6, since this text has only one alphabet. The two pieces
take 6 and 101 bytes by themselves, and `decode` reads those messages, joined, as the same text.

**The program** gives 126 bytes. With 1,000 letters it's 6,006, and not 5,007. "⏰▶️ " and "⌛→ " do the
same, and so can a few Amharic letters, or symbols before an Armenian, Hebrew or Vietnamese word. After
"⏰ " alone, the price is right. It isn't only hearts: other pairs between the letters, such as ‼️ or °•,
do it too.

### For the owner to decide
These follow the rules as they're written, but could hurt a user. The four above are still open.

5. **Should a link that has 、。，！ or ？ in it be kept whole?** Japanese and Chinese page titles have them,
   but they end an address. At 33 bytes, "See https://ja.example/wiki/春、夏 ok" is
   "See https://ja.example/wiki/春、" and "夏 ok", though the link takes just 31. The first part looks
   like a whole link, but opens another page.
6. **Might the link join parts, as phones do with a long SMS?** At 8 bytes, "Цілую! Mañana" has two parts.
   If their messages are joined, `decode` gives "Цілую! Maёana" with no failure. Many texts survive that,
   such as README.md's own example, so a caller's trial could miss it. README.md warns against cutting a
   message, but not against joining two.
7. **Might the link pad a packet to its fixed size?** Each pair of zero bytes decodes as a character, so
   "Hello!" gains a no-break space, and "Γεια σου" gains U+0380. An odd number of them makes `decode`
   refuse the whole message as cut short. README.md speaks of packets of a fixed size, and says that a
   message has no length, but doesn't mention padding.
