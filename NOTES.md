# Notes

## Rules that must always hold
1. What I send is what arrives: the same characters in the same order, with every combining mark
   and joiner as I typed it. If my text is split, that's true of its parts, read in order.
2. I never pay for more than one byte beyond my message's size in UTF-8.
3. Text that isn't valid UTF-8 is refused, with the position of the first fault. Valid text never is,
   except by splitting, when a visible character that would begin a part is too long for a packet.
4. My message, or any part of a split text, reads by itself, whatever else was sent or lost.
5. The format stays as it is, so every message that has already been sent still reads the same.
6. In any mixture of writing systems, I pay about a byte for a letter of most alphabets, and two for
   a character of a large script.
   - That holds whatever symbols are between the letters, and whatever came before them.
   - Large scripts above U+FFFF may take four bytes.
   - Three or more scripts that take turns every letter or two may cost more than the usual price.
7. Every part of a split text fits its packet, and no cut falls inside a visible character.
8. With words kept whole, my web address arrives in one part, if its own message fits a packet,
   whichever kinds of space are around it.
9. No bytes, text or packet size can crash or hang the program that's given them. Encoding and
   splitting take a bounded effort for each character.

## Other rules
- Any valid UTF-8 is text, including U+0000, noncharacters and code points that aren't assigned yet.
  A byte order mark is kept like any other character.
- There's no limit on the length of a text, or on the size of a packet.
- The price of rule 6 is for letters and symbols together, so a letter may take two bytes where that
  saves as much on the symbols. The symbols that take two are those in FORMAT.md's fixed windows.
- Visible characters follow the version of Unicode that Stet has, which is now 17.0.
- If an address begins inside a visible character, as after U+0600, all of that character is part of it.
- Once in a while, a message gets shorter as its text grows. Then:
  - If moving a cut back to a separator makes the message too long, the part stays full, unless that
    cuts a web address.
  - If the text before an address doesn't fit, though more of it did, the cut moves further back, to
    the nearest place that fits.
  - If an address begins a part and fits, but the part is full somewhere inside it, the cut moves
    forward to just after the address.
  - If a part could be full at more than one place, any of them will do, and the same text and packet
    size always get the same one.
  - If a visible character is too long by itself, but fits with all the text that's left, that text is
    the last part, and isn't refused.
