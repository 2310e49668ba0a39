# Notes

## Open questions
None.

## Rules that must always hold
1. What I send is what arrives: the same characters in the same order, with every combining mark
   and joiner as I typed it.
2. I never pay for more than one byte beyond my message's size in UTF-8.
3. Text that isn't valid UTF-8 is refused, with the position of the first fault. Valid text never is,
   except by splitting, when a visible character that would begin a part is too long for a packet.
4. My message can be read by itself, whatever was sent or lost before it.
5. No bytes that arrive can crash or hang the program that reads them.
6. In any mixture of writing systems, I pay about a byte for a letter of most alphabets, and two for
   a character of a large script. Finding that coding takes a bounded effort for each character.
   - That holds whatever symbols are between the letters, and whatever came before them.
   - Large scripts above U+FFFF may take four bytes.
   - Three or more scripts that take turns every letter or two may cost more than the usual price.
7. Every part of a split text fits its packet, and reads by itself, whichever others are lost.
8. The parts, read in order, give exactly my text, and no cut falls inside a visible character.
9. No text or packet size can crash or hang the program that splits it. The effort for each character
   is bounded, whatever those are.
10. With words kept whole, my web address arrives in one part, if its own message fits a packet,
    whichever kinds of space are around it.
11. The rule for web addresses moves no cut in a text that has none, or that's split into full parts.
12. Every message that has already been sent still reads the same.

## Other rules
- A text's ordinary encoding is UTF-8.
- The format is our own, and stays as it is.
- A symbol between letters takes up to two bytes if one of FORMAT.md's fixed windows has it, and
  otherwise up to three, or four above U+FFFF. The price of rule 6 is for letters and symbols together,
  so a letter may take two bytes where that saves as much on the symbols.
- The link is trusted to deliver exactly each message's bytes, and the parts in order. So a message has
  no length, checksum or number.
- Any valid UTF-8 is text, including U+0000, noncharacters and code points that aren't assigned yet.
  A byte order mark is kept like any other character.
- There's no limit on the length of a text, or on the size of a packet.
- A visible character is an extended grapheme cluster, in the version of Unicode that Stet has, which
  is now 17.0.
- A part's message is exactly the ordinary message for its text. No part is empty, and if all the text
  that's left fits one packet, it's the last part.
- A part is full when one more visible character would make its message too long for the packet.
- Unless the caller asks for full parts, a full part's cut moves back to just after its last separator,
  if that gives up no more than a third of its visible characters. A separator is a visible character
  that is just a space, a tab, LF, CR, CR LF, or one of 。、，！？.
- With words kept whole, a cut that then falls inside a web address moves back to just before it,
  however much that gives up. A cut just before or just after an address isn't inside it.
- A web address begins with "http://" or "https://", in any mixture of small and capital ASCII letters,
  even straight after a letter or a bracket. It runs up to the next separator or the next visible
  character that has white space in it, which isn't part of it, or else to the end of the text. White
  space is any character with Unicode's White_Space property. Each of 。、，！？ ends an address, even
  within a link. An ASCII comma doesn't, and nor does another "http://" or "https://".
- A link that begins "www." isn't an address.
- An address that's too long for a packet is cut, and the caller isn't told. The first cut inside it
  still moves back, so it begins a part, and from there it's cut like other text.
- If an address begins inside a visible character, as after U+0600, all of that character is part of it.
- Once in a while, a message gets shorter as its text grows. Then:
  - If moving a cut back to a separator makes the message too long, the part stays full, unless that
    cuts a web address.
  - If the text before an address doesn't fit, though more of it did, the cut moves further back, to
    the nearest place that fits.
  - If an address begins a part and fits, but the part is full somewhere inside it, the cut moves
    forward to just after the address.
  - If a part could be full at more than one place, any of them will do, and the same text and packet
    size always get the same one.
  - If a visible character is too long by itself, but fits with all the text that's left, that text is
    the last part, and isn't refused.
- Splitting refuses a packet size below 1 first, then bytes that aren't UTF-8, and then a visible
  character that's too long. A refusal gives no parts.
