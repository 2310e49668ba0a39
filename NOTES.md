# Notes

## Open questions
- **Is "its ordinary encoding" UTF-8?** We take it to be, both for the limit on size and for what
  counts as invalid text.
- **Do messages have to be readable by an existing decoder?** The spec's terms resemble those of
  SCSU (Unicode's UTS #6), but it names no standard, and SCSU can't keep the one-byte limit, since
  it spends two bytes on most control characters. So the format is our own.
- **Does the link say where a message ends, and catch damage?** We assume that it does, and spend no
  bytes on a length or a checksum. So a message that's changed in transit, or cut between two
  characters, can decode to other text.
- **Do the large scripts above U+FFFF have to take two bytes too?** The wide ranges end at U+FFFF.
  So a Han ideograph above that, such as the everyday Cantonese 𨋢, or a Tangut character usually
  takes four bytes, as it does in UTF-8. Doing better needs a change to the format, which we haven't
  made.
- **Does rule 6 cover three or four scripts that take turns every letter or two?** We take it not to.
  In one or two such texts in a hundred, the search never gives each script a window, and pays up to
  three quarters of a byte more for each letter than that would. Doing better would take a wider and
  slower search, but no change to the format.

## Rules that must always hold
1. What I send is what arrives: the same characters in the same order, with every combining mark
   and joiner as I typed it.
2. I never pay for more than one byte beyond my message's size in UTF-8.
3. Text that isn't valid is refused, with the position of the first fault. Valid text never is.
4. My message can be read by itself, whatever was sent or lost before it.
5. No bytes that arrive can crash or hang the program that reads them.
6. In any mixture of writing systems, I pay about a byte for a letter of most alphabets, and two for
   a character of a large script. Finding that coding takes a bounded effort for each character.

## Other rules
- Any valid UTF-8 is text, including U+0000, noncharacters and code points that aren't assigned yet.
  A byte order mark is kept like any other character.
- There's no limit on the length of a text.
