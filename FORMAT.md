# The format
A message is a series of codes, one for each character. There's no header, length or checksum, and
the empty text is the empty message. Numbers below are in hexadecimal.

The one exception is a *verbatim* message: the byte 7F, and then the whole text in UTF-8. The encoder
writes one when the codes would be longer than that.

## The state
A *window* is 128 consecutive code points, and starts at a multiple of 20. There are four movable
ones, in slots 0 to 3. The *mode* says what a byte from 80 to FF means. It's either one of those
slots, or one of two *wide ranges*, which divide the first 65,536 code points between them:

| Wide range | Its code points, in order | Mainly for |
|-|-|-|
| Han | 2C00 to ABFF | Chinese, Japanese, Yi |
| Hangul | AC00 to FFFF, and then 0000 to 2BFF | Korean, and dense mixtures of alphabets |

Every message begins in the mode of slot 0, with the windows at 00A0 (Latin), 0400 (Cyrillic), 0600
(Arabic) and 0900 (Devanagari).

## The codes
`n` is the number in the bytes after the first, lowest byte first. Its *offset* is its low seven
bits, and its *rest* is the bits above those.

| First byte | Size | Name | The character | Afterward |
|-|-|-|-|-|
| 09 to 0D, 20 to 7E | 1 | direct | That byte, as ASCII, in any mode | |
| 80 to FF, in a slot's mode | 1 | narrow | The slot's window + (byte − 80) | |
| 80 to FF, in a wide mode | 2 | wide | Number (byte − 80) × 100 + `n` of the range, from 0 | |
| 00 to 03, with a rest of 0 | 2 | shift | That slot's window + offset | |
| 00 to 03, with a rest of 1 | 2 | switch | That slot's window + offset | The mode is that slot |
| 04 | 3 | near move | Rest × 20 + offset | See below |
| 05 | 4 | far move | Rest × 20 + offset | See below |
| 06 | 3 | widen | `n` | The mode is the wide range that has `n` |
| 07 | 3 | literal | `n` | |
| 08 | 4 | long literal | `n` | |
| 0E to 1F | 2 | fixed shift | Fixed window number (byte − 0E) × 2 + rest, from 0, + offset | |

A move drops the window in slot 3, and slides each of the others up a slot. Slot 0 gets the window
that starts at rest × 20, and becomes the mode.

The 36 fixed windows hold what's often needed for just one character. In order, they start at:

    0000 0080 0100 0180 0200 0280 0300 1E80    controls, accented Latin and combining marks
    0480 0680 0900                             extra Cyrillic and Arabic letters, and the danda
    2000 2080 2100                             punctuation, joiners and currencies
    3000 3080 3100 FF00                        East Asian punctuation, kana and jamo
    2600 2680 2700 2B00 FE00                   symbols and variation selectors
    1F180 1F300 1F380 1F400 1F480 1F500 1F580  flags and emoji
    1F600 1F680 1F780 1F900 1F980 1FA80

## What a decoder refuses
It stops at the first fault, and gives the offset in the message at which that code starts. In a
verbatim message, each character's UTF-8 counts as a code, and the first is at offset 1.

| The fault | Its case |
|-|-|
| A code that's cut short by the end of the message, whatever the bytes that are there | truncated |
| A code for a surrogate, or for a number above 10FFFF | not a character |
| The byte 7F at the start of a code, in a message that isn't verbatim | not a character |
| A verbatim message that ends with some, but not all, of a character's UTF-8 | truncated |
| Any other bytes in a verbatim message that aren't UTF-8 | not a character |

Most characters have several codes, and a decoder accepts them all.
