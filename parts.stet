// What splitting takes and gives. Callers get these types from manyscript.stet, which describes
// them.

part proofs/parts

import ./addresses { is_address }
import ./decoder { text_of }
import ./encoder { encode }
import ./visible { edges_of }

pub data Part { message: List<u8>, start: Size, end: Size }

pub type Cutting = whole_words | full_parts

pub data CharacterTooLong { offset: Size, size: Size }

CharacterTooLong is Shown {
  fn text(self) -> Text {
    "the visible character at byte {@offset} needs a packet of {@size} bytes"
  }
}
