// Finds a text's visible characters, which are Unicode's extended grapheme clusters.
//
// They're numbered from 0, and number i runs from `edges[i]` to `edges[i + 1]`. A cut has the
// number of the visible character after it.

part proofs/visible

import unicode

// Returns the offset of each visible character, and then the text's size.
pub fn edges_of(text: Str) -> List<Size> {
  claim never panics
  claim terminates
  claim are_edges(text, result)

  var edges: List<Size> = [0], rest = text
  while not rest.is_empty() {
    rest = rest[unicode.first_graphemes(rest, 1).size..]
    edges.push(text.size - rest.size)
  }

  edges
}

// Whether a visible character ends a word.
pub fn is_separator(visible: Str) -> Bool {
  visible is " " | "\t" | "\n" | "\r" | "\r\n" | "。" | "、" | "，" | "！" | "？"
}
