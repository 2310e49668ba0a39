// What it means to have found a text's visible characters.

part of visible

// Whether these are the offset of each visible character in order, and then the text's size.
pub spec fn are_edges(text: Str, edges: [Size]) -> Bool {
  edges.first() == 0
    and edges.last() == text.size
    and (every edge in edges { text.is_boundary(edge) })
    and (every i in 0..edges.size {
      every j in 0..i { edges[j] < edges[i] }
    })
    and every i in 1..edges.size {
      edges[i] == edges[i - 1] + unicode.first_grapheme_size(text[edges[i - 1]..])
    }
}
