// Lemmas that show that sorting spans or pieces doesn't change how often they have each place.

part of places

proof fn same_spans_have_same_places(a: [Span], b: [Span]) {
  require is_permutation(a, b)
  claim every position: Int {
    a.count(span => span.has(position)) == b.count(span => span.has(position))
  }
}

pub proof fn same_pieces_have_same_places(a: [Piece], b: [Piece], window: Span, position: Int) {
  require is_permutation(a, b)
  claim a.count(piece => piece.starts_and_has(window, position))
    == b.count(piece => piece.starts_and_has(window, position))
}
