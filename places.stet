// Where a message's bytes lie in the shared memory.

import ./ranges { Span }

// A span of the shared memory, which comes `at` bytes into its message.
pub data Piece { at: Size, span: Span }

pub fn Piece.empty() -> Piece { Piece { at: 0, span: Span { start: 0, end: 0 } } }
