// Lemmas that show which values the scratch space holds once it has saved or freed a span.

part of scratch

pub proof fn saved_byte_has_a_value(scratch: Scratch, position: Size) {
  claim scratch.is_saved(position) == any byte: u8 { scratch.holds(position, byte) }

  if scratch.is_saved(position) {
    rank = scratch.saved.first_gap(Span { start: position, end: position + 1 }).rank - 1
    prove scratch.holds(position, scratch.bytes.items()[rank])
  }
}

// A byte that was already saved can't have gained a second value.
proof fn old_byte_is_unchanged(now: Scratch, earlier: Scratch, position: Size, byte: u8) {
  require now.keeps_bytes_of(earlier)
  claim if now.holds(position, byte) and earlier.is_saved(position) {
    earlier.holds(position, byte)
  }

  if earlier.is_saved(position) {
    rank = earlier.saved.first_gap(Span { start: position, end: position + 1 }).rank - 1
    prove earlier.holds(position, earlier.bytes.items()[rank])
  }
}

proof fn new_byte_is_in_span(
  now: Scratch,
  earlier: Scratch,
  span: Span,
  rank: Int,
  position: Size,
  byte: u8,
) {
  require now.has_saved(earlier, span), now.keeps_bytes_of(earlier), now.holds_in_a_row(span, rank)
  claim if now.holds(position, byte) and not earlier.holds(position, byte) {
    span.has(position) and byte == now.bytes.items()[rank + (position - span.start)]
  }

  old_byte_is_unchanged(now, earlier, position, byte)
}

// The bytes above a span that's given back move down by as much as their ranks do.
proof fn moved_byte_is_unchanged(
  now: Scratch,
  earlier: Scratch,
  span: Span,
  freed: Span,
  position: Size,
  byte: u8,
) {
  require now.saved.is_difference_of(earlier.saved, span)
  require now.saved.has_closed_up(earlier.saved, span, freed, position)
  require now.saved.size == earlier.saved.size - freed.size()
  require every rank in 0..now.saved.size {
    now.bytes.items()[rank]
      == earlier.bytes.items()[if rank < freed.start { rank } else { rank + freed.size() }]
  }

  claim now.holds(position, byte) == (earlier.holds(position, byte) and not span.has(position))

  if now.is_saved(position) {
    rank = earlier.saved.first_gap(Span { start: position, end: position + 1 }).rank - 1
    prove now.holds(position, earlier.bytes.items()[rank])
  }
}
