// Judges the two spans of a link in a view as one read, for view.stet.

part of scratch

// Fails unless the two spans can be saved together. Then at least one of them fits by itself, and
// the other does once that one is saved.
pub inline fn Scratch.check_both(self, a: Span, b: Span) {
  claim if @refusal_to_save_both(a, b) is some(error) { fails error } else { succeeds }

  if not @plainly_takes(a, b) { @check_by_counting(a, b) }
}

// Whether two spans would fit even if each byte and range were new. That's usual, and quick to see.
inline fn Scratch.plainly_takes(self, a: Span, b: Span) -> Bool {
  claim if result { @refusal_to_save_both(a, b) is none }

  proof ranges.bounds_with_both(@saved, a, b)
  a.size() + b.size() <= @bytes.spare()
    and @saved.spare_ranges() >= 2
    and not (@payloads.overlaps(a) or @payloads.overlaps(b))
}

fn Scratch.check_by_counting(self, a: Span, b: Span) {
  claim if @refusal_to_save_both(a, b) is some(error) { fails error } else { succeeds }

  if a.joined(b) is some(both) {
    proof ranges.totals_with_joined(@saved, a, b, both)
    proof ranges.size_with_span(@saved, both)
    proof ranges.count_with_span(@saved, both)
    if not both.is_empty() { @check_room(both, @count_missing(both)) }
    return
  }

  proof ranges.totals_with_both(@saved, a, b)
  proof ranges.size_with_span(@saved, a)
  proof ranges.size_with_span(@saved, b)
  missing = @count_missing(a) + @count_missing(b)
  if missing > @bytes.spare() { fail Error.out_of_scratch(:bytes) }
  if not @saved.has_room_for_both(a, b) { fail Error.out_of_scratch(:ranges) }
}

// The rest is for the claims, and is never compiled.

// Why two spans can't be saved as one read, if they can't.
pub spec fn Scratch.refusal_to_save_both(self, a: Span, b: Span) -> Error? {
  if @is_any_gone_in(a) or @is_any_gone_in(b) { return :already_streamed }
  if @saved.size_with_both(a, b) > @bytes.capacity() { return :out_of_scratch(:bytes) }
  if @saved.count_with_both(a, b) > @saved.capacity() { return :out_of_scratch(:ranges) }
  none
}

// If two spans fit together, then one of them fits alone.
pub proof fn one_fits_first(scratch: Scratch, a: Span, b: Span) {
  claim if scratch.refusal_to_save_both(a, b) is none {
    scratch.refusal_to_save(if scratch.has_range_for(a) { a } else { b }) is none
  }

  claim scratch.refusal_to_save_both(a, b) == scratch.refusal_to_save_both(b, a)

  ranges.bounds_with_both(scratch.saved, a, b)
  ranges.order_is_ignored(scratch.saved, a, b)
  ranges.count_with_span(scratch.saved, a)
}

// Once that one has been saved, the other fits too.
pub proof fn other_fits_next(now: Scratch, earlier: Scratch, saved: Span, other: Span) {
  require now.has_saved(earlier, saved)
  require earlier.refusal_to_save_both(saved, other) is none
  claim now.refusal_to_save(other) is none
}
