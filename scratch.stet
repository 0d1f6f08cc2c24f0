// The record of what one request has fetched. Only this module fetches shared bytes.

part scratch_messages, links/view_scratch, proofs/scratch_limits, proofs/values

import ./packed { Packed }
import ./ranges { Gap, RangeSet, Span, position_limit }
import ./readonce { Error, Limits, Memory }

// `bytes` has the saved bytes in the order of their positions. So a byte's rank in `saved` is its
// index there, and any saved span can be lent as one slice.
//
// `payloads` has each span that's been streamed or given back, whole, including any saved bytes
// inside it. Its other bytes are gone, which means that they can't be had again in this request.
pub type Scratch { saved: RangeSet, bytes: Packed, payloads: RangeSet }
  claim @saved.size == @bytes.size

pub fn Scratch.new(limits: Limits) -> Scratch {
  claim every position: Int { not result.has_used(position) }
  claim result.has_limits(limits)

  Scratch {
    saved: RangeSet.new(limits.ranges),
    bytes: Packed.new(limits.bytes),
    payloads: RangeSet.new(limits.payloads),
  }
}

pub fn Scratch.clear(edit self) {
  claim every position: Int { not @has_used(position) }
  claim @has_limits_of(old self)

  @saved.clear()
  @bytes.clear()
  @payloads.clear()
}

// How much of each limit is in use.
pub fn Scratch.used(self) -> Limits {
  claim @is_counted_by(result)

  proof ranges.totals(@saved)
  proof ranges.totals(@payloads)
  Limits { bytes: @saved.size, ranges: @saved.count, payloads: @payloads.count }
}

// Fetches those of a span's bytes that aren't saved yet, and lends all of them to `use`.
pub inline fn Scratch.with_saved<R: Owned, E>(
  edit self,
  span: Span,
  use: fn([u8]) -> R fails E,
) -> R {
  rank = @save(span)
  @bytes.with_slice(rank, span.size(), use)
}

// Saves a span, and returns where it starts in `bytes`.
inline fn Scratch.save(edit self, span: Span) -> Size {
  claim if (old self).refusal_to_save(span) is some(error) { fails error } else { succeeds }
  claim if succeeds { @has_saved(old self, span) }
  claim fetched_once(old self, self, span)
  claim if fails { Memory.fetch never called and identical(self, old self) }
  claim @keeps_bytes_of(old self) and @holds_what_was_fetched()
  claim @has_fetched_all_saved_since(old self)
  claim if succeeds { @holds_in_a_row(span, result) }

  // This is judged as each fetch starts, so a caller that saves many spans can rely on it midway.
  claim before Memory.fetch(at, into) {
    span.start <= at and at + into.size <= span.end and (old self).is_first_fetch(at, into.size)
  }

  proof ranges.size_with_span(@saved, span)
  proof ranges.count_with_span(@saved, span)
  gap = @saved.first_gap(span)
  if span.is_empty() { return 0 }
  if gap.span.is_empty() { return gap.rank - span.size() }

  if gap.span == span {
    // This is the usual first read, which needs no loop.
    if @payloads.overlaps(span) { fail Error.already_streamed }
    @check_room(span, span.size())
    @fetch_gap(gap, span.size())
    return gap.rank
  }

  @save_gaps(span)
  after = @saved.first_gap(span)
  prove after.span.is_empty() by {
    prove if not after.span.is_empty() { not @saved.has(after.span.start) }
  }

  after.rank - span.size()
}

fn Scratch.save_gaps(edit self, span: Span) {
  proved require span.start < span.end
  claim if (old self).refusal_to_save(span) is some(error) { fails error } else { succeeds }
  claim if succeeds { @has_saved(old self, span) }
  claim fetched_once(old self, self, span)
  claim if fails { Memory.fetch never called and identical(self, old self) }
  claim @keeps_bytes_of(old self) and @holds_what_was_fetched()
  claim @has_fetched_all_saved_since(old self)

  proof ranges.size_with_span(@saved, span)

  // All of the span is checked before any of it is fetched, so that a failure changes nothing.
  @check_room(span, @count_missing(span))

  var rest = span
  while not rest.is_empty() {
    // All of the span below `rest` has been saved.
    invariant span.start <= rest.start and rest.end == span.end
    invariant @has_saved(old self, Span { start: span.start, end: rest.start })

    // Moving bytes out of a gap's way loses none of them.
    invariant @keeps_bytes_of(old self) and @holds_what_was_fetched()

    // Nothing is saved but what was fetched, and no byte is fetched twice.
    invariant @has_fetched_all_saved_since(old self)
    invariant fetched_once(old self, self, Span { start: span.start, end: rest.start })
    invariant @saved.has_slot_for(rest)
    invariant @saved.size == old @saved.size + (old @saved).lacking(span.start, rest.start)
    decreases rest.size()

    gap = @saved.first_gap(rest)
    proof ranges.gap_is_counted(old @saved, span, rest.start, gap.span)
    if not gap.span.is_empty() { @fetch_gap(gap, gap.span.size()) }
    prove @saved.has(gap.span.end - 1)
    rest = rest.after(gap.span)
  }
}

pub inline fn Scratch.has_range_for(self, span: Span) -> Bool { @saved.has_room_for(span) }

inline fn Scratch.check_room(self, span: Span, missing: Size) {
  if missing > @bytes.spare() { fail Error.out_of_scratch(:bytes) }
  if not @saved.has_room_for(span) { fail Error.out_of_scratch(:ranges) }
}

// Fetches a gap into its place among the saved bytes.
// `size` is the gap's, and is passed apart from it so that it can be a constant.
inline fn Scratch.fetch_gap(edit self, gap: Gap, size: Size) {
  proved require @saved.is_gap(gap) and size == gap.span.size()
  proved require @saved.has_slot_for(gap.span) and size <= @bytes.spare()
  claim @keeps_bytes_of(old self) and @holds_what_was_fetched()
  claim @has_fetched_all_saved_since(old self)
  claim every Memory.fetch(at, into) returned _ { at == gap.span.start and into.size == size }
  claim Memory.fetch.calls.size == 1 and fetched_in_order(gap.span)
  claim @has_saved(old self, gap.span)
  claim @saved.size == old @saved.size + size
  claim @holds_in_a_row(gap.span, gap.rank)

  @bytes.insert(gap.rank, size, (edit into) => Memory.fetch(gap.span.start, edit into))
  @saved.fill(gap)

  // These spare the proofs a long search, which every importer would have to repeat.
  prove @holds_in_a_row(gap.span, gap.rank)
  prove @keeps_bytes_of(old self)
  prove every position: Size, byte: u8 {
    if @holds(position, byte) and not (old self).holds(position, byte) {
      gap.span.has(position) and byte == @bytes.items()[gap.rank + (position - gap.span.start)]
    }
  } by {
    new_byte_is_in_span(self, old self, gap.span, gap.rank, position, byte)
  }
}

// Passes a span to `sink` a buffer at a time, and records that its unsaved bytes are gone.
pub fn Scratch.stream<E>(edit self, span: Span, edit buffer: [u8], sink: fn([u8]) fails E) {
  require buffer.size > 0 or span.is_empty()

  claim if (old self).refusal_to_stream(span) is some(error) {
    fails Error(error)
  } else {
    not (fails Error) and @has_streamed(old self, span)
  }

  claim fetched_once(old self, self, span) except [sink]
  claim if fails Error { Memory.fetch never called and identical(self, old self) } except [sink]
  claim if fails Error(_) { buffer == old buffer }
  claim buffer.size == (old buffer).size
    and every index in span.size()..buffer.size { buffer[index] == (old buffer)[index] }

  claim if succeeds and span.size() <= buffer.size {
    @agrees_with(span.start, buffer[..span.size()])
      and @is_source_of(span.start, buffer[..span.size()])
  }

  proof ranges.count_with_span(@payloads, span)
  if span.is_empty() { return }
  @check_none_gone(span)
  if not @payloads.has_room_for(span) { fail Error.out_of_scratch(:payloads) }

  // This comes before the first fetch, since `sink` may fail at any chunk.
  @payloads.add(span)

  var start = span.start
  while start < span.end {
    invariant fetched_once(old self, self, Span { start: span.start, end: start })

    chunk = Span { start, end: min(start + buffer.size, span.end) }
    @gather(chunk, edit buffer[..chunk.size()])
    sink(buffer[..chunk.size()])
    start = chunk.end
  }
}

// Fills `out` with a span's bytes, taking those that are saved from their copy.
fn Scratch.gather(self, span: Span, edit out: [u8]) {
  require out.size == span.size()
  claim @agrees_with(span.start, out)
  claim @is_source_of(span.start, out)
  claim fetched_in_order(span)
  claim every Memory.fetch(at, into) returned _ {
    every position in at..at + into.size { not @saved.has(position) }
  }

  var rest = span
  while not rest.is_empty() {
    invariant @is_source_of(span.start, out[..rest.start - span.start])

    // This follows from the line above, but only by a long search.
    invariant @agrees_with(span.start, out[..rest.start - span.start])
    invariant fetched_in_order(Span { start: span.start, end: rest.start })
    invariant every Memory.fetch(at, into) returned _ {
      every position in at..at + into.size { not @saved.has(position) }
    }

    gap = @saved.first_gap(rest)
    edit unfilled = out[rest.start - span.start..]
    saved_size = gap.span.start - rest.start
    @bytes.copy_to(gap.rank - saved_size, edit unfilled[..saved_size])
    if not gap.span.is_empty() {
      Memory.fetch(gap.span.start, edit unfilled[saved_size..saved_size + gap.span.size()])
    }

    rest = rest.after(gap.span)
  }
}

// Frees a span's saved bytes, and records that all of it is gone. Marking only what was fetched
// would take an entry for each field, where spans that lie end to end share one.
pub fn Scratch.give_back(edit self, span: Span) {
  claim if (old self).refusal_to_give_back(span) is some(error) {
    fails error and identical(self, old self)
  } else {
    succeeds and @has_given_back(old self, span)
  }

  claim if succeeds {
    @used().bytes == (old self).used().bytes - (old self).saved_in(span)
  }

  proof ranges.count_with_span(@payloads, span)
  proof ranges.count_without_span(@saved, span)
  if span.is_empty() { return }
  if not @saved.has_room_without(span) { fail Error.out_of_scratch(:ranges) }
  if not @payloads.has_room_for(span) { fail Error.out_of_scratch(:payloads) }

  @payloads.add(span)
  freed = @saved.remove(span)
  @bytes.remove(freed.start, freed.size())
  proof ranges.size_without_span(@saved, old @saved, span)
  prove every position: Size, byte: u8 {
    @holds(position, byte) == ((old self).holds(position, byte) and not span.has(position))
  } by {
    moved_byte_is_unchanged(self, old self, span, freed, position, byte)
  }
}

inline fn Scratch.check_none_gone(self, span: Span) { _ = @count_missing(span) }

// Counts the bytes of a span that would have to be fetched, and fails if one is gone.
fn Scratch.count_missing(self, span: Span) -> Size {
  claim if @is_any_gone_in(span) {
    fails Error.already_streamed
  } else {
    succeeds and result == @saved.lacking(span.start, span.end)
  }

  var missing = 0, rest = span
  while not rest.is_empty() {
    // All of the span below `rest` has been counted.
    invariant span.start <= rest.start and rest.end == span.end
    invariant every position in span.start..rest.start { not @is_gone(position) }
    invariant missing == @saved.lacking(span.start, rest.start)

    gap = @saved.first_gap(rest)
    if not gap.span.is_empty() and @payloads.overlaps(gap.span) { fail Error.already_streamed }
    proof ranges.gap_is_counted(@saved, span, rest.start, gap.span)
    missing += gap.span.size()
    rest = rest.after(gap.span)
  }

  missing
}

// The claims above are written in terms of these definitions, which are never compiled.

// Whether a byte is saved or gone.
pub spec fn Scratch.has_used(self, position: Int) -> Bool {
  @saved.has(position) or @payloads.has(position)
}

pub spec fn Scratch.is_saved(self, position: Int) -> Bool { @saved.has(position) }

// Whether a byte is saved with this value.
pub spec fn Scratch.holds(self, position: Int, byte: u8) -> Bool {
  is_stored(@saved, @bytes.items(), position, byte)
}

// This takes only the fields that it reads, so that a proof can see that streaming leaves it alone.
spec fn is_stored(saved: RangeSet, bytes: [u8], position: Int, byte: u8) -> Bool {
  opaque

  any rank in 0..bytes.size { saved.ranks(position, rank) and bytes[rank] == byte }
}

// Whether a span is saved, and is the part of `bytes` that starts at `rank`.
spec fn Scratch.holds_in_a_row(self, span: Span, rank: Int) -> Bool {
  0 <= rank and rank + span.size() <= @bytes.size and every position in span.start..span.end {
    @holds(position, @bytes.items()[rank + (position - span.start)])
  }
}

// Whether these bytes, which begin at `start`, are the same as any that are saved there.
pub spec fn Scratch.agrees_with(self, start: Int, bytes: [u8]) -> Bool {
  every offset in 0..bytes.size {
    every byte: u8 {
      if @holds(start + offset, byte) { bytes[offset] == byte }
    }
  }
}

// Whether each of these bytes is the one that's saved there, or else is what a fetch got from
// there.
pub spec fn Scratch.is_source_of(self, start: Int, bytes: [u8]) -> Bool {
  every offset in 0..bytes.size {
    if @is_saved(start + offset) {
      @holds(start + offset, bytes[offset])
    } else {
      was_fetched(start + offset, bytes[offset])
    }
  }
}

pub spec fn was_fetched(position: Int, byte: u8) -> Bool {
  any Memory.fetch(at, into) returned _ {
    at <= position < at + into.size and into[position - at] == byte
  }
}

pub spec fn Scratch.keeps_bytes_of(self, earlier: Scratch) -> Bool {
  every position: Size, byte: u8 {
    if earlier.holds(position, byte) { @holds(position, byte) }
  }
}

// Each byte that has been saved since then is what a fetch got from its position, and so isn't
// something that was left in the scratch space.
pub spec fn Scratch.has_fetched_all_saved_since(self, earlier: Scratch) -> Bool {
  every position: Size, byte: u8 {
    if @holds(position, byte) and not earlier.holds(position, byte) { was_fetched(position, byte) }
  }
}

spec fn Scratch.holds_what_was_fetched(self) -> Bool {
  every Memory.fetch(at, into) returned _ {
    every offset, byte in into { @holds(at + offset, byte) }
  }
}

// Whether a byte was streamed without being saved, or was given back.
spec fn Scratch.is_gone(self, position: Int) -> Bool {
  @payloads.has(position) and not @saved.has(position)
}

spec fn Scratch.is_any_gone_in(self, span: Span) -> Bool {
  any position in span.start..span.end { @is_gone(position) }
}

pub spec fn Scratch.touches_gone(self, span: Span) -> Bool {
  any position in span.start - 1..span.end + 1 { @is_gone(position) }
}

// Why a span can't be saved, if it can't.
pub spec fn Scratch.refusal_to_save(self, span: Span) -> Error? {
  if @is_any_gone_in(span) { return :already_streamed }
  if @saved.size_with(span) > @bytes.capacity() { return :out_of_scratch(:bytes) }
  if @saved.count_with(span) > @saved.capacity() { return :out_of_scratch(:ranges) }
  none
}

pub spec fn Scratch.refusal_to_stream(self, span: Span) -> Error? {
  if @is_any_gone_in(span) { return :already_streamed }
  if @payloads.count_with(span) > @payloads.capacity() { return :out_of_scratch(:payloads) }
  none
}

pub spec fn Scratch.refusal_to_give_back(self, span: Span) -> Error? {
  if @saved.count_without(span) > @saved.capacity() { return :out_of_scratch(:ranges) }
  if @payloads.count_with(span) > @payloads.capacity() { return :out_of_scratch(:payloads) }
  none
}

// How many of a span's bytes are saved.
pub spec fn Scratch.saved_in(self, span: Span) -> Int { @saved.members(span.start, span.end) }

// All of a span is gone, and every other byte is as it was.
pub spec fn Scratch.has_given_back(self, earlier: Scratch, span: Span) -> Bool {
  @saved.is_difference_of(earlier.saved, span)
    and @payloads.is_union_of(earlier.payloads, span)
    and @bytes.capacity() == earlier.bytes.capacity()
    and every position: Size, byte: u8 {
      @holds(position, byte) == (earlier.holds(position, byte) and not span.has(position))
    }
}

// A span has been marked as saved, and nothing else has been marked.
pub spec fn Scratch.has_saved(self, earlier: Scratch, span: Span) -> Bool {
  @saved.is_union_of(earlier.saved, span)
    and @bytes.capacity() == earlier.bytes.capacity()
    and @has_same_payloads_as(earlier)
}

pub spec fn Scratch.has_same_payloads_as(self, earlier: Scratch) -> Bool {
  identical(@payloads, earlier.payloads)
}

pub spec fn Scratch.has_streamed(self, earlier: Scratch, span: Span) -> Bool {
  @payloads.is_union_of(earlier.payloads, span)
    and identical(@saved, earlier.saved)
    and identical(@bytes, earlier.bytes)
}

pub spec fn Scratch.is_counted_by(self, used: Limits) -> Bool {
  used.bytes == @saved.members(0, position_limit)
    and used.ranges == @saved.runs(0, position_limit)
    and used.payloads == @payloads.runs(0, position_limit)
}

pub spec fn Scratch.has_limits(self, limits: Limits) -> Bool {
  @bytes.capacity() == limits.bytes
    and @saved.capacity() == limits.ranges
    and @payloads.capacity() == limits.payloads
}

pub spec fn Scratch.has_limits_of(self, earlier: Scratch) -> Bool {
  @bytes.capacity() == earlier.bytes.capacity()
    and @saved.capacity() == earlier.saved.capacity()
    and @payloads.capacity() == earlier.payloads.capacity()
}

// None of these bytes had been used, and none has been fetched since.
pub spec fn Scratch.is_first_fetch(self, at: Int, size: Int) -> Bool {
  has_not_fetched(at, size) and every position in at..at + size { not @has_used(position) }
}

spec fn has_not_fetched(at: Int, size: Int) -> Bool {
  every Memory.fetch(earlier, bytes) returned _ {
    every position in at..at + size { not (earlier <= position < earlier + bytes.size) }
  }
}

// Each fetch so far lies inside the span, and above all of the earlier ones.
pub spec fn fetched_in_order(span: Span) -> Bool {
  every Memory.fetch(at, into) returned _ { span.start <= at and at + into.size <= span.end }
    and after Memory.fetch(at, into) returned _ {
      every Memory.fetch(next, _) returned _ { at + into.size <= next }
    }
}

// Each byte that was fetched is inside the span, wasn't used before and is now, and was fetched
// only once. No byte that was used has been forgotten.
pub spec fn fetched_once(earlier: Scratch, now: Scratch, span: Span) -> Bool {
  fetched_in_order(span)
    and every Memory.fetch(at, into) returned _ {
      every position in at..at + into.size {
        not earlier.has_used(position) and now.has_used(position)
      }
    }
    and every position: Int {
      if earlier.has_used(position) { now.has_used(position) }
    }
}
