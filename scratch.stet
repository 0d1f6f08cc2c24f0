// The record of what one request has fetched. Only this module fetches shared bytes.

import ./ranges { RangeSet, Span }
import ./readonce { Error, Limits, Memory }

// `bytes` has the saved bytes in the order of their positions, with no space between them. So a
// byte's rank in `saved` is its index there, and any saved span is one slice.
//
// `streamed` has each payload whole, including any saved bytes inside it. Its other bytes are gone.
pub type Scratch { saved: RangeSet, bytes: List<u8>, streamed: RangeSet }

pub fn Scratch.new(limits: Limits) -> Scratch {
  Scratch {
    saved: RangeSet.new(limits.ranges),
    bytes: List.filled(limits.bytes, u8(0)),
    streamed: RangeSet.new(limits.payloads),
  }
}

pub fn Scratch.clear(edit self) {
  @saved.clear()
  @streamed.clear()
}

// How much of each limit is in use.
pub fn Scratch.used(self) -> Limits {
  Limits { bytes: @saved.size, ranges: @saved.count, payloads: @streamed.count }
}

// Fetches those of a span's bytes that aren't saved yet, and lends all of them to `use`.
pub fn Scratch.with_saved<R: Owned, E>(edit self, span: Span, use: fn([u8]) -> R fails E) -> R {
  rank = if span.size() == 0 { 0 } else { @save(span) }
  use(@bytes[rank..rank + span.size()])
}

// Saves a span that isn't empty, and returns where it starts in `bytes`.
fn Scratch.save(edit self, span: Span) -> Size {
  if @saved.rank_of(span) is some(rank) { return rank }

  // All of the span is checked before any of it is fetched, so that a failure changes nothing.
  if @count_missing(span) > @bytes.size - @saved.size { fail Error.out_of_scratch(:bytes) }
  if not @saved.has_room_for(span) { fail Error.out_of_scratch(:ranges) }

  while @saved.first_gap(span) is some(gap) {
    end = gap.rank + gap.span.size()
    @bytes.copy_items(gap.rank, end, @saved.size - gap.rank)
    Memory.fetch(gap.span.start, edit @bytes[gap.rank..end])
    @saved.fill(gap)
  }

  @saved.rank_of(span) else panic("a span with no gaps is saved")
}

// Passes a span to `sink` a buffer at a time, and records that its unsaved bytes are gone.
pub fn Scratch.stream<E>(edit self, span: Span, edit buffer: [u8], sink: fn([u8]) fails E) {
  require buffer.size > 0

  if span.size() == 0 { return }
  _ = @count_missing(span)
  if not @streamed.has_room_for(span) { fail Error.out_of_scratch(:payloads) }

  // This comes before the first fetch, since `sink` may fail at any chunk.
  @streamed.add(span)

  var start = span.start
  while start < span.end {
    chunk = Span { start, end: min(start + buffer.size, span.end) }
    @gather(chunk, edit buffer[..chunk.size()])
    sink(buffer[..chunk.size()])
    start = chunk.end
  }
}

// Fills `out` with a span's bytes, taking those that are saved from their copy.
fn Scratch.gather(self, span: Span, edit out: [u8]) {
  require out.size == span.size()

  var done = span.start
  while @saved.first_gap(Span { start: done, end: span.end }) is some(gap) {
    saved_below = @bytes[gap.rank - (gap.span.start - done)..gap.rank]
    out[done - span.start..gap.span.start - span.start].copy_from(saved_below)
    Memory.fetch(gap.span.start, edit out[gap.span.start - span.start..gap.span.end - span.start])
    done = gap.span.end
  }

  if done == span.end { return }
  rank =
    @saved.rank_of(Span { start: done, end: span.end }) else panic("a span with no gaps is saved")
  out[done - span.start..].copy_from(@bytes[rank..rank + (span.end - done)])
}

// Counts the bytes of a span that would have to be fetched, and fails if one has been already.
fn Scratch.count_missing(self, span: Span) -> Size {
  var missing = 0, rest = span
  while @saved.first_gap(rest) is some(gap) {
    if @streamed.overlaps(gap.span) { fail Error.already_streamed }
    missing += gap.span.size()
    rest = Span { start: gap.span.end, end: span.end }
  }

  missing
}
