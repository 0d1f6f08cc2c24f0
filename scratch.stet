// The record of what one request has fetched. Only this module fetches shared bytes.

import ./ranges { RangeSet, Span }
import ./readonce { Error, Limits, Memory }

// `bytes` has the saved bytes in the order of their positions, with no space between them. So a
// byte's rank in `saved` is its index there, and any saved span is one slice.
pub type Scratch { saved: RangeSet, bytes: List<u8> }

pub fn Scratch.new(limits: Limits) -> Scratch {
  Scratch { saved: RangeSet.new(limits.ranges), bytes: List.filled(limits.bytes, u8(0)) }
}

pub fn Scratch.clear(edit self) { @saved.clear() }

// How much of each limit is in use.
pub fn Scratch.used(self) -> Limits { Limits { bytes: @saved.size, ranges: @saved.count } }

// Fetches those of a span's bytes that aren't saved yet, and lends all of them to `use`.
pub fn Scratch.with_saved<R: Owned, E>(edit self, span: Span, use: fn([u8]) -> R fails E) -> R {
  rank = if span.size() == 0 { 0 } else { @save(span) }
  use(@bytes[rank..rank + span.size()])
}

// Saves a span that isn't empty, and returns where it starts in `bytes`.
fn Scratch.save(edit self, span: Span) -> Size {
  if @saved.rank_of(span) is some(rank) { return rank }

  // All of the span is checked before any of it is fetched, so that a failure changes nothing.
  if @count_missing(span) > @bytes.size - @saved.size { fail Error.out_of_scratch(:bytes) }
  if not @saved.has_room_for(span) { fail Error.out_of_scratch(:ranges) }

  while @saved.first_gap(span) is some(gap) {
    end = gap.rank + gap.span.size()
    @bytes.copy_items(gap.rank, end, @saved.size - gap.rank)
    Memory.fetch(gap.span.start, edit @bytes[gap.rank..end])
    @saved.fill(gap)
  }

  @saved.rank_of(span) else panic("a span with no gaps is saved")
}

fn Scratch.count_missing(self, span: Span) -> Size {
  var missing = 0, rest = span
  while @saved.first_gap(rest) is some(gap) {
    missing += gap.span.size()
    rest = Span { start: gap.span.end, end: span.end }
  }

  missing
}
