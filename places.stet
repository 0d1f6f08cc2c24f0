// Where a message's bytes lie in the shared memory. A call is judged by going through its places
// from the lowest up, which brings together the pieces that touch or overlap.

import sorted
import ./ranges { Span, position_limit }

// A span of the shared memory, which comes `at` bytes into its message.
pub data Piece { at: Size, span: Span }

pub fn Piece.empty() -> Piece { Piece { at: 0, span: Span.empty() } }

// Enough for a link's two fields, even if each of their bytes is a piece by itself.
pub const max_listed = 16

// The spans that one call touches, which may overlap or repeat.
//
// A few are listed one by one, with the lowest last, so a small call doesn't depend on the size of
// its message. The others are those of `by_place` that start in `window`, up to where that ends.
pub type Places {
  listed: [Span; max_listed],
  pub readonly count: Size,
  by_place: [Piece],
  window: Span,
} where count <= max_listed

pub fn Places.empty() -> Places {
  Places { listed: [Span.empty(); max_listed], count: 0, by_place: [], window: Span.empty() }
}

// Lists a span that isn't empty.
pub fn Places.add(edit self, span: Span) {
  require @count < max_listed

  @listed[@count] = span
  @count += 1
  sorted.sort_unstable(edit @listed[..@count], (a, b) => a.start > b.start)
}

// Returns the listed spans and a window's. The pieces have to be sorted by where they start.
pub fn Places.with_window(self, by_place: [Piece], window: Span) -> Places {
  from by_place

  Places { listed: @listed, count: @count, by_place, window }
}

// The part of a piece that's in a window, if it starts there.
fn Piece.within(self, window: Span) -> Span {
  if not (window.start <= @at < window.end) { return Span.empty() }
  Span { ..@span, end: min(@span.end, @span.start + (window.end - @at)) }
}

// Removes the span that starts lowest, unless that's above `limit`.
pub fn Places.next_span(edit self, limit: Size = position_limit) -> Span? {
  while not @by_place.is_empty() and @by_place[0].within(@window).is_empty() {
    @by_place = @by_place[1..]
  }

  if @count > 0 and (@by_place.is_empty() or @listed[@count - 1].start <= @by_place[0].span.start) {
    if @listed[@count - 1].start > limit { return none }
    @count -= 1
    return @listed[@count]
  }

  if @by_place.is_empty() or @by_place[0].span.start > limit { return none }
  span = @by_place[0].within(@window)
  @by_place = @by_place[1..]
  span
}

// Removes the lowest run of places, which is all of the spans that touch or overlap there.
pub fn Places.next_run(edit self) -> Span? {
  var run = try @next_span()
  while @next_span(limit: run.end) is some(span) { run.end = max(run.end, span.end) }
  run
}
