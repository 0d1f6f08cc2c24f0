// Saves and streams messages. Each call is judged whole before any of it is fetched.

part of scratch

import ./places { Places }
import ./readonce { Message }

// Fetches those of a message's bytes that aren't saved yet.
pub fn Scratch.save_message(edit self, message: Message) {
  if message.size() == 0 { return }

  // Most fields lie in one piece, and then there's nothing to put in order.
  first = message.span_at(0)
  if first.size() == message.size() { _ = @save(first) } else { @save_all(message.places()) }
}

// Saves places as one read.
pub fn Scratch.save_all(edit self, places: Places) {
  if @count_all_missing(places) > @bytes.size - @saved.size { fail Error.out_of_scratch(:bytes) }
  if not @saved.has_room_for_all(places) { fail Error.out_of_scratch(:ranges) }

  // As in `RangeSet.add_all`, a run may only fit once a later one has joined two ranges.
  var rest = places
  while rest.next_run() is some(run) {
    if @has_range_for(run) { _ = @save(run) }
  }

  rest = places
  while rest.next_run() is some(run) { _ = @save(run) }
}

// Counts the places that would have to be fetched, and fails if one has been already.
fn Scratch.count_all_missing(self, places: Places) -> Size {
  var missing = 0, rest = places
  while rest.next_run() is some(run) { missing += @count_missing(run) }
  missing
}

// Passes a message to `sink` a buffer at a time, and records that its unsaved bytes are gone.
pub fn Scratch.stream_message<E>(
  edit self,
  message: Message,
  edit buffer: [u8],
  sink: fn([u8]) fails E,
) {
  require buffer.size > 0 or message.size() == 0

  // This comes before the first fetch, since `sink` may fail at any chunk.
  @mark_streamed(message.places())

  var done = 0
  while done < message.size() {
    size = min(buffer.size, message.size() - done)
    @gather_message(message, done, edit buffer[..size])
    sink(buffer[..size])
    done += size
  }
}

// Takes places as one payload.
fn Scratch.mark_streamed(edit self, places: Places) {
  _ = @count_all_missing(places)  // This fails if one of them is gone.
  if @repeats_unsaved(places) { fail Error.already_streamed }
  if not @streamed.has_room_for_all(places) { fail Error.out_of_scratch(:payloads) }
  @streamed.add_all(places)
}

// Whether two of the spans share a byte that isn't saved, which streaming would fetch twice.
fn Scratch.repeats_unsaved(self, places: Places) -> Bool {
  var reach = 0, rest = places
  while rest.next_span() is some(span) {
    if span.start < reach {
      shared = Span { ..span, end: min(span.end, reach) }
      if not @saved.first_gap(shared).span.is_empty() { return true }
    }

    reach = max(reach, span.end)
  }

  false
}

// Fills `out` with a message's bytes from offset `at` on, taking those that are saved from their
// copy.
pub fn Scratch.gather_message(self, message: Message, at: Size, edit out: [u8]) {
  require at + out.size <= message.size()

  var done = 0
  while done < out.size {
    piece = message.span_at(at + done)
    span = Span { ..piece, end: min(piece.end, piece.start + (out.size - done)) }
    @gather(span, edit out[done..done + span.size()])
    done += span.size()
  }
}
