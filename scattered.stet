// Saves and streams messages. Each call is judged whole before any of it is fetched.

part of scratch

import ./places { Places }
import ./readonce { Message }

// Fetches those of a message's bytes that aren't saved yet.
pub fn Scratch.save_message(edit self, message: Message) {
  if message.size() == 0 { return }

  // Most fields lie in one piece, and then there's nothing to put in order.
  first = message.span_at(0)
  if first.size() == message.size() { _ = @save(first) } else { @save_all(message.places()) }
}

// Saves places as one read.
pub fn Scratch.save_all(edit self, places: Places) {
  if @count_all_missing(places) > @bytes.size - @saved.size { fail Error.out_of_scratch(:bytes) }
  if not @saved.has_room_for_all(places) { fail Error.out_of_scratch(:ranges) }

  // As in `RangeSet.add_all`, a run may only fit once a later one has joined two ranges.
  var rest = places
  while rest.next_run() is some(run) {
    if @has_range_for(run) { _ = @save(run) }
  }

  rest = places
  while rest.next_run() is some(run) { _ = @save(run) }
}

// Counts the places that would have to be fetched, and fails if one has been already.
fn Scratch.count_all_missing(self, places: Places) -> Size {
  var missing = 0, rest = places
  while rest.next_run() is some(run) { missing += @count_missing(run) }
  missing
}

// Fills `out` with a message's bytes from offset `at` on, taking those that are saved from their
// copy.
pub fn Scratch.gather_message(self, message: Message, at: Size, edit out: [u8]) {
  require at + out.size <= message.size()

  var done = 0
  while done < out.size {
    piece = message.span_at(at + done)
    span = Span { ..piece, end: min(piece.end, piece.start + (out.size - done)) }
    @gather(span, edit out[done..done + span.size()])
    done += span.size()
  }
}
