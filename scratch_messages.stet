// How the scratch space saves and streams a message, for the calls in messages.stet. Each call is
// judged whole before any of it is fetched.

part of scratch

import ./places { Places }
import ./ranges { Pass, is_tail_of }
import ./readonce { Message, has_fetched_no_byte_twice }

// Fetches those of a message's bytes that aren't saved yet.
pub fn Scratch.save_message(edit self, message: Message) {
  spec all = message.positions()

  claim if (old self).refusal_to_save_all(all) is some(error) { fails error } else { succeeds }
  claim if succeeds { @has_saved_all(old self, all) }
  claim fetched_once_among(old self, self, all)
  claim if fails { Memory.fetch never called and identical(self, old self) }
  claim @keeps_bytes_of(old self) and @has_fetched_all_saved_since(old self)
  claim before Memory.fetch(at, into) { (old self).may_fetch(all, at, into.size) }

  proof ranges.totals_with_none(@saved, all)
  if message.size() == 0 { return }

  // Most fields lie in one piece, and then there's nothing to put in order.
  first = message.span_at(0)
  if first.size() == message.size() {
    proof readonce.span_is_counted(message, 0, first)
    proof ranges.totals_with_one_span(@saved, all, first)
    _ = @save(first)
    return
  }

  places = message.places()
  proof same_places_are_judged_alike(self, all, places.positions())
  @save_all(places)
}

// Saves places as one read.
pub fn Scratch.save_all(edit self, places: Places) {
  spec all = places.positions()

  claim if (old self).refusal_to_save_all(all) is some(error) { fails error } else { succeeds }
  claim if succeeds { @has_saved_all(old self, all) }
  claim fetched_once_among(old self, self, all)
  claim if fails { Memory.fetch never called and identical(self, old self) }
  claim @keeps_bytes_of(old self) and @has_fetched_all_saved_since(old self)
  claim before Memory.fetch(at, into) { (old self).may_fetch(all, at, into.size) }

  if @count_all_missing(places) > @bytes.spare() { fail Error.out_of_scratch(:bytes) }
  if not @saved.has_room_for_all(places) { fail Error.out_of_scratch(:ranges) }

  spec earlier = self
  @save_runs(places, :those_that_fit, proof_only(earlier))
  @save_runs(places, :the_rest, proof_only(earlier))
}

// Makes one pass for a call of `save_all` that began at `earlier`.
fn Scratch.save_runs(edit self, places: Places, pass: Pass, earlier: ProofOnly<Scratch>) {
  spec all = places.positions()

  proved require earlier.refusal_to_save_all(all) is none and @is_saving(earlier, all)
  proved require pass is :those_that_fit or @saved.has_joined_up(all, SpecSet())
  claim succeeds and @is_saving(earlier, all) and @saved.has_joined_up(all, SpecSet())
  claim if pass is :the_rest { @has_saved_all(earlier, all) }
  claim fetched_once_among(old self, self, all)
  claim @keeps_bytes_of(old self) and @has_fetched_all_saved_since(old self)
  claim before Memory.fetch(at, into) { (old self).may_fetch(all, at, into.size) }

  var rest = places
  spec var before = all
  while rest.next_run() is some(run) {
    invariant identical(before, rest.positions()) and is_tail_of(before, all)
    invariant @is_saving(earlier, all) and @saved.has_joined_up(all, before)
    invariant if pass is :the_rest {
      @saved.has_joined_up(all, SpecSet()) and @saved.has_all_but(all, before)
    }

    invariant fetched_once_among(old self, self, all)
    invariant @keeps_bytes_of(old self) and @has_fetched_all_saved_since(old self)
    decreases rest.left()

    proof ranges.run_is_whole(all, before, run, rest.positions())
    proof run_is_taken(self, earlier, all, run)
    spec was = @saved
    if pass is :the_rest or @has_range_for(run) { _ = @save(run) }
    proof ranges.run_joins_up(@saved, was, all, before, run, rest.positions())
    spec before = rest.positions()
  }

  proof ranges.all_is_joined_up(@saved, all, before)
}

inline fn Scratch.check_none_gone_among(self, places: Places) { _ = @count_all_missing(places) }

// Counts the places that would have to be fetched, and fails if one is gone.
fn Scratch.count_all_missing(self, places: Places) -> Size {
  spec all = places.positions()

  claim if @is_any_gone_among(all) {
    fails Error.already_streamed
  } else {
    succeeds and @saved.size + result == @saved.size_with_all(all)
  }

  var missing = 0, rest = places
  spec var before = all
  while rest.next_run() is some(run) {
    invariant identical(before, rest.positions())
    invariant missing >= 0 and missing + @saved.size_with_all(before) == @saved.size_with_all(all)
    invariant @is_any_gone_among(before) == @is_any_gone_among(all)
    decreases rest.left()

    proof ranges.totals_with_run(@saved, before, run, rest.positions())
    proof ranges.size_with_span(@saved, run)
    proof ranges.totals_with_none(@saved, rest.positions())
    proof ranges.totals_with_none(@saved, all)
    spec before = rest.positions()
    missing += @count_missing(run)
  }

  proof ranges.totals_with_none(@saved, before)
  proof ranges.totals_with_none(@saved, all)
  missing
}

// Passes a message to `sink` a buffer at a time, and records that its unsaved bytes are gone.
pub fn Scratch.stream_message<E>(
  edit self,
  message: Message,
  edit buffer: [u8],
  sink: fn([u8]) fails E,
) {
  require buffer.size > 0 or message.size() == 0

  claim if (old self).refusal_to_stream_message(message) is some(error) {
    fails Error(error)
  } else {
    not (fails Error) and @has_streamed_all(old self, message.positions())
  }

  claim fetched_once_among(old self, self, message.positions()) except [sink]
  claim if fails Error { Memory.fetch never called and identical(self, old self) } except [sink]
  claim before Memory.fetch(at, into) {
    (old self).may_fetch(message.positions(), at, into.size)
  } except [sink]

  claim if fails Error(_) { buffer == old buffer }
  claim buffer.size == (old buffer).size
    and every index in message.size()..buffer.size { buffer[index] == (old buffer)[index] }

  claim if succeeds and message.size() <= buffer.size {
    @is_source_of_message(message, 0, buffer[..message.size()])
  }

  // This comes before the first fetch, since `sink` may fail at any chunk.
  @add_payload(message)

  var done = 0
  while done < message.size() {
    invariant 0 <= done <= message.size()
    invariant @fetched_between(message, 0, done) and has_fetched_no_byte_twice()

    size = min(buffer.size, message.size() - done)
    proof readonce.counts_grow(message, done, done + size)
    @gather_message(message, done, edit buffer[..size])
    sink(buffer[..size])
    done += size
  }
}

// Takes a message as one payload.
fn Scratch.add_payload(edit self, message: Message) {
  claim if (old self).refusal_to_stream_message(message) is some(error) {
    fails error and identical(self, old self)
  } else {
    succeeds and @has_streamed_all(old self, message.positions())
  }

  places = message.places()
  proof same_places_are_judged_alike(self, message.positions(), places.positions())
  @check_none_gone_among(places)
  if @repeats_unsaved(places) { fail Error.already_streamed }
  if not @payloads.has_room_for_all(places) { fail Error.out_of_scratch(:payloads) }
  @payloads.add_all(places)
}

// Whether two of the spans share a byte that isn't saved, which streaming would fetch twice.
fn Scratch.repeats_unsaved(self, places: Places) -> Bool {
  claim result == any position: Size { places.times(position) > 1 and not @saved.has(position) }

  var reach = 0, rest = places
  while rest.next_span() is some(span) {
    // Wherever a span is still to come, the earlier ones have just the positions below `reach`.
    invariant every position: Int {
      rest.times(position) <= places.times(position)
        and (rest.times(position) == 0
          or (rest.times(position) < places.times(position)) == (position < reach))
    }

    invariant every position: Int {
      @saved.has(position) or places.times(position) <= rest.times(position) + 1
    }

    decreases rest.left()

    if span.start < reach {
      shared = Span { ..span, end: min(span.end, reach) }
      gap = @saved.first_gap(shared).span
      if not gap.is_empty() { return true }
    }

    reach = max(reach, span.end)
  }

  false
}

// Fills `out` with a message's bytes from offset `at` on, taking those that are saved from their
// copy.
fn Scratch.gather_message(self, message: Message, at: Size, edit out: [u8]) {
  require at + out.size <= message.size()
  claim @is_source_of_message(message, at, out)
  claim @fetched_between(message, at, at + out.size)
  claim if not @is_repeated_in(message) { has_fetched_no_byte_twice() }
  claim before Memory.fetch(start, into) {
    covers(message.positions(), start, into.size)
      and (@is_repeated_in(message) or has_not_fetched(start, into.size))
      and every position in start..start + into.size {
        not @saved.has(position) and message.times_below(at, position) < message.times(position)
      }
  }

  var done = 0
  while done < out.size {
    invariant 0 <= done <= out.size

    // `out` is right as far as `done`, and only those bytes have been fetched.
    invariant @is_source_of_message(message, at, out[..done])
    invariant @fetched_between(message, at, at + done)

    // Only a byte that the message repeats could be fetched twice.
    invariant if not @is_repeated_in(message) { has_fetched_no_byte_twice() }

    piece = message.span_at(at + done)
    span = Span { ..piece, end: min(piece.end, piece.start + (out.size - done)) }
    proof readonce.span_is_counted(message, at + done, span)
    proof readonce.counts_grow(message, at, at + done)
    proof readonce.counts_grow(message, at + done, at + done + span.size())
    @gather(span, edit out[done..done + span.size()])
    done += span.size()
  }
}

// Copies out a message that has been saved.
pub fn Scratch.copy_saved(self, message: Message, edit out: [u8]) {
  require out.size == message.size()
  proved require @has_all_saved(message)
  claim every offset, byte in out { @holds(message.position_of(offset), byte) }

  var done = 0
  while done < out.size {
    invariant every offset in 0..done { @holds(message.position_of(offset), out[offset]) }

    span = message.span_at(done)
    prove every position in span.start..span.end { @saved.has(position) } by {
      prove message.position_of(done + (position - span.start)) == position
    }

    gap = @saved.first_gap(span)

    @bytes.copy_to(gap.rank - span.size(), edit out[done..done + span.size()])
    done += span.size()
  }
}

// The claims above are written in terms of these definitions, which are never compiled.

// Why some positions can't be saved as one read, if they can't.
pub spec fn Scratch.refusal_to_save_all(self, all: SpecSet<Int>) -> Error? {
  if @is_any_gone_among(all) { return :already_streamed }
  if @saved.size_with_all(all) > @bytes.capacity() { return :out_of_scratch(:bytes) }
  if @saved.count_with_all(all) > @saved.capacity() { return :out_of_scratch(:ranges) }
  none
}

pub spec fn Scratch.refusal_to_stream_message(self, message: Message) -> Error? {
  all = message.positions()
  if @is_any_gone_among(all) or @is_repeated_in(message) { return :already_streamed }
  if @payloads.count_with_all(all) > @payloads.capacity() { return :out_of_scratch(:payloads) }
  none
}

spec fn Scratch.is_any_gone_among(self, all: SpecSet<Int>) -> Bool {
  any position: Size { all.has(position) and @is_gone(position) }
}

// Whether a message holds the same unsaved byte twice.
spec fn Scratch.is_repeated_in(self, message: Message) -> Bool {
  any position: Size { message.times(position) > 1 and not @saved.has(position) }
}

pub spec fn Scratch.has_all_saved(self, message: Message) -> Bool {
  every offset in 0..message.size() { @saved.has(message.position_of(offset)) }
}

// These positions have been marked as saved, and nothing else has been marked.
pub spec fn Scratch.has_saved_all(self, earlier: Scratch, all: SpecSet<Int>) -> Bool {
  @saved.is_union_with_all(earlier.saved, all)
    and @bytes.capacity() == earlier.bytes.capacity()
    and @has_same_payloads_as(earlier)
}

// The same, for only some of them so far.
spec fn Scratch.is_saving(self, earlier: Scratch, all: SpecSet<Int>) -> Bool {
  @saved.is_on_the_way(earlier.saved, all)
    and @bytes.capacity() == earlier.bytes.capacity()
    and @has_same_payloads_as(earlier)
}

pub spec fn Scratch.has_streamed_all(self, earlier: Scratch, all: SpecSet<Int>) -> Bool {
  @payloads.is_union_with_all(earlier.payloads, all)
    and identical(@saved, earlier.saved)
    and identical(@bytes, earlier.bytes)
}

// Whether each of these bytes, which begin at offset `at` of a message, is the one that's saved at
// its place, or else is what a fetch got from there.
pub spec fn Scratch.is_source_of_message(self, message: Message, at: Int, bytes: [u8]) -> Bool {
  every offset in 0..bytes.size {
    position = message.position_of(at + offset)
    if @is_saved(position) {
      @holds(position, bytes[offset])
    } else {
      was_fetched(position, bytes[offset])
    }
  }
}

// Each byte that was fetched isn't saved, and is in the message between these two offsets.
spec fn Scratch.fetched_between(self, message: Message, start: Int, end: Int) -> Bool {
  fetched_only(message.positions())
    and every Memory.fetch(at, into) returned _ {
      every position in at..at + into.size {
        not @saved.has(position)
          and message.times_below(start, position) < message.times_below(end, position)
      }
    }
}

// Whether these positions have all `size` bytes at `at`. Even if that's none, it's beside them.
pub spec fn covers(all: SpecSet<Int>, at: Int, size: Int) -> Bool {
  (all.has(at) or all.has(at - 1)) and every position in at..at + size { all.has(position) }
}

spec fn Scratch.may_fetch(self, all: SpecSet<Int>, at: Int, size: Int) -> Bool {
  covers(all, at, size) and @is_first_fetch(at, size)
}

pub spec fn fetched_only(all: SpecSet<Int>) -> Bool {
  every Memory.fetch(at, into) returned _ { covers(all, at, into.size) }
}

// What `fetched_once` says, for positions that are fetched in any order.
pub spec fn fetched_once_among(earlier: Scratch, now: Scratch, all: SpecSet<Int>) -> Bool {
  fetched_only(all)
    and has_fetched_no_byte_twice()
    and every Memory.fetch(at, into) returned _ {
      every position in at..at + into.size {
        not earlier.has_used(position) and now.has_used(position)
      }
    }
    and every position: Int {
      if earlier.has_used(position) { now.has_used(position) }
    }
}
