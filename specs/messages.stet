// The definitions that messages.stet's claims are written in. Your own claims can use those that
// are `pub`. They're never compiled.

part of readonce

pub spec fn Room.capacity(self) -> Int { @pieces.size }

// The request that was open when this message was joined.
pub spec fn Message.joined_in(self) -> View { @request }

pub spec fn Reader.accepts_message(self, message: Message) -> Bool { @accepts(message.request) }

// Where the byte at offset `at` is in the shared memory.
pub spec fn Message.position_of(self, at: Int) -> Int { position_in(@pieces, @window.start + at) }

spec fn position_in(pieces: [Piece], offset: Int) -> Int {
  opaque

  index = pieces.find_where(piece => piece.at <= offset < end_of_piece(piece)) else return -1
  pieces[index].span.start + (offset - pieces[index].at)
}

// Whether the bytes from offset `at` on start with a view's.
pub spec fn Message.has_at(self, at: Int, view: View) -> Bool { @has_span_at(at, view.span) }

spec fn Message.has_span_at(self, at: Int, span: Span) -> Bool {
  every offset in at..at + span.size() { @position_of(offset) == span.start + (offset - at) }
}

// Whether this is the `size` bytes at offset `at` of another message.
pub spec fn Message.is_part_of(self, whole: Message, at: Int, size: Int) -> Bool {
  0 <= at
    and at + size <= whole.size()
    and @size() == size
    and @request == whole.request
    and identical(@pieces, whole.pieces)
    and @window.start == whole.window.start + at
}

// How many of the first `end` bytes are at a position.
pub spec fn Message.times_below(self, end: Int, position: Int) -> Int {
  opaque

  claim result >= 0 and (end > 0 or result == 0)

  range_list(0, end).count(at => @position_of(at) == position)
}

pub spec fn Message.times(self, position: Int) -> Int { @times_below(@size(), position) }

// The places of all of a message's bytes.
pub spec fn Message.positions(self) -> SpecSet<Int> {
  opaque

  claim every position: Int { result.has(position) == (@times(position) > 0) }

  SpecSet.of(range_list(0, @size()).map(at => @position_of(at)))
}

// The `size` bytes at offset `at`, or none if any of them is outside this message.
pub spec fn Message.inner(self, at: Int, size: Int) -> Message? {
  Message { ..self, window: try inner_span(@window, at, size) }
}

// A field's bytes, or none if any of them is outside this message. A fixed number has no bytes.
pub spec fn Message.bytes_of(self, field: Field) -> Message? {
  Message { ..self, window: try field.inner_span_of(@window) }
}

spec fn Field.size(self) -> Int {
  match self {
    :fixed(_) => 0
    :u8(_) => 1
    :le16(_) | :be16(_) => 2
    :le32(_) | :be32(_) => 4
    :le64(_) | :be64(_) => 8
  }
}

// The places of both of a link's fields, or none if either is outside this message.
pub spec fn Message.positions_of(self, link: Link) -> SpecSet<Int>? {
  offset = try @bytes_of(link.offset)
  count = try @bytes_of(link.count)
  offset.positions().union(count.positions())
}

// Why a message can't be saved, if it can't.
pub spec fn Reader.refusal_to_save_message(self, message: Message) -> Error? {
  if not @accepts_message(message) { return :wrong_request }
  @scratch.refusal_to_save_all(message.positions())
}

pub spec fn Reader.refusal_to_stream_message(self, message: Message) -> Error? {
  if not @accepts_message(message) { return :wrong_request }
  @scratch.refusal_to_stream_message(message)
}

pub spec fn Reader.refusal_to_read_in(self, record: Message, at: Int, size: Int) -> Error? {
  if record.inner(at, size) is some(part) { @refusal_to_save_message(part) } else { :out_of_bounds }
}

// Why a link's fields can't be read, if they can't. For a base that's a message, give its request.
pub spec fn Reader.refusal_of_link(self, record: Message, link: Link, base: View) -> Error? {
  if not (@accepts_message(record) and @accepts(base)) { return :wrong_request }
  both = record.positions_of(link) else return :out_of_bounds
  @scratch.refusal_to_save_all(both)
}

// A message has been marked as saved, and nothing else has been marked.
pub spec fn Reader.has_saved_message(self, earlier: Reader, message: Message) -> Bool {
  @scratch.has_saved_all(earlier.scratch, message.positions())
}

pub spec fn Reader.has_saved_link(self, earlier: Reader, record: Message, link: Link) -> Bool {
  record.positions_of(link) is some(both) and @scratch.has_saved_all(earlier.scratch, both)
}

pub spec fn Reader.has_streamed_message(self, earlier: Reader, message: Message) -> Bool {
  @scratch.has_streamed_all(earlier.scratch, message.positions())
}

// Whether these bytes, which begin at offset `at` of a message, are saved at their places.
pub spec fn Reader.holds_in(self, message: Message, at: Int, bytes: [u8]) -> Bool {
  every offset, byte in bytes { @holds(message.position_of(at + offset), byte) }
}

// Whether each of them is the one that's saved at its place, or else is what a fetch got there.
pub spec fn Reader.is_source_in(self, message: Message, at: Int, bytes: [u8]) -> Bool {
  @scratch.is_source_of_message(message, at, bytes)
}

// These bytes have been saved at offset `at` of a record, and inside it.
pub spec fn Reader.has_read_in(
  self,
  earlier: Reader,
  record: Message,
  at: Int,
  bytes: [u8],
) -> Bool {
  record.inner(at, bytes.size) is some(part)
    and @has_saved_message(earlier, part)
    and @holds_in(part, 0, bytes)
}

// Whether a field, whose bytes are `part`, is saved with this value.
pub spec fn Reader.holds_number(self, part: Message, field: Field, value: u64) -> Bool {
  opaque

  match field {
    :fixed(number) => value == number
    :u8(_) => u8.of(value) is some(n) and @holds_in(part, 0, [n])
    :le16(_) => u16.of(value) is some(n) and @holds_in(part, 0, n.le_bytes())
    :le32(_) => u32.of(value) is some(n) and @holds_in(part, 0, n.le_bytes())
    :le64(_) => @holds_in(part, 0, value.le_bytes())
    :be16(_) => u16.of(value) is some(n) and @holds_in(part, 0, n.be_bytes())
    :be32(_) => u32.of(value) is some(n) and @holds_in(part, 0, n.be_bytes())
    :be64(_) => @holds_in(part, 0, value.be_bytes())
  }
}

// Whether a link's fields are saved with these values.
pub spec fn Reader.holds_link(self, record: Message, link: Link, offset: u64, count: u64) -> Bool {
  record.bytes_of(link.offset) is some(offset_part)
    and record.bytes_of(link.count) is some(count_part)
    and @holds_number(offset_part, link.offset, offset)
    and @holds_number(count_part, link.count, count)
}

pub spec fn has_fetched_only_in(record: Message, at: Int, size: Int) -> Bool {
  every Memory.fetch(start, into) returned _ {
    record.inner(at, size) is some(part) and scratch.covers(part.positions(), start, into.size)
  }
}

pub spec fn has_fetched_only_link(record: Message, link: Link) -> Bool {
  every Memory.fetch(start, into) returned _ {
    record.positions_of(link) is some(both) and scratch.covers(both, start, into.size)
  }
}

// No piece has bytes on both sides of this offset.
spec fn Message.is_between_pieces(self, at: Int) -> Bool {
  every piece in @pieces { not (piece.at < @window.start + at < end_of_piece(piece)) }
}

// The pieces are inside the request and have at least `size` bytes, and `by_place` has them sorted.
spec fn is_laid_out(pieces: [Piece], by_place: [Piece], request: Span, size: Int) -> Bool {
  is_end_to_end(pieces)
    and size <= end_of(pieces)
    and (every piece in pieces {
      request.start <= piece.span.start and piece.span.end <= request.end
    })
    and is_by_place(by_place)
    and is_permutation(by_place, pieces)
}

spec fn is_end_to_end(pieces: [Piece]) -> Bool {
  every i in 0..pieces.size {
    pieces[i].at == (if i == 0 { 0 } else { end_of_piece(pieces[i - 1]) })
      and every j in 0..i { end_of_piece(pieces[j]) <= pieces[i].at }
  }
}

spec fn end_of(pieces: [Piece]) -> Int {
  if pieces.size == 0 { 0 } else { end_of_piece(pieces[pieces.size - 1]) }
}

spec fn end_of_piece(piece: Piece) -> Int { piece.at + piece.span.size() }
