// Laws about messages: they read as their pieces do, and agree with views and with each other.

part of proved

// Joining and narrowing stay in the room that the service provides.
pub fn join_and_narrow(reader: Reader, pieces: [View], edit room: Room, at: i128, size: i128) {
  claim never panics
  claim terminates
  claim never allocates

  reader.join(pieces, edit room)
  _ = room.message().rest(at).part(at, size)
}

// A message reads as its pieces laid end to end: each agrees with an earlier read of any view, at
// the offset where the pieces before it end.
pub fn read_then_join(
  edit reader: Reader,
  field: View,
  calls: [Call],
  pieces: [View],
  index: Size,
  edit room: Room,
  edit buffer: [u8],
) -> List<u8> {
  spec at = pieces[..index].sum(piece => piece.size())

  proved require index < pieces.size
  claim if succeeds {
    at + pieces[index].size() <= buffer.size
      and agree(field.start(), result, pieces[index].start(), buffer[at..at + pieces[index].size()])
  }

  earlier = read_bytes(edit reader, field)
  spec before = reader
  make_all(edit reader, calls, edit buffer)
  reader.join(pieces, edit room)
  proof readonce.message_is_kept_or_refused(reader, before, room.message())
  reader.read_message(room.message(), edit buffer)

  spec piece = pieces[index]
  prove every position in max(field.start(), piece.start())..min(field.end(), piece.end()) {
    reader.holds(position, earlier[position - field.start()])
  } by {
    prove room.message().position_of(at + (position - piece.start())) == position
  }

  prove reader.holds_all(piece.start(), buffer[at..at + piece.size()])
  earlier
}

// Two messages agree wherever they have the same place, whether the second is read or streamed.
pub fn read_two_messages(
  edit reader: Reader,
  first: Message,
  calls: [Call],
  second: Message,
  is_streamed: Bool,
  edit earlier: [u8],
  edit later: [u8],
) {
  claim if succeeds {
    first.size() <= earlier.size and second.size() <= later.size and every i in 0..first.size() {
      every j in 0..second.size() {
        if first.position_of(i) == second.position_of(j) { earlier[i] == later[j] }
      }
    }
  }

  reader.read_message(first, edit earlier)
  spec before = reader
  make_all(edit reader, calls, edit later)
  proof readonce.message_is_kept_or_refused(reader, before, second)
  if is_streamed {
    reader.stream_message_into(second, edit later)
  } else {
    reader.read_message(second, edit later)
  }

  proof readonce.held_byte_is_saved(reader)
}

// A sink gets all of a message, in order, unless it fails. Each chunk but the last fills the
// buffer. If the message is refused, the sink gets none of it.
pub fn stream_message_bytes(
  edit reader: Reader,
  payload: Message,
  edit buffer: [u8],
  bad_byte: u8,
) -> Int {
  proved require buffer.size > 0
  claim if succeeds { result == payload.size() }
  claim if fails Error(_) { receive never called }
  claim before receive(offset, chunk, _) {
    chunk.size > 0 and chunk.size == min((old buffer).size, payload.size() - offset)
  }

  // Each chunk is what was just gathered, from the offset where the earlier chunks end.
  claim before receive(offset, chunk, _) {
    last Scratch.gather_message(_, _, at, filled) returned _ and at == offset and filled == chunk
  }

  claim before receive(_, _, _) {
    last Scratch.gather_message(_, _, at, filled) returned _
      and (old reader).is_source_in(payload, at, filled)
  }

  var received = 0
  reader.stream_message(payload, edit buffer, chunk => {
    receive(received, chunk, bad_byte)
    received += chunk.size
  })

  received
}

// The offset and size that a service reads from a message are the ones that it later follows.
pub fn check_then_follow_message(
  edit reader: Reader,
  record: Message,
  offset_at: Size,
  size_at: Size,
  calls: [Call],
  base: View,
  edit buffer: [u8],
) -> (u32, u16, View) {
  claim if succeeds {
    result.2.start() == base.start() + result.0 and result.2.size() == result.1
  }

  link = Link { offset: :le32(offset_at), count: :be16(size_at) }
  offset = reader.message_le32(record, offset_at)
  size = reader.message_be16(record, size_at)
  spec before = reader
  make_all(edit reader, calls, edit buffer)
  proof readonce.link_is_kept_or_refused(reader, before, record, link, base, offset, size)
  target = reader.follow_from_message(record, link, base)
  proof readonce.link_has_one_value(reader, record, link, offset, size)
  (offset, size, target)
}
