// Laws about views: what a read or a stream gives, and that any two of those agree.

part of proved

// What `with_bytes` lends is the view's saved bytes, all of them and in order.
pub fn read_bytes(edit reader: Reader, view: View) -> List<u8> {
  claim reader.keeps_bytes_of(old reader) and reader.has_fetched_all_saved_since(old reader)
  claim if succeeds {
    result.size == view.size() and reader.holds_all(view.start(), result)
  }

  reader.with_bytes(view, bytes => copy bytes)
}

// A sink gets all of its payload, in order, unless it fails. Each byte is the saved one if there is
// one, and otherwise is just what was fetched.
pub fn stream_bytes(edit reader: Reader, payload: View, edit buffer: [u8], bad_byte: u8) -> Int {
  proved require buffer.size > 0
  claim if succeeds { result == payload.size() }
  claim before receive(offset, chunk, _) {
    chunk.size > 0 and offset + chunk.size <= payload.size()
  }

  // Each chunk is what was just gathered, from the place where the earlier chunks end.
  claim before receive(offset, chunk, _) {
    last Scratch.gather(_, span, filled) returned _
      and span.start == payload.start() + offset
      and filled == chunk
  }

  claim before receive(_, _, _) {
    last Scratch.gather(_, span, filled) returned _
      and (old reader).is_source_of(span.start, filled)
      and (old reader).agrees_with(span.start, filled)
  }

  var received = 0
  reader.stream(payload, edit buffer, chunk => {
    receive(received, chunk, bad_byte)
    received += chunk.size
  })

  received
}

// The offset is only here for the claims of the laws that call this.
fn receive(_offset: Int, chunk: [u8], bad_byte: u8) {
  if chunk.has(bad_byte) { fail SinkFailed {} }
}

// Two reads agree about the bytes that they share, whatever calls come between them.
pub fn read_twice(
  edit reader: Reader,
  first: View,
  calls: [Call],
  second: View,
  edit buffer: [u8],
) -> (List<u8>, List<u8>) {
  claim if succeeds {
    result.0.size == first.size() and result.1.size == second.size()
  }

  claim if succeeds { agree(first.start(), result.0, second.start(), result.1) }

  earlier = read_bytes(edit reader, first)
  spec before = reader
  make_all(edit reader, calls, edit buffer)
  proof readonce.saved_bytes_are_kept(reader, before)
  later = read_bytes(edit reader, second)

  // A byte that was given back is refused, so those that the reads share have stayed saved.
  prove every position in max(first.start(), second.start())..min(first.end(), second.end()) {
    reader.holds(position, earlier[position - first.start()])
  }

  (earlier, later)
}

// So do a read and a payload that's streamed later.
pub fn read_then_stream(
  edit reader: Reader,
  field: View,
  calls: [Call],
  payload: View,
  edit buffer: [u8],
) -> List<u8> {
  claim if succeeds {
    payload.size() <= buffer.size
      and agree(field.start(), result, payload.start(), buffer[..payload.size()])
  }

  earlier = read_bytes(edit reader, field)
  make_all(edit reader, calls, edit buffer)
  reader.stream_into(payload, edit buffer)
  earlier
}

// The offset and size that a service reads to check them are the ones that it later follows.
pub fn check_then_follow(
  edit reader: Reader,
  record: View,
  offset_at: Size,
  size_at: Size,
  calls: [Call],
  base: View,
  edit buffer: [u8],
) -> (u32, u16, View) {
  claim if succeeds {
    result.2.start() == base.start() + result.0 and result.2.size() == result.1
  }

  offset = reader.le32(record, offset_at)
  size = reader.be16(record, size_at)
  spec before = reader
  make_all(edit reader, calls, edit buffer)
  proof readonce.field_is_kept_or_refused(reader, before, record, :le32(offset_at), offset)
  proof readonce.field_is_kept_or_refused(reader, before, record, :be16(size_at), size)
  target = reader.follow(record, Link { offset: :le32(offset_at), count: :be16(size_at) }, base)
  prove reader.holds_field(record, :le32(offset_at), offset)
  prove reader.holds_field(record, :be16(size_at), size)
  (offset, size, target)
}

spec fn agree(a_start: Int, a: [u8], b_start: Int, b: [u8]) -> Bool {
  every position in max(a_start, b_start)..min(a_start + a.size, b_start + b.size) {
    a[position - a_start] == b[position - b_start]
  }
}
