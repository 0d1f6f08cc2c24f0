// Laws about whole requests. This file is only here for its proofs, and users can't import it.

import ./ranges { Span, position_limit }
import ./readonce {
  Error, Limits, Link, Memory, Message, Reader, Room, View, has_fetched_no_byte_twice,
}
import ./scratch { Scratch, was_fetched }

// Each call that a service can make during a request, with any arguments at all.
pub type Call =
  | with_bytes(View)
  | save(View)
  | u8(View, i128)
  | le16(View, i128)
  | le32(View, i128)
  | le64(View, i128)
  | be16(View, i128)
  | be32(View, i128)
  | be64(View, i128)
  | follow(View, Link, View)
  | stream(View, u8)
  | stream_into(View)
  | give_back(View)
  | on_message(Message, MessageCall)

// A link's other end is a view, or a second message.
pub type MessageCall =
  | save
  | read
  | u8(i128)
  | le16(i128)
  | le32(i128)
  | le64(i128)
  | be16(i128)
  | be32(i128)
  | be64(i128)
  | follow_from(Link, View)
  | follow_into(View, Link)
  | follow_between(Link, Message)
  | stream(u8)
  | stream_into

type SinkFailed {}

// Whatever calls a service makes, and whichever of them fail, no byte is fetched twice, and none is
// fetched from outside the request. No call panics or hangs.
pub fn serve(edit reader: Reader, at: i128, size: i128, calls: [Call], edit buffer: [u8]) {
  claim never panics
  claim terminates
  claim has_fetched_no_byte_twice()
  claim every Memory.fetch(start, into) returned _ {
    at <= start and start + into.size <= at + size
  }

  // This is judged as each fetch starts, so it also covers one in which the provider panics.
  claim before Memory.fetch(start, into) {
    at <= start
      and start + into.size <= at + size
      and every Memory.fetch(earlier, bytes) returned _ {
        every position in start..start + into.size {
          not (earlier <= position < earlier + bytes.size)
        }
      }
  }

  _ = reader.begin(at, size)
  for call in calls {
    // Each byte fetched so far is marked as used, and no call fetches a byte that's marked.
    invariant has_fetched_no_byte_twice()
    invariant every Memory.fetch(start, into) returned _ {
      at <= start
        and start + into.size <= at + size
        and every position in start..start + into.size { reader.has_used(position) }
    }

    make(edit reader, call, edit buffer) catch _ {}
  }
}

// What `with_bytes` lends is the view's saved bytes, all of them and in order.
pub fn read_bytes(edit reader: Reader, view: View) -> List<u8> {
  claim reader.keeps_bytes_of(old reader) and reader.has_fetched_all_saved_since(old reader)
  claim if succeeds {
    result.size == view.size() and reader.holds_all(view.start(), result)
  }

  reader.with_bytes(view, bytes => copy bytes)
}

// One request never sees the bytes of another. Whatever the Reader held before, each byte that's
// read was fetched from its place after this request began.
pub fn read_in_new_request(
  edit reader: Reader,
  at: i128,
  size: i128,
  calls: [Call],
  view: View,
  edit buffer: [u8],
) -> List<u8> {
  claim if succeeds {
    every offset, byte in result { was_fetched(view.start() + offset, byte) }
  }

  _ = reader.begin(at, size)
  for call in calls {
    invariant every position: Size, byte: u8 {
      if reader.holds(position, byte) { was_fetched(position, byte) }
    }

    make(edit reader, call, edit buffer) catch _ {}
  }

  read_bytes(edit reader, view)
}

// A sink gets all of its payload, in order, unless it fails. Each byte is the saved one if there is
// one, and otherwise is just what was fetched.
pub fn stream_bytes(edit reader: Reader, payload: View, edit buffer: [u8], bad_byte: u8) -> Int {
  proved require buffer.size > 0
  claim if succeeds { result == payload.size() }
  claim before receive(offset, chunk, _) {
    chunk.size > 0 and offset + chunk.size <= payload.size()
  }

  // Each chunk is what was just gathered, from the place where the earlier chunks end.
  claim before receive(offset, chunk, _) {
    last Scratch.gather(_, span, filled) returned _
      and span.start == payload.start() + offset
      and filled == chunk
  }

  claim before receive(_, _, _) {
    last Scratch.gather(_, span, filled) returned _
      and (old reader).is_source_of(span.start, filled)
      and (old reader).agrees_with(span.start, filled)
  }

  var received = 0
  reader.stream(payload, edit buffer, chunk => {
    receive(received, chunk, bad_byte)
    received += chunk.size
  })

  received
}

// The offset is only here for the claims above.
fn receive(_offset: Int, chunk: [u8], bad_byte: u8) {
  if chunk.has(bad_byte) { fail SinkFailed {} }
}

// Two reads agree about the bytes that they share, whatever calls come between them.
pub fn read_twice(
  edit reader: Reader,
  first: View,
  calls: [Call],
  second: View,
  edit buffer: [u8],
) -> (List<u8>, List<u8>) {
  claim if succeeds {
    result.0.size == first.size() and result.1.size == second.size()
  }

  claim if succeeds { agree(first.start(), result.0, second.start(), result.1) }

  earlier = read_bytes(edit reader, first)
  spec before = reader
  make_all(edit reader, calls, edit buffer)
  proof readonce.saved_bytes_are_kept(reader, before)
  later = read_bytes(edit reader, second)

  // A byte that was given back is refused, so those that the reads share have stayed saved.
  prove every position in max(first.start(), second.start())..min(first.end(), second.end()) {
    reader.holds(position, earlier[position - first.start()])
  }

  (earlier, later)
}

// So do a read and a payload that's streamed later.
pub fn read_then_stream(
  edit reader: Reader,
  field: View,
  calls: [Call],
  payload: View,
  edit buffer: [u8],
) -> List<u8> {
  claim if succeeds {
    payload.size() <= buffer.size
      and agree(field.start(), result, payload.start(), buffer[..payload.size()])
  }

  earlier = read_bytes(edit reader, field)
  make_all(edit reader, calls, edit buffer)
  reader.stream_into(payload, edit buffer)
  earlier
}

// The offset and size that a service reads to check them are the ones that it later follows.
pub fn check_then_follow(
  edit reader: Reader,
  record: View,
  offset_at: Size,
  size_at: Size,
  calls: [Call],
  base: View,
  edit buffer: [u8],
) -> (u32, u16, View) {
  claim if succeeds {
    result.2.start() == base.start() + result.0 and result.2.size() == result.1
  }

  offset = reader.le32(record, offset_at)
  size = reader.be16(record, size_at)
  spec before = reader
  make_all(edit reader, calls, edit buffer)
  proof readonce.field_is_kept_or_refused(reader, before, record, :le32(offset_at), offset)
  proof readonce.field_is_kept_or_refused(reader, before, record, :be16(size_at), size)
  target = reader.follow(record, Link { offset: :le32(offset_at), count: :be16(size_at) }, base)
  prove reader.holds_field(record, :le32(offset_at), offset)
  prove reader.holds_field(record, :be16(size_at), size)
  (offset, size, target)
}

// Joining and narrowing stay in the room that the service provides.
pub fn join_and_narrow(reader: Reader, pieces: [View], edit room: Room, at: i128, size: i128) {
  claim never panics
  claim terminates
  claim never allocates

  reader.join(pieces, edit room)
  _ = room.message().rest(at).part(at, size)
}

// A message reads as its pieces laid end to end: each agrees with an earlier read of any view, at
// the offset where the pieces before it end.
pub fn read_then_join(
  edit reader: Reader,
  field: View,
  calls: [Call],
  pieces: [View],
  index: Size,
  edit room: Room,
  edit buffer: [u8],
) -> List<u8> {
  spec at = pieces[..index].sum(piece => piece.size())

  proved require index < pieces.size
  claim if succeeds {
    at + pieces[index].size() <= buffer.size
      and agree(field.start(), result, pieces[index].start(), buffer[at..at + pieces[index].size()])
  }

  earlier = read_bytes(edit reader, field)
  spec before = reader
  make_all(edit reader, calls, edit buffer)
  reader.join(pieces, edit room)
  proof readonce.message_is_kept_or_refused(reader, before, room.message())
  reader.read_message(room.message(), edit buffer)

  spec piece = pieces[index]
  prove every position in max(field.start(), piece.start())..min(field.end(), piece.end()) {
    reader.holds(position, earlier[position - field.start()])
  } by {
    prove room.message().position_of(at + (position - piece.start())) == position
  }

  prove reader.holds_all(piece.start(), buffer[at..at + piece.size()])
  earlier
}

// Two messages agree wherever they have the same place, whether the second is read or streamed.
pub fn read_two_messages(
  edit reader: Reader,
  first: Message,
  calls: [Call],
  second: Message,
  is_streamed: Bool,
  edit earlier: [u8],
  edit later: [u8],
) {
  claim if succeeds {
    first.size() <= earlier.size and second.size() <= later.size and every i in 0..first.size() {
      every j in 0..second.size() {
        if first.position_of(i) == second.position_of(j) { earlier[i] == later[j] }
      }
    }
  }

  reader.read_message(first, edit earlier)
  spec before = reader
  make_all(edit reader, calls, edit later)
  proof readonce.message_is_kept_or_refused(reader, before, second)
  if is_streamed {
    reader.stream_message_into(second, edit later)
  } else {
    reader.read_message(second, edit later)
  }

  proof readonce.held_byte_is_saved(reader)
}

// A sink gets all of a message, in order, unless it fails. Each chunk but the last fills the
// buffer. If the message is refused, the sink gets none of it.
pub fn stream_message_bytes(
  edit reader: Reader,
  payload: Message,
  edit buffer: [u8],
  bad_byte: u8,
) -> Int {
  proved require buffer.size > 0
  claim if succeeds { result == payload.size() }
  claim if fails Error(_) { receive never called }
  claim before receive(offset, chunk, _) {
    chunk.size > 0 and chunk.size == min((old buffer).size, payload.size() - offset)
  }

  // Each chunk is what was just gathered, from the offset where the earlier chunks end.
  claim before receive(offset, chunk, _) {
    last Scratch.gather_message(_, _, at, filled) returned _ and at == offset and filled == chunk
  }

  claim before receive(_, _, _) {
    last Scratch.gather_message(_, _, at, filled) returned _
      and (old reader).is_source_in(payload, at, filled)
  }

  var received = 0
  reader.stream_message(payload, edit buffer, chunk => {
    receive(received, chunk, bad_byte)
    received += chunk.size
  })

  received
}

// The offset and size that a service reads from a message are the ones that it later follows.
pub fn check_then_follow_message(
  edit reader: Reader,
  record: Message,
  offset_at: Size,
  size_at: Size,
  calls: [Call],
  base: View,
  edit buffer: [u8],
) -> (u32, u16, View) {
  claim if succeeds {
    result.2.start() == base.start() + result.0 and result.2.size() == result.1
  }

  link = Link { offset: :le32(offset_at), count: :be16(size_at) }
  offset = reader.message_le32(record, offset_at)
  size = reader.message_be16(record, size_at)
  spec before = reader
  make_all(edit reader, calls, edit buffer)
  proof readonce.link_is_kept_or_refused(reader, before, record, link, base, offset, size)
  target = reader.follow_from_message(record, link, base)
  proof readonce.link_has_one_value(reader, record, link, offset, size)
  (offset, size, target)
}

pub data Request { at: i128, size: i128, calls: List<Call> }

// Once `begin` has been called again, whether or not it succeeded, a view is refused by every call,
// however many requests come next. Ids only come round after 2^64 of them, which is more than a
// list can hold. A message is refused if the request that it was joined in is such a view.
pub fn use_old_view(
  edit reader: Reader,
  old_view: View,
  next: Request,
  later: [Request],
  call: Call,
  edit buffer: [u8],
) {
  proved require reader.current_request().contains(old_view)
  claim if call.names(old_view) and buffer.size > 0 { fails }

  _ = reader.begin(next.at, next.size) catch _ {}
  make_all(edit reader, next.calls, edit buffer)
  for done, request in later {
    invariant requests_between(old_view, reader.current_request()) <= done + 1
    invariant if reader.has_open_request() {
      requests_between(old_view, reader.current_request()) >= 1
    }

    _ = reader.begin(request.at, request.size) catch _ {}
    make_all(edit reader, request.calls, edit buffer)
  }

  make(edit reader, call, edit buffer)
}

spec fn requests_between(earlier: View, later: View) -> Int {
  difference = later.request_number() - earlier.request_number()
  if difference < 0 { difference + (1 << 64) } else { difference }
}

spec fn Call.names(self, view: View) -> Bool {
  match self {
    :with_bytes(named) | :save(named) | :stream(named, _) | :stream_into(named) =>
      identical(named, view)
    :u8(named, _) | :le16(named, _) | :le32(named, _) | :le64(named, _) => identical(named, view)
    :be16(named, _) | :be32(named, _) | :be64(named, _) => identical(named, view)
    :give_back(named) => identical(named, view)
    :follow(record, _, base) => identical(record, view) or identical(base, view)
    :on_message(message, call) => identical(message.joined_in(), view) or match call {
      :follow_from(_, named) | :follow_into(named, _) => identical(named, view)
      :follow_between(_, base) => identical(base.joined_in(), view)
      else => false
    }
  }
}

pub data Part { at: Size, size: Size }

// A request is never refused if its fields add up to no more than the limits, however they overlap
// each other and its payload, and whatever the Reader has been through before.
pub fn serve_what_fits(
  edit reader: Reader,
  limits: Limits,
  whole: Part,
  fields: [Part],
  payload: Part,
  edit buffer: [u8],
) {
  proved require reader.has_limits(limits) and buffer.size > 0
  proved require fields.sum(field => field.size) <= limits.bytes
  proved require fields.size <= limits.ranges and limits.payloads > 0
  proved require every field in fields { field.at + field.size <= whole.size }
  proved require payload.at + payload.size <= whole.size
  claim succeeds

  // This is only refused if the request lies outside the shared memory, as `begin` claims.
  request = reader.begin(whole.at, whole.size) catch _ { return }
  for done, field in fields {
    invariant reader.used().bytes <= fields[..done].sum(other => other.size)
    invariant reader.used().ranges <= done and reader.used().payloads == 0

    view = request.part(field.at, field.size)
    proof readonce.small_view_is_taken(reader, limits, view)
    reader.save(view)
  }

  contents = request.part(payload.at, payload.size)
  proof readonce.small_view_is_taken(reader, limits, contents)
  reader.stream(contents, edit buffer, _ => {})
}

// Once a view has been given back, it stays unsaved whatever calls come next, so giving it back
// again succeeds and frees nothing. Returns how many bytes that freed.
pub fn give_back_twice(edit reader: Reader, view: View, calls: [Call], edit buffer: [u8]) -> Int {
  claim succeeds and result == 0

  reader.give_back(view) catch _ { return 0 }
  spec before = reader
  make_all(edit reader, calls, edit buffer)
  proof readonce.given_back_view_stays_gone(reader, before, view)
  used = reader.used().bytes
  reader.give_back(view)
  used - reader.used().bytes
}

// These spans count from the start of the shared memory. Fields may overlap, in any order.
pub data Record { span: Span, fields: List<Span> }

// Any number of records that lie end to end can be walked forward or backward, if each one's reads
// would fit the limits by themselves. The walk leaves nothing saved.
pub fn walk_batch(edit reader: Reader, limits: Limits, whole: Span, records: [Record]) {
  spec is_forward = every i in 1..records.size { records[i].span.start == records[i - 1].span.end }
  spec is_backward = every i in 1..records.size { records[i].span.end == records[i - 1].span.start }

  proved require reader.has_limits(limits) and limits.payloads > 0
  proved require is_forward or is_backward
  proved require every record in records { is_inside(record.span, whole) and record.fits(limits) }
  claim succeeds
  claim every position: Size { not reader.is_saved(position) }

  // This is only refused if the request lies outside the shared memory, as `begin` claims.
  request = reader.begin(whole.start, whole.size()) catch _ { return }
  for done, record in records {
    // The records so far are one payload, with nothing saved, and the next one touches it.
    invariant reader.has_walked(covered(records[..done]))
    invariant done == 0
      or if is_forward {
        records[0].span.start <= records[done - 1].span.start
          and records[0].span.end <= records[done - 1].span.end
      } else {
        records[0].span.start >= records[done - 1].span.start
          and records[0].span.end >= records[done - 1].span.end
      }

    spec walked = covered(records[..done])
    view = request.part(record.span.start - whole.start, record.span.size())
    read_and_give_back(edit reader, view, record, proof_only(limits), proof_only(walked))
  }
}

fn read_and_give_back(
  edit reader: Reader,
  view: View,
  record: Record,
  limits: ProofOnly<Limits>,
  walked: ProofOnly<Span>,
) {
  proved require reader.has_limits(limits) and limits.payloads > 0 and record.fits(limits)
  proved require reader.accepts(view) and reader.has_walked(walked)
  proved require view.start() == record.span.start and view.end() == record.span.end
  proved require walked.is_empty() or walked.end == view.start() or walked.start == view.end()
  claim succeeds and reader.has_limits(limits)
  claim identical(reader.current_request(), (old reader).current_request())
  claim reader.has_open_request()
  claim every position: Size {
    not reader.is_saved(position)
      and reader.has_used(position) == (walked.has(position) or record.span.has(position))
  }

  for done, field in record.fields {
    // Only this record's fields take up room.
    invariant every position: Int { reader.is_saved(position) == record.has_read(done, position) }

    part = view.part(field.start - record.span.start, field.size())
    proof field_is_taken(reader, old reader, limits, record, done, part)
    reader.save(part)
  }

  proof readonce.next_record_is_taken(reader, old reader, limits, walked, view)
  reader.give_back(view)
}

proof fn field_is_taken(
  now: Reader,
  earlier: Reader,
  limits: Limits,
  record: Record,
  done: Size,
  field: View,
) {
  require done < record.fields.size, record.fits(limits), now.has_limits(limits)
  require field.start() == record.fields[done].start, field.end() == record.fields[done].end
  require now.accepts(field), now.has_same_payloads_as(earlier)
  require every position in field.start()..field.end() { not earlier.has_used(position) }
  require every position: Int { now.is_saved(position) == record.has_read(done, position) }
  claim now.refusal_to_save(field) is none

  prove every position: Int {
    record.has_read(done + 1, position)
      == (now.is_saved(position) or record.fields[done].has(position))
  }

  prove record.bytes_read(done + 1) <= limits.bytes
    and record.ranges_read(done + 1) <= limits.ranges
}

// From the first of these records to the last, which lie end to end.
spec fn covered(records: [Record]) -> Span {
  first = records.first() else return Span.empty()
  last = records[records.size - 1]
  Span { start: min(first.span.start, last.span.start), end: max(first.span.end, last.span.end) }
}

spec fn is_inside(part: Span, whole: Span) -> Bool {
  whole.start <= part.start and part.end <= whole.end
}

// Whether the fields are in the record, and their bytes are within the limits after each is read.
spec fn Record.fits(self, limits: Limits) -> Bool {
  (every field in @fields { is_inside(field, @span) }) and every done in 1..@fields.size + 1 {
    @bytes_read(done) <= limits.bytes and @ranges_read(done) <= limits.ranges
  }
}

// Whether one of the first `done` fields has a position.
spec fn Record.has_read(self, done: Int, position: Int) -> Bool {
  any i in 0..min(done, @fields.size) { @fields[i].has(position) }
}

spec fn Record.bytes_read(self, done: Int) -> Int {
  opaque

  range_list(0, position_limit).count(position => @has_read(done, position))
}

spec fn Record.ranges_read(self, done: Int) -> Int {
  opaque

  range_list(0, position_limit).count(at => @has_read(done, at) and not @has_read(done, at - 1))
}

type Zeros {}

Zeros is Memory {
  fn size(self) -> Size { 4096 }
  fn fetch(self, _at: Size, edit into: [u8]) { into.fill(0) }
}

// A request stays in the scratch space that its Reader was made with. The provider is only here
// because an unknown one might allocate.
pub fn serve_zeros(edit reader: Reader, at: i128, size: i128, calls: [Call], edit buffer: [u8]) {
  claim never allocates

  with Memory = Zeros {} { serve(edit reader, at, size, calls, edit buffer) }
}

spec fn agree(a_start: Int, a: [u8], b_start: Int, b: [u8]) -> Bool {
  every position in max(a_start, b_start)..min(a_start + a.size, b_start + b.size) {
    a[position - a_start] == b[position - b_start]
  }
}

spec fn Call.gives_back(self, position: Int) -> Bool {
  self is :give_back(view) and view.start() <= position < view.end()
}

fn make_all(edit reader: Reader, calls: [Call], edit buffer: [u8]) {
  claim reader.is_stable_since(old reader)

  // A saved byte stays saved unless one of the calls gives it back.
  claim every position: Size, byte: u8 {
    if (old reader).holds(position, byte) {
      reader.holds(position, byte) or any call in calls { call.gives_back(position) }
    }
  }

  claim identical(reader.current_request(), (old reader).current_request())
  claim reader.has_open_request() == (old reader).has_open_request()

  for call in calls {
    make(edit reader, call, edit buffer) catch _ {}
  }
}

fn make(edit reader: Reader, call: Call, edit buffer: [u8]) {
  claim reader.is_stable_since(old reader) and reader.fetched_once_since(old reader)
  claim reader.has_fetched_all_saved_since(old reader)
  claim every position: Size, byte: u8 {
    if (old reader).holds(position, byte) {
      reader.holds(position, byte) or call.gives_back(position)
    }
  }

  // Whichever call runs out of scratch space, it costs the service none of what's left.
  claim if fails Error(:out_of_scratch(_)) { reader.is_untouched_since(old reader) }
  claim before Memory.fetch(start, into) { (old reader).may_fetch(start, into.size) }

  match call {
    :with_bytes(view) => _ = reader.with_bytes(view, bytes => bytes.size)
    :save(view) => reader.save(view)
    :u8(record, at) => _ = reader.u8(record, at)
    :le16(record, at) => _ = reader.le16(record, at)
    :le32(record, at) => _ = reader.le32(record, at)
    :le64(record, at) => _ = reader.le64(record, at)
    :be16(record, at) => _ = reader.be16(record, at)
    :be32(record, at) => _ = reader.be32(record, at)
    :be64(record, at) => _ = reader.be64(record, at)
    :follow(record, link, base) => _ = reader.follow(record, link, base)
    // Any buffer will do that has room for the whole payload, or for a byte of it.
    :stream(payload, bad_byte) => if buffer.size >= payload.size() or buffer.size > 0 {
      reader.stream(payload, edit buffer, chunk => if chunk.has(bad_byte) { fail SinkFailed {} })
    }
    :stream_into(payload) => reader.stream_into(payload, edit buffer)
    :give_back(view) => reader.give_back(view)
    :on_message(message, inner) => make_on_message(edit reader, message, inner, edit buffer)
  }
}

fn make_on_message(edit reader: Reader, message: Message, call: MessageCall, edit buffer: [u8]) {
  claim reader.keeps_bytes_of(old reader) and reader.fetched_once_since(old reader)
  claim reader.has_fetched_all_saved_since(old reader)
  claim if fails Error(:out_of_scratch(_)) { reader.is_untouched_since(old reader) }
  claim before Memory.fetch(start, into) { (old reader).may_fetch(start, into.size) }

  match call {
    :save => reader.save_message(message)
    :read => reader.read_message(message, edit buffer)
    :u8(at) => _ = reader.message_u8(message, at)
    :le16(at) => _ = reader.message_le16(message, at)
    :le32(at) => _ = reader.message_le32(message, at)
    :le64(at) => _ = reader.message_le64(message, at)
    :be16(at) => _ = reader.message_be16(message, at)
    :be32(at) => _ = reader.message_be32(message, at)
    :be64(at) => _ = reader.message_be64(message, at)
    :follow_from(link, base) => _ = reader.follow_from_message(message, link, base)
    :follow_into(record, link) => _ = reader.follow_into_message(record, link, message)
    :follow_between(link, base) => _ = reader.follow_between_messages(message, link, base)
    :stream(bad_byte) => if buffer.size >= message.size() or buffer.size > 0 {
      reader.stream_message(message, edit buffer, chunk => {
        if chunk.has(bad_byte) { fail SinkFailed {} }
      })
    }
    :stream_into => reader.stream_message_into(message, edit buffer)
  }
}
