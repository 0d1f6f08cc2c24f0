// Lemmas that show that what a Reader has saved has only one value, and that it takes what fits.

part of readonce

proof fn byte_has_one_value(reader: Reader) {
  claim every position: Size, a: u8, b: u8 {
    if reader.holds(position, a) and reader.holds(position, b) { a == b }
  }
}

proof fn bytes_have_one_value(reader: Reader, start: Int, a: [u8], b: [u8]) {
  claim if a.size == b.size and reader.holds_all(start, a) and reader.holds_all(start, b) { a == b }
}

proof fn field_has_one_value(reader: Reader, record: View, field: Field, a: u64, b: u64) {
  require reader.holds_field(record, field, a), reader.holds_field(record, field, b)
  claim a == b

  match field {
    :fixed(_) => {}
    :u8(_) => byte_has_one_value(reader)
    :le16(at) =>
      bytes_have_one_value(reader, record.start() + at, u16(a).le_bytes(), u16(b).le_bytes())
    :le32(at) =>
      bytes_have_one_value(reader, record.start() + at, u32(a).le_bytes(), u32(b).le_bytes())
    :le64(at) => bytes_have_one_value(reader, record.start() + at, a.le_bytes(), b.le_bytes())
    :be16(at) =>
      bytes_have_one_value(reader, record.start() + at, u16(a).be_bytes(), u16(b).be_bytes())
    :be32(at) =>
      bytes_have_one_value(reader, record.start() + at, u32(a).be_bytes(), u32(b).be_bytes())
    :be64(at) => bytes_have_one_value(reader, record.start() + at, a.be_bytes(), b.be_bytes())
  }
}

pub proof fn small_view_is_taken(reader: Reader, limits: Limits, view: View) {
  require reader.has_limits(limits), reader.used().payloads == 0, reader.accepts(view)
  claim if reader.used().bytes + view.size() <= limits.bytes
      and reader.used().ranges < limits.ranges {
    reader.refusal_to_save(view) is none
  }

  claim if limits.payloads > 0 { reader.refusal_to_stream(view) is none }

  scratch.small_span_is_taken(reader.scratch, limits, view.span)
}

proof fn bytes_in_message_have_one_value(reader: Reader, part: Message, a: [u8], b: [u8]) {
  require a.size == b.size, reader.holds_in(part, 0, a), reader.holds_in(part, 0, b)
  claim a == b
}

proof fn number_has_one_value(reader: Reader, part: Message, field: Field, a: u64, b: u64) {
  require reader.holds_number(part, field, a), reader.holds_number(part, field, b)
  claim a == b

  match field {
    :fixed(_) => {}
    :u8(_) => bytes_in_message_have_one_value(reader, part, [u8(a)], [u8(b)])
    :le16(_) => bytes_in_message_have_one_value(reader, part, u16(a).le_bytes(), u16(b).le_bytes())
    :le32(_) => bytes_in_message_have_one_value(reader, part, u32(a).le_bytes(), u32(b).le_bytes())
    :le64(_) => bytes_in_message_have_one_value(reader, part, a.le_bytes(), b.le_bytes())
    :be16(_) => bytes_in_message_have_one_value(reader, part, u16(a).be_bytes(), u16(b).be_bytes())
    :be32(_) => bytes_in_message_have_one_value(reader, part, u32(a).be_bytes(), u32(b).be_bytes())
    :be64(_) => bytes_in_message_have_one_value(reader, part, a.be_bytes(), b.be_bytes())
  }
}

// A link in a message that's been read with these numbers is followed with no others.
pub proof fn link_has_one_value(
  reader: Reader,
  record: Message,
  link: Link,
  offset: u64,
  count: u64,
) {
  require reader.holds_link(record, link, offset, count)
  claim every a: u64, b: u64 {
    if reader.holds_link(record, link, a, b) { a == offset and b == count }
  } by {
    if record.bytes_of(link.offset) is some(part) {
      number_has_one_value(reader, part, link.offset, a, offset)
    }

    if record.bytes_of(link.count) is some(part) {
      number_has_one_value(reader, part, link.count, b, count)
    }
  }
}

pub proof fn held_byte_is_saved(reader: Reader) {
  claim every position: Int, byte: u8 {
    if reader.holds(position, byte) { reader.is_saved(position) }
  }

  claim every position: Int, a: u8, b: u8 {
    if reader.holds(position, a) and reader.holds(position, b) { a == b }
  }
}

// A byte that's still saved has the value that it had, whatever has been given back meanwhile.
pub proof fn saved_bytes_are_kept(now: Reader, earlier: Reader) {
  require now.is_stable_since(earlier)
  claim every position: Size, byte: u8 {
    if earlier.holds(position, byte) and now.is_saved(position) { now.holds(position, byte) }
  } by {
    scratch.saved_byte_has_a_value(now.scratch, position)
  }
}

proof fn number_is_kept(now: Reader, earlier: Reader, part: Message, field: Field, value: u64) {
  require now.is_stable_since(earlier), earlier.holds_number(part, field, value)
  require part.size() == field.size()
  require every position: Size {
    if part.positions().has(position) and now.has_used(position) { now.is_saved(position) }
  }

  claim now.holds_number(part, field, value)

  message_is_in_request(part)
  saved_bytes_are_kept(now, earlier)
  prove every at in 0..part.size() {
    every byte: u8 {
      if earlier.holds(part.position_of(at), byte) { now.holds(part.position_of(at), byte) }
    }
  }
}

// A link in a message that's been read still has its numbers, unless it can't be followed.
pub proof fn link_is_kept_or_refused(
  now: Reader,
  earlier: Reader,
  record: Message,
  link: Link,
  base: View,
  offset: u64,
  count: u64,
) {
  require now.is_stable_since(earlier), earlier.holds_link(record, link, offset, count)
  claim now.holds_link(record, link, offset, count)
    or now.refusal_of_link(record, link, base) is not none

  if now.refusal_of_link(record, link, base) is none {
    if record.bytes_of(link.offset) is some(part) {
      number_is_kept(now, earlier, part, link.offset, offset)
    }

    if record.bytes_of(link.count) is some(part) {
      number_is_kept(now, earlier, part, link.count, count)
    }
  }
}

// The same goes for a field of a view.
pub proof fn field_is_kept_or_refused(
  now: Reader,
  earlier: Reader,
  record: View,
  field: Field,
  value: u64,
) {
  require now.is_stable_since(earlier), earlier.holds_field(record, field, value)
  claim if record.bytes_of(field) is some(view) {
    now.holds_field(record, field, value) or any position in view.start()..view.end() {
      now.has_used(position) and not now.is_saved(position)
    }
  }

  saved_bytes_are_kept(now, earlier)
}

// And for each byte of a message, whether that's to be read or streamed.
pub proof fn message_is_kept_or_refused(now: Reader, earlier: Reader, message: Message) {
  require now.is_stable_since(earlier)
  claim if now.refusal_to_save_message(message) is none
      or now.refusal_to_stream_message(message) is none {
    every at in 0..message.size() {
      position = message.position_of(at)
      every byte: u8 {
        if earlier.holds(position, byte) { now.holds(position, byte) }
      }
    }
  }

  message_is_in_request(message)
  saved_bytes_are_kept(now, earlier)
}

pub proof fn given_back_view_stays_gone(now: Reader, earlier: Reader, view: View) {
  require now.is_stable_since(earlier)
  require every position in view.start()..view.end() {
    earlier.has_used(position) and not earlier.is_saved(position)
  }

  claim now.saved_in(view) == 0 and (view.size() == 0 or now.touches_gone(view))

  held_byte_is_saved(earlier)
  prove every position in view.start()..view.end() { not now.is_saved(position) } by {
    scratch.saved_byte_has_a_value(now.scratch, position)
  }
}

// A record that holds all that's saved can be given back, if it comes first or next to the others.
internal proof fn next_record_is_taken(
  now: Reader,
  earlier: Reader,
  limits: Limits,
  walked: Span,
  record: View,
) {
  require now.has_limits(limits), limits.payloads > 0, now.accepts(record)
  require earlier.has_walked(walked), now.has_same_payloads_as(earlier)
  require walked.is_empty() or walked.end == record.start() or walked.start == record.end()
  require every position: Size { record.span.has(position) or not now.is_saved(position) }
  claim now.refusal_to_give_back(record) is none

  if walked.is_empty() {
    scratch.first_span_is_taken(now.scratch, earlier.scratch, limits, record.span)
  } else {
    scratch.gone_span_is_taken(now.scratch, record.span)
  }
}
