// Lemmas that show that what a Reader has saved has only one value.

part of readonce

// A byte that's held is saved, and has only one value. `read_two_messages` needs the second claim,
// and so would importers' proofs like it. They may call this lemma, so it keeps its name.
pub proof fn held_byte_is_saved(reader: Reader) {
  claim every position: Int, byte: u8 {
    if reader.holds(position, byte) { reader.is_saved(position) }
  }

  claim every position: Int, a: u8, b: u8 {
    if reader.holds(position, a) and reader.holds(position, b) { a == b }
  }
}

proof fn bytes_have_one_value(reader: Reader, start: Int, a: [u8], b: [u8]) {
  claim if a.size == b.size and reader.holds_all(start, a) and reader.holds_all(start, b) { a == b }
}

proof fn field_has_one_value(reader: Reader, record: View, field: Field, a: u64, b: u64) {
  require reader.holds_field(record, field, a), reader.holds_field(record, field, b)
  claim a == b

  match field {
    :fixed(_) => {}
    :u8(at) => bytes_have_one_value(reader, record.start() + at, [u8(a)], [u8(b)])
    :le16(at) =>
      bytes_have_one_value(reader, record.start() + at, u16(a).le_bytes(), u16(b).le_bytes())
    :le32(at) =>
      bytes_have_one_value(reader, record.start() + at, u32(a).le_bytes(), u32(b).le_bytes())
    :le64(at) => bytes_have_one_value(reader, record.start() + at, a.le_bytes(), b.le_bytes())
    :be16(at) =>
      bytes_have_one_value(reader, record.start() + at, u16(a).be_bytes(), u16(b).be_bytes())
    :be32(at) =>
      bytes_have_one_value(reader, record.start() + at, u32(a).be_bytes(), u32(b).be_bytes())
    :be64(at) => bytes_have_one_value(reader, record.start() + at, a.be_bytes(), b.be_bytes())
  }
}

proof fn bytes_in_message_have_one_value(reader: Reader, part: Message, a: [u8], b: [u8]) {
  require a.size == b.size, reader.holds_in(part, 0, a), reader.holds_in(part, 0, b)
  claim a == b
}

proof fn number_has_one_value(reader: Reader, part: Message, field: Field, a: u64, b: u64) {
  require reader.holds_number(part, field, a), reader.holds_number(part, field, b)
  claim a == b

  match field {
    :fixed(_) => {}
    :u8(_) => bytes_in_message_have_one_value(reader, part, [u8(a)], [u8(b)])
    :le16(_) => bytes_in_message_have_one_value(reader, part, u16(a).le_bytes(), u16(b).le_bytes())
    :le32(_) => bytes_in_message_have_one_value(reader, part, u32(a).le_bytes(), u32(b).le_bytes())
    :le64(_) => bytes_in_message_have_one_value(reader, part, a.le_bytes(), b.le_bytes())
    :be16(_) => bytes_in_message_have_one_value(reader, part, u16(a).be_bytes(), u16(b).be_bytes())
    :be32(_) => bytes_in_message_have_one_value(reader, part, u32(a).be_bytes(), u32(b).be_bytes())
    :be64(_) => bytes_in_message_have_one_value(reader, part, a.be_bytes(), b.be_bytes())
  }
}

// A link in a message that's been read with these numbers is followed with no others.
pub proof fn link_has_one_value(
  reader: Reader,
  record: Message,
  link: Link,
  offset: u64,
  count: u64,
) {
  require reader.holds_link(record, link, offset, count)
  claim every a: u64, b: u64 {
    if reader.holds_link(record, link, a, b) { a == offset and b == count }
  } by {
    if record.bytes_of(link.offset) is some(part) {
      number_has_one_value(reader, part, link.offset, a, offset)
    }

    if record.bytes_of(link.count) is some(part) {
      number_has_one_value(reader, part, link.count, b, count)
    }
  }
}
