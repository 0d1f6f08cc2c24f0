// Reads a link's offset and count from a view, as one read.
//
// message.stet does that for a message in a simpler way, with `save_all`. That would work here too,
// but following a link would take several times as long. In a view each field is just one span, so
// this way needs no list of places:
// 1. `check_both`, in view_scratch.stet, judges the two spans together and fetches nothing. If
//    space is short, it counts ranges with `has_room_for_both`, in view_ranges.stet.
// 2. `fields_in_turn` then reads them as two ordinary numbers, in an order in which both fit.

part of readonce

inline fn Reader.link_numbers_in_view(edit self, record: View, link: Link) -> (u64, u64)
    fails Error {
  claim if (old self).refusal_to_follow(record, link, record) is some(error) {
    fails error and @is_untouched_since(old self)
  } else {
    succeeds
  }

  claim if succeeds {
    @holds_field(record, link.offset, result.0) and @holds_field(record, link.count, result.1)
  }

  claim @keeps_bytes_of(old self) and @fetched_once_since(old self)
  claim @has_fetched_all_saved_since(old self)
  claim @has_limits_of(old self) and @has_same_payloads_as(old self)
  claim every Memory.fetch(start, into) returned _ {
    record.field_has(link.offset, start, into.size)
      or record.field_has(link.count, start, into.size)
  }

  @check_in_request(record)
  offset_span = link.offset.span_in(record.span)
  count_span = link.count.span_in(record.span)
  @scratch.check_both(offset_span, count_span)
  proof one_field_fits_first(self, record, link, offset_span)

  if @scratch.has_range_for(offset_span) { return @fields_in_turn(record, link.offset, link.count) }

  // The offset only fits once the count has joined it to a range, or joined two others.
  numbers = @fields_in_turn(record, link.count, link.offset)
  (numbers.1, numbers.0)
}

// Where a field is in its record, which is a view's span or a message's window. A fixed number has
// no bytes.
inline fn Field.span_in(self, record: Span) -> Span fails Error {
  claim if @inner_span_of(record) is some(span) {
    succeeds and result == span
  } else {
    fails :out_of_bounds
  }

  match self {
    :fixed(_) => narrow(record, 0, 0)
    :u8(at) => narrow(record, at, 1)
    :le16(at) | :be16(at) => narrow(record, at, 2)
    :le32(at) | :be32(at) => narrow(record, at, 4)
    :le64(at) | :be64(at) => narrow(record, at, 8)
  }
}

// Reads two fields in this order. It can fail halfway, unless `check_both` has accepted them.
inline fn Reader.fields_in_turn(edit self, record: View, first: Field, second: Field) -> (u64, u64)
    fails Error {
  claim @keeps_bytes_of(old self) and @fetched_once_since(old self)
  claim @has_fetched_all_saved_since(old self)
  claim if succeeds {
    @holds_field(record, first, result.0) and @holds_field(record, second, result.1)
  }

  claim if (old self).takes_in_turn(record, first, second) { succeeds }
  claim @has_limits_of(old self) and @has_same_payloads_as(old self)
  claim every Memory.fetch(start, into) returned _ {
    record.field_has(first, start, into.size) or record.field_has(second, start, into.size)
  }

  claim before Memory.fetch(start, into) { (old self).may_fetch(start, into.size) }

  number = @field(record, first)
  prove if (old self).takes_in_turn(record, first, second) {
    @refusal_of_field(record, second) is none
  } by {
    second_field_fits(self, old self, record, first, second)
  }

  (number, @field(record, second))
}

inline fn Reader.field(edit self, record: View, field: Field) -> u64 fails Error {
  claim @keeps_bytes_of(old self) and @fetched_once_since(old self)
  claim @has_fetched_all_saved_since(old self)
  claim if succeeds { @holds_field(record, field, result) }
  claim if succeeds { @has_saved_field(old self, record, field) }
  claim if (old self).refusal_of_field(record, field) is some(e) { fails e } else { succeeds }
  claim if fails { @is_untouched_since(old self) }
  claim @has_limits_of(old self) and @has_same_payloads_as(old self)
  claim every Memory.fetch(start, into) returned _ { record.field_has(field, start, into.size) }
  claim before Memory.fetch(start, into) { (old self).may_fetch(start, into.size) }

  match field {
    :fixed(number) => u64(number)
    :u8(at) => @u8(record, at)
    :le16(at) => @le16(record, at)
    :le32(at) => @le32(record, at)
    :le64(at) => @le64(record, at)
    :be16(at) => @be16(record, at)
    :be32(at) => @be32(record, at)
    :be64(at) => @be64(record, at)
  }
}

// The rest is for the claims above, and is never compiled.

// Whether two fields fit together, and the first also fits by itself.
spec fn Reader.takes_in_turn(self, record: View, first: Field, second: Field) -> Bool {
  opaque

  @refusal_of_field(record, first) is none
    and @refusal_to_follow(record, Link { offset: first, count: second }, record) is none
}

spec fn Reader.has_saved_field(self, earlier: Reader, record: View, field: Field) -> Bool {
  opaque

  record.bytes_of(field) is some(view) and @has_saved(earlier, view)
}

// If a link's fields fit together, they can be read in one order or the other.
proof fn one_field_fits_first(reader: Reader, record: View, link: Link, offset_span: Span) {
  require reader.refusal_to_follow(record, link, record) is none
  require record.bytes_of(link.offset) is some(view) and view.span == offset_span
  claim if reader.scratch.has_range_for(offset_span) {
    reader.takes_in_turn(record, link.offset, link.count)
  } else {
    reader.takes_in_turn(record, link.count, link.offset)
  }

  if record.bytes_of(link.count) is some(count) {
    scratch.one_fits_first(reader.scratch, offset_span, count.span)
  }
}

proof fn second_field_fits(
  now: Reader,
  earlier: Reader,
  record: View,
  first: Field,
  second: Field,
) {
  require earlier.takes_in_turn(record, first, second), now.has_saved_field(earlier, record, first)
  require now.request == earlier.request, now.is_open == earlier.is_open
  claim now.refusal_of_field(record, second) is none

  if record.bytes_of(first) is some(a) and record.bytes_of(second) is some(b) {
    scratch.other_fits_next(now.scratch, earlier.scratch, a.span, b.span)
  }
}
