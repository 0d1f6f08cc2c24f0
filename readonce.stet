// Stable views of a request in memory that its sender can still change.
//
// A View says where a record is, and a Reader reads it. The Reader saves each byte when it's first
// used, and answers later reads from the saved copy, so what a service has checked stays true.
//
// The calls on views are here, and those on messages are in messages.stet. The terms that their
// claims use are defined in specs/.

pub module

part messages, links/message, links/view, specs/messages, specs/views
part proofs/layout, proofs/one_value, proofs/reader_limits, proofs/stability

import ./ranges { Span }
import ./scratch { Scratch }

// The memory that a service shares with its client. Any byte of it may change at any moment, even
// in the middle of a fetch.
pub port Memory {
  // How many bytes are shared. This mustn't shrink during a request.
  size() -> Size

  // Fills `into` with the bytes that start at `at`.
  fetch(at: Size, edit into: [u8])
}

// How much scratch space one request may use.
pub data Limits {
  // How many different bytes may be saved at a time.
  bytes: Size = 4096,
  // How many separate ranges those may form. Ranges that touch or overlap count as one.
  ranges: Size = 64,
  // How many separate payloads may be streamed, counting each view that's given back as one. Here
  // too, those that touch count as one.
  payloads: Size = 16,
}

// Names a field of Limits.
pub type Limit = bytes | ranges | payloads

// A call that's refused with one of these has fetched nothing and changed nothing, except that
// `begin` has ended the last request, and a link that leads outside its base has had its fields
// saved. One that your closure fails with is only passed on.
pub type Error =
  // An offset or a size leads outside its view, or a request lies outside the shared memory.
  | out_of_bounds
  // The call needs more scratch space than this limit allows.
  | out_of_scratch(Limit)
  // The call needs a byte that was streamed without being saved, or was given back, and so can't be
  // had again. Or a payload holds the same unsaved byte twice.
  | already_streamed
  // A payload or a message is larger than its destination. Or the pieces to be joined are more than
  // their room holds, or add up to more than 2^56 bytes.
  | too_large
  // The view or message isn't part of the request that's open. This is the service's own mistake.
  | wrong_request

Error is Shown {
  fn text(self) -> Text {
    match self {
      :out_of_bounds => "an offset or a size in the request is out of bounds"
      :out_of_scratch(limit) => "the request needs more scratch space than Limits.{limit.name}"
      :already_streamed =>
        "the request needs a byte that was streamed or given back, or streams one twice"
      :too_large => "a payload or a message is too large for its destination, its room, or the limit of 2^56 bytes"
      :wrong_request => "the view belongs to another request"
    }
  }
}

// A part of one request, such as a record, a field or a payload. It holds no bytes, and making one
// fetches none. Use it only with the Reader that it came from.
pub type View { span: Span, request_id: u64 }

// What there is before the first request, whose id is 1.
const no_request = View { span: Span { start: 0, end: 0 }, request_id: 0 }

pub fn View.size(self) -> Size {
  claim result == @end() - @start()

  @span.size()
}

// Returns the `size` bytes at offset `at`. Any integers will do, so pass the client's as they are.
pub inline fn View.part(self, at: i128, size: i128) -> View fails Error {
  claim never panics
  claim succeeds == (at >= 0 and size >= 0 and at + size <= @size())
  claim if succeeds {
    result.span.start == @span.start + at and result.size() == size
  }

  claim if succeeds { @contains(result) }

  View { ..self, span: narrow(@span, at, size) }
}

// Returns everything from offset `at` on.
pub fn View.rest(self, at: i128) -> View fails Error {
  claim never panics
  claim succeeds == (0 <= at <= @size())
  claim if succeeds {
    @contains(result) and result.span.end == @span.end and result.size() == @size() - at
  }

  if not (0 <= at <= @size()) { fail :out_of_bounds }
  @part(at, @size() - at)
}

// Reads one request at a time. It can't be copied, since each copy would fetch the same bytes.
// `request` is the last one that began, and `is_open` says that it hasn't ended.
pub unique type Reader { scratch: Scratch, request: View, is_open: Bool }
  // A saved byte keeps its value until it's given back or the request ends, and none is fetched
  // again. `give_back` can't fetch, and has its own claims about the rest.
  claim every pub method except [begin, give_back] { @keeps_bytes_of(old self) }
  claim every pub method except [begin, give_back] { @fetched_once_since(old self) }
  // Nothing is saved that wasn't fetched, and the limits stay as they were set.
  claim every pub method { @has_fetched_all_saved_since(old self) }
  claim every pub method { @has_limits_of(old self) }

// Allocates the scratch space, which every request then reuses.
pub fn Reader.new(limits: Limits = Limits {}) -> Reader {
  claim result.has_limits(limits)

  Reader { scratch: Scratch.new(limits), request: no_request, is_open: false }
}

// Begins the request that has `size` bytes at offset `at` of the shared memory, and returns a view
// of all of it. Even if it's refused, this ends the previous request, whose views are refused from
// then on.
pub fn Reader.begin(edit self, at: i128, size: i128) -> View fails Error uses Memory {
  claim if succeeds {
    result == @request and result.span.start == at and result.size() == size
  }

  claim every Memory.size() returned shared_size {
    succeeds == (at >= 0 and size >= 0 and at + size <= shared_size)
  }

  claim Memory.size called and Memory.fetch never called
  claim if fails { fails :out_of_bounds and @request == old @request }
  claim @is_open == succeeds
  claim if succeeds {
    result.request_id == (old @request.request_id + 1) % (1 << 64)
  }

  claim every position: Size { not @has_used(position) }
  claim @used() == Limits { bytes: 0, ranges: 0, payloads: 0 }

  @is_open = false
  @scratch.clear()

  memory = View {
    span: Span { start: 0, end: Memory.size() },
    request_id: @request.request_id +% 1,
  }

  @request = memory.part(at, size)
  @is_open = true
  @request
}

// How much of each limit this request is using.
pub fn Reader.used(self) -> Limits {
  claim never panics
  claim @scratch.is_counted_by(result)

  @scratch.used()
}

// Saves all of a view's bytes, and lends them to `use`.
pub inline fn Reader.with_bytes<R: Owned, E>(edit self, view: View, use: fn([u8]) -> R fails E) -> R
    fails Error | E uses Memory {
  claim if (old self).refusal_to_save(view) is some(error) {
    fails Error(error)
  } else {
    not (fails Error) and @has_saved(old self, view)
  }

  claim scratch.fetched_in_order(view.span) except [use]
  claim if fails Error { @is_untouched_since(old self) } except [use]

  @check_in_request(view)
  @scratch.with_saved(view.span, use)
}

// Saves all of a view's bytes now. That's quicker than fetching a record's fields one by one.
pub fn Reader.save(edit self, view: View) fails Error uses Memory {
  claim has_fetched_only(view, 0, view.size())
  claim if (old self).refusal_to_save(view) is some(error) { fails error } else { succeeds }
  claim if succeeds { @has_saved(old self, view) } else { @is_untouched_since(old self) }

  // Saving a view uses up no more bytes than it has, and at most one range.
  claim @used().bytes <= (old self).used().bytes + view.size()
  claim @used().ranges <= (old self).used().ranges + 1

  @with_bytes(view, _ => {})
  proof scratch.saving_uses_little(@scratch, old @scratch, view.span)
}

// Each of these reads the number at offset `at` of a record, which needn't be aligned.

pub inline fn Reader.u8(edit self, record: View, at: i128) -> u8 fails Error uses Memory {
  claim if (old self).refusal_to_read(record, at, 1) is some(e) { fails e } else { succeeds }
  claim if succeeds { @has_read(old self, record, at, [result]) }
  claim if fails { @is_untouched_since(old self) }
  claim has_fetched_only(record, at, 1)

  @with_bytes(record.part(at, 1), bytes => bytes[0])
}

pub inline fn Reader.le16(edit self, record: View, at: i128) -> u16 fails Error uses Memory {
  claim if (old self).refusal_to_read(record, at, 2) is some(e) { fails e } else { succeeds }
  claim if succeeds { @has_read(old self, record, at, result.le_bytes()) }
  claim if fails { @is_untouched_since(old self) }
  claim has_fetched_only(record, at, 2)

  @with_bytes(record.part(at, 2), bytes => bytes.load_le16(0))
}

pub inline fn Reader.le32(edit self, record: View, at: i128) -> u32 fails Error uses Memory {
  claim if (old self).refusal_to_read(record, at, 4) is some(e) { fails e } else { succeeds }
  claim if succeeds { @has_read(old self, record, at, result.le_bytes()) }
  claim if fails { @is_untouched_since(old self) }
  claim has_fetched_only(record, at, 4)

  @with_bytes(record.part(at, 4), bytes => bytes.load_le32(0))
}

pub inline fn Reader.le64(edit self, record: View, at: i128) -> u64 fails Error uses Memory {
  claim if (old self).refusal_to_read(record, at, 8) is some(e) { fails e } else { succeeds }
  claim if succeeds { @has_read(old self, record, at, result.le_bytes()) }
  claim if fails { @is_untouched_since(old self) }
  claim has_fetched_only(record, at, 8)

  @with_bytes(record.part(at, 8), bytes => bytes.load_le64(0))
}

pub inline fn Reader.be16(edit self, record: View, at: i128) -> u16 fails Error uses Memory {
  claim if (old self).refusal_to_read(record, at, 2) is some(e) { fails e } else { succeeds }
  claim if succeeds { @has_read(old self, record, at, result.be_bytes()) }
  claim if fails { @is_untouched_since(old self) }
  claim has_fetched_only(record, at, 2)

  @with_bytes(record.part(at, 2), bytes => bytes.load_be16(0))
}

pub inline fn Reader.be32(edit self, record: View, at: i128) -> u32 fails Error uses Memory {
  claim if (old self).refusal_to_read(record, at, 4) is some(e) { fails e } else { succeeds }
  claim if succeeds { @has_read(old self, record, at, result.be_bytes()) }
  claim if fails { @is_untouched_since(old self) }
  claim has_fetched_only(record, at, 4)

  @with_bytes(record.part(at, 4), bytes => bytes.load_be32(0))
}

pub inline fn Reader.be64(edit self, record: View, at: i128) -> u64 fails Error uses Memory {
  claim if (old self).refusal_to_read(record, at, 8) is some(e) { fails e } else { succeeds }
  claim if succeeds { @has_read(old self, record, at, result.be_bytes()) }
  claim if fails { @is_untouched_since(old self) }
  claim has_fetched_only(record, at, 8)

  @with_bytes(record.part(at, 8), bytes => bytes.load_be64(0))
}

// Where a Link gets a number. All but `fixed` hold the offset of a field in the record.
pub type Field =
  | fixed(Size)
  | u8(Size)
  | le16(Size)
  | le32(Size)
  | le64(Size)
  | be16(Size)
  | be32(Size)
  | be64(Size)

// How a record points to other bytes: `count` items of `item_size` bytes each, at `offset`.
pub data Link { offset: Field, count: Field, item_size: Size = 1 }

// Returns the part of `base` that a record's link points to, without fetching it. The offset counts
// from the start of `base`, which is usually the request or the record itself. The offset and the
// count are one read, so both are saved or neither is.
pub inline fn Reader.follow(edit self, record: View, link: Link, base: View) -> View fails Error
    uses Memory {
  claim if succeeds { base.contains(result) }
  claim every Memory.fetch(start, into) returned _ {
    record.field_has(link.offset, start, into.size)
      or record.field_has(link.count, start, into.size)
  }

  // Its fields are read both or neither. Once they're read, it only fails by leaving its base.
  claim if (old self).refusal_to_follow(record, link, base) is some(error) {
    fails error and @is_untouched_since(old self)
  } else {
    succeeds or (fails :out_of_bounds and @leads_outside(record, link, base))
  }

  claim @has_same_payloads_as(old self)

  // Both fields are saved, and the result is just what they point to.
  claim if succeeds {
    any offset: u64, count: u64 {
      @holds_field(record, link.offset, offset)
        and @holds_field(record, link.count, count)
        and result.start() == base.start() + offset
        and result.end() == result.start() + count * link.item_size
    }
  }

  // If the service has already read the offset or the count, that's the value that's followed.
  claim if succeeds {
    every checked: u64 {
      if @holds_field(record, link.offset, checked) { result.start() == base.start() + checked }
    }
  }

  claim if succeeds {
    every checked: u64 {
      if @holds_field(record, link.count, checked) { result.size() == checked * link.item_size }
    }
  }

  @check_in_request(base)
  (offset, count) = @link_numbers_in_view(record, link)

  prove every checked: u64 {
    if @holds_field(record, link.offset, checked) { checked == offset }
  } by {
    field_has_one_value(self, record, link.offset, checked, offset)
  }

  prove every checked: u64 {
    if @holds_field(record, link.count, checked) { checked == count }
  } by {
    field_has_one_value(self, record, link.count, checked, count)
  }

  base.part(offset, i128(count) * link.item_size)
}

// Passes a payload to `sink` in order, in chunks that fill `buffer`, without saving it. Bytes that
// are already saved come from the saved copy, and stay readable. The others can't be read again in
// this request, even if `sink` fails before it gets them. Only an empty payload can do with an
// empty buffer.
pub fn Reader.stream<E>(edit self, payload: View, edit buffer: [u8], sink: fn([u8]) fails E)
    fails Error | E uses Memory {
  require buffer.size > 0 or payload.size() == 0
  claim if (old self).refusal_to_stream(payload) is some(error) {
    fails Error(error)
  } else {
    not (fails Error) and @has_streamed(old self, payload)
  }

  claim scratch.fetched_in_order(payload.span) except [sink]
  claim if fails Error { @is_untouched_since(old self) } except [sink]
  claim if fails Error(_) { buffer == old buffer }

  @check_in_request(payload)
  @scratch.stream(payload.span, edit buffer, sink)
}

// Streams a payload straight into the start of `destination`, with no buffer between them.
pub fn Reader.stream_into(edit self, payload: View, edit destination: [u8]) fails Error
    uses Memory {
  claim if @accepts(payload) and payload.size() > destination.size {
    fails :too_large
  } else if (old self).refusal_to_stream(payload) is some(error) {
    fails error
  } else {
    succeeds and @has_streamed(old self, payload)
  }

  claim scratch.fetched_in_order(payload.span)
  claim if fails {
    @is_untouched_since(old self) and destination == old destination
  }

  claim if succeeds { payload.size() <= destination.size }
  claim every index in payload.size()..destination.size {
    destination[index] == (old destination)[index]
  }

  claim if succeeds {
    @scratch.agrees_with(payload.start(), destination[..payload.size()])
  }

  claim if succeeds {
    @is_source_of(payload.start(), destination[..payload.size()])
  }

  @check_in_request(payload)
  if payload.size() > destination.size { fail :too_large }
  @scratch.stream(payload.span, edit destination, _ => {})
}

// Frees the room that a view's saved bytes took. None of its bytes can be read or streamed again in
// this request, even those that never were. The view counts as a payload, and needs one more range
// if it cuts a saved range in two.
pub fn Reader.give_back(edit self, view: View) fails Error uses nothing {
  claim if (old self).refusal_to_give_back(view) is some(error) { fails error } else { succeeds }
  claim if succeeds { @has_given_back(old self, view) } else { @is_untouched_since(old self) }
  claim if succeeds {
    @used().bytes == (old self).used().bytes - (old self).saved_in(view)
  }

  // No limit refuses an empty view, or one that touches a byte that's gone.
  claim if @accepts(view) and (view.size() == 0 or (old self).touches_gone(view)) { succeeds }

  // It's still the same request, and no byte that was used is forgotten, so none is fetched again.
  claim @request == old @request and @is_open == old @is_open
  claim every position: Size {
    if (old self).has_used(position) { @has_used(position) }
  }

  @check_in_request(view)
  @scratch.give_back(view.span)
}

// Fails unless a view is part of the request that's open. Another Reader's view may have the same
// id, so the bounds are checked too.
inline fn Reader.check_in_request(self, view: View) fails Error {
  claim succeeds == @accepts(view)

  is_inside = @request.span.start <= view.span.start and view.span.end <= @request.span.end
  if not (@is_open and view.request_id == @request.request_id and is_inside) { fail :wrong_request }
}

// Returns the `size` positions at offset `at` of a view's span, or of a message's window.
inline fn narrow(whole: Span, at: i128, size: i128) -> Span fails Error {
  if not (0 <= at <= whole.size() and 0 <= size <= whole.size() - at) { fail :out_of_bounds }
  start = whole.start + Int(at)
  Span { start, end: start + Int(size) }
}
