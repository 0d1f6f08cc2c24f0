// The definitions that readonce.stet's claims are written in. Your own claims can use those that
// are `pub`. They're never compiled. Positions count from the start of the shared memory.

part of readonce

pub spec fn View.start(self) -> Int { @span.start }

pub spec fn View.end(self) -> Int { @span.end }

pub spec fn View.request_number(self) -> Int { @request_id }

// Whether `inner` is of the same request, and has no byte outside this view.
pub spec fn View.contains(self, inner: View) -> Bool {
  inner.request_id == @request_id
    and @span.start <= inner.span.start
    and inner.span.end <= @span.end
}

// The last request that began. It has ended if a `begin` has been refused since.
pub spec fn Reader.current_request(self) -> View { @request }

pub spec fn Reader.has_open_request(self) -> Bool { @is_open }

// Whether a view is part of the request that's open.
pub spec fn Reader.accepts(self, view: View) -> Bool { @is_open and @request.contains(view) }

// Whether this request has saved a byte, streamed it or given it back.
pub spec fn Reader.has_used(self, position: Int) -> Bool { @scratch.has_used(position) }

pub spec fn Reader.is_saved(self, position: Int) -> Bool { @scratch.is_saved(position) }

// Whether this request has saved a byte with this value.
pub spec fn Reader.holds(self, position: Int, byte: u8) -> Bool { @scratch.holds(position, byte) }

pub spec fn Reader.holds_all(self, start: Int, bytes: [u8]) -> Bool {
  every offset, byte in bytes { @holds(start + offset, byte) }
}

// Whether each of these bytes is the one that's saved there, or else is what a fetch got from
// there.
pub spec fn Reader.is_source_of(self, start: Int, bytes: [u8]) -> Bool {
  @scratch.is_source_of(start, bytes)
}

// Whether these bytes, which begin at `start`, are the same as any that are saved there.
pub spec fn Reader.agrees_with(self, start: Int, bytes: [u8]) -> Bool {
  @scratch.agrees_with(start, bytes)
}

pub spec fn Reader.keeps_bytes_of(self, earlier: Reader) -> Bool {
  @scratch.keeps_bytes_of(earlier.scratch)
}

// Each byte that had been used still counts as used, and has no value but the one that it had.
// Unlike `keeps_bytes_of`, this also holds when views are given back.
pub spec fn Reader.is_stable_since(self, earlier: Reader) -> Bool {
  (every position: Size {
    if earlier.has_used(position) { @has_used(position) }
  })
    and every position: Size, byte: u8 {
      if earlier.has_used(position) and @holds(position, byte) { earlier.holds(position, byte) }
    }
}

pub spec fn Reader.has_fetched_all_saved_since(self, earlier: Reader) -> Bool {
  @scratch.has_fetched_all_saved_since(earlier.scratch)
}

// Whether a record's field is saved with this value.
pub spec fn Reader.holds_field(self, record: View, field: Field, value: u64) -> Bool {
  match field {
    :fixed(number) => value == number
    :u8(at) => u8.of(value) is some(n) and @holds(record.start() + at, n)
    :le16(at) => u16.of(value) is some(n) and @holds_all(record.start() + at, n.le_bytes())
    :le32(at) => u32.of(value) is some(n) and @holds_all(record.start() + at, n.le_bytes())
    :le64(at) => @holds_all(record.start() + at, value.le_bytes())
    :be16(at) => u16.of(value) is some(n) and @holds_all(record.start() + at, n.be_bytes())
    :be32(at) => u32.of(value) is some(n) and @holds_all(record.start() + at, n.be_bytes())
    :be64(at) => @holds_all(record.start() + at, value.be_bytes())
  }
}

pub spec fn Reader.has_limits(self, limits: Limits) -> Bool { @scratch.has_limits(limits) }

pub spec fn Reader.has_limits_of(self, earlier: Reader) -> Bool {
  @scratch.has_limits_of(earlier.scratch)
}

// Why a view can't be saved, if it can't.
pub spec fn Reader.refusal_to_save(self, view: View) -> Error? {
  if @accepts(view) { @scratch.refusal_to_save(view.span) } else { :wrong_request }
}

pub spec fn Reader.refusal_to_stream(self, view: View) -> Error? {
  if @accepts(view) { @scratch.refusal_to_stream(view.span) } else { :wrong_request }
}

pub spec fn Reader.refusal_to_give_back(self, view: View) -> Error? {
  if @accepts(view) { @scratch.refusal_to_give_back(view.span) } else { :wrong_request }
}

// Whether a byte in a view, or next to it, has been streamed unsaved or given back.
pub spec fn Reader.touches_gone(self, view: View) -> Bool { @scratch.touches_gone(view.span) }

// How many of a view's bytes are saved.
pub spec fn Reader.saved_in(self, view: View) -> Int { @scratch.saved_in(view.span) }

// The `size` bytes at offset `at`, or none if any of them is outside this view.
pub spec fn View.inner(self, at: Int, size: Int) -> View? {
  View { ..self, span: try inner_span(@span, at, size) }
}

spec fn inner_span(whole: Span, at: Int, size: Int) -> Span? {
  if at < 0 or size < 0 or at + size > whole.end - whole.start { return none }
  Span { start: whole.start + at, end: whole.start + at + size }
}

pub spec fn Reader.refusal_to_read(self, record: View, at: Int, size: Int) -> Error? {
  if record.inner(at, size) is some(view) { @refusal_to_save(view) } else { :out_of_bounds }
}

pub spec fn Reader.refusal_of_field(self, record: View, field: Field) -> Error? {
  match field {
    :fixed(_) => none
    :u8(at) => @refusal_to_read(record, at, 1)
    :le16(at) | :be16(at) => @refusal_to_read(record, at, 2)
    :le32(at) | :be32(at) => @refusal_to_read(record, at, 4)
    :le64(at) | :be64(at) => @refusal_to_read(record, at, 8)
  }
}

// A field's bytes, or none if any of them is outside this view. A fixed number has no bytes.
pub spec fn View.bytes_of(self, field: Field) -> View? {
  View { ..self, span: try field.inner_span_of(@span) }
}

spec fn Field.inner_span_of(self, record: Span) -> Span? {
  match self {
    :fixed(_) => inner_span(record, 0, 0)
    :u8(at) => inner_span(record, at, 1)
    :le16(at) | :be16(at) => inner_span(record, at, 2)
    :le32(at) | :be32(at) => inner_span(record, at, 4)
    :le64(at) | :be64(at) => inner_span(record, at, 8)
  }
}

// Why a link's fields can't be read, if they can't.
pub spec fn Reader.refusal_to_follow(self, record: View, link: Link, base: View) -> Error? {
  if not (@accepts(record) and @accepts(base)) { return :wrong_request }
  offset = record.bytes_of(link.offset) else return :out_of_bounds
  count = record.bytes_of(link.count) else return :out_of_bounds
  @scratch.refusal_to_save_both(offset.span, count.span)
}

// Whether a link's fields are saved, and point to bytes that aren't all in `base`.
pub spec fn Reader.leads_outside(self, record: View, link: Link, base: View) -> Bool {
  any offset: u64, count: u64 {
    @holds_field(record, link.offset, offset)
      and @holds_field(record, link.count, count)
      and base.start() + offset + count * link.item_size > base.end()
  }
}

// A view has been marked as saved, and nothing else has been marked.
pub spec fn Reader.has_saved(self, earlier: Reader, view: View) -> Bool {
  @scratch.has_saved(earlier.scratch, view.span)
}

pub spec fn Reader.has_streamed(self, earlier: Reader, view: View) -> Bool {
  @scratch.has_streamed(earlier.scratch, view.span)
}

// A view counts as a payload, none of it is saved, and every other byte is as it was.
pub spec fn Reader.has_given_back(self, earlier: Reader, view: View) -> Bool {
  @scratch.has_given_back(earlier.scratch, view.span)
}

// Nothing is saved, and just this span is gone.
internal spec fn Reader.has_walked(self, span: Span) -> Bool {
  every position: Size {
    not @is_saved(position) and @has_used(position) == span.has(position)
  }
}

pub spec fn Reader.has_same_payloads_as(self, earlier: Reader) -> Bool {
  @scratch.has_same_payloads_as(earlier.scratch)
}

// These bytes have been saved at offset `at` of a record, inside both it and the current request.
pub spec fn Reader.has_read(self, earlier: Reader, record: View, at: Int, bytes: [u8]) -> Bool {
  record.inner(at, bytes.size) is some(view)
    and record.contains(view)
    and @accepts(view)
    and @has_saved(earlier, view)
    and @holds_all(record.start() + at, bytes)
}

// Whether `count` bytes at `start` are all among the `size` at offset `at`, and those are in the
// view.
pub spec fn View.part_has(self, at: Int, size: Int, start: Int, count: Int) -> Bool {
  @start() <= @start() + at <= start and start + count <= @start() + at + size <= @end()
}

pub spec fn View.field_has(self, field: Field, start: Int, count: Int) -> Bool {
  match field {
    :fixed(_) => false
    :u8(at) => @part_has(at, 1, start, count)
    :le16(at) | :be16(at) => @part_has(at, 2, start, count)
    :le32(at) | :be32(at) => @part_has(at, 4, start, count)
    :le64(at) | :be64(at) => @part_has(at, 8, start, count)
  }
}

pub spec fn has_fetched_only(record: View, at: Int, size: Int) -> Bool {
  every Memory.fetch(start, into) returned _ { record.part_has(at, size, start, into.size) }
}

// Nothing has been fetched, and nothing has changed.
pub spec fn Reader.is_untouched_since(self, earlier: Reader) -> Bool {
  Memory.fetch never called and identical(self, earlier)
}

pub spec fn has_fetched_no_byte_twice() -> Bool {
  after Memory.fetch(first, first_bytes) returned _ {
    every Memory.fetch(second, second_bytes) returned _ {
      every position in first..first + first_bytes.size {
        not (second <= position < second + second_bytes.size)
      }
    }
  }
}

// These bytes are in the request, hadn't been used, and haven't been fetched since.
pub spec fn Reader.may_fetch(self, start: Int, size: Int) -> Bool {
  @request.start() <= start
    and start + size <= @request.end()
    and @scratch.is_first_fetch(start, size)
}

// It's still the same request, and each byte that was fetched is in it and hadn't been used before.
pub spec fn Reader.fetched_once_since(self, earlier: Reader) -> Bool {
  @request == earlier.request
    and @is_open == earlier.is_open
    and has_fetched_no_byte_twice()
    and (every position: Size {
      if earlier.has_used(position) { @has_used(position) }
    })
    and every Memory.fetch(start, into) returned _ {
      earlier.request.start() <= start
        and start + into.size <= earlier.request.end()
        and every position in start..start + into.size {
          not earlier.has_used(position) and @has_used(position)
        }
    }
}
