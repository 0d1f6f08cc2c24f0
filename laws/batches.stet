// Laws about what the limits allow: a request that fits is served, and so is a batch of any size.

part of proved

pub data Part { at: Size, size: Size }

// A request is never refused if its fields add up to no more than the limits, however they overlap
// each other and its payload, and whatever the Reader has been through before.
pub fn serve_what_fits(
  edit reader: Reader,
  limits: Limits,
  whole: Part,
  fields: [Part],
  payload: Part,
  edit buffer: [u8],
) {
  proved require reader.has_limits(limits) and buffer.size > 0
  proved require fields.sum(field => field.size) <= limits.bytes
  proved require fields.size <= limits.ranges and limits.payloads > 0
  proved require every field in fields { field.at + field.size <= whole.size }
  proved require payload.at + payload.size <= whole.size
  claim succeeds

  // This is only refused if the request lies outside the shared memory, as `begin` claims.
  request = reader.begin(whole.at, whole.size) catch _ { return }
  for done, field in fields {
    invariant reader.used().bytes <= fields[..done].sum(other => other.size)
    invariant reader.used().ranges <= done and reader.used().payloads == 0

    view = request.part(field.at, field.size)
    proof readonce.small_view_is_taken(reader, limits, view)
    reader.save(view)
  }

  contents = request.part(payload.at, payload.size)
  proof readonce.small_view_is_taken(reader, limits, contents)
  reader.stream(contents, edit buffer, _ => {})
}

// Once a view has been given back, it stays unsaved whatever calls come next, so giving it back
// again succeeds and frees nothing. Returns how many bytes that freed.
pub fn give_back_twice(edit reader: Reader, view: View, calls: [Call], edit buffer: [u8]) -> Int {
  claim succeeds and result == 0

  reader.give_back(view) catch _ { return 0 }
  spec before = reader
  make_all(edit reader, calls, edit buffer)
  proof readonce.given_back_view_stays_gone(reader, before, view)
  used = reader.used().bytes
  reader.give_back(view)
  used - reader.used().bytes
}

// These spans count from the start of the shared memory. Fields may overlap, in any order.
pub data Record { span: Span, fields: List<Span> }

// Any number of records that lie end to end can be walked forward or backward, if each one's reads
// would fit the limits by themselves. The walk leaves nothing saved.
pub fn walk_batch(edit reader: Reader, limits: Limits, whole: Span, records: [Record]) {
  spec is_forward = every i in 1..records.size { records[i].span.start == records[i - 1].span.end }
  spec is_backward = every i in 1..records.size { records[i].span.end == records[i - 1].span.start }

  proved require reader.has_limits(limits) and limits.payloads > 0
  proved require is_forward or is_backward
  proved require every record in records { is_inside(record.span, whole) and record.fits(limits) }
  claim succeeds
  claim every position: Size { not reader.is_saved(position) }

  // This is only refused if the request lies outside the shared memory, as `begin` claims.
  request = reader.begin(whole.start, whole.size()) catch _ { return }
  for done, record in records {
    // The records so far are one payload, with nothing saved, and the next one touches it.
    invariant reader.has_walked(covered(records[..done]))
    invariant done == 0
      or if is_forward {
        records[0].span.start <= records[done - 1].span.start
          and records[0].span.end <= records[done - 1].span.end
      } else {
        records[0].span.start >= records[done - 1].span.start
          and records[0].span.end >= records[done - 1].span.end
      }

    spec walked = covered(records[..done])
    view = request.part(record.span.start - whole.start, record.span.size())
    read_and_give_back(edit reader, view, record, proof_only(limits), proof_only(walked))
  }
}

fn read_and_give_back(
  edit reader: Reader,
  view: View,
  record: Record,
  limits: ProofOnly<Limits>,
  walked: ProofOnly<Span>,
) {
  proved require reader.has_limits(limits) and limits.payloads > 0 and record.fits(limits)
  proved require reader.accepts(view) and reader.has_walked(walked)
  proved require view.start() == record.span.start and view.end() == record.span.end
  proved require walked.is_empty() or walked.end == view.start() or walked.start == view.end()
  claim succeeds and reader.has_limits(limits)
  claim identical(reader.current_request(), (old reader).current_request())
  claim reader.has_open_request()
  claim every position: Size {
    not reader.is_saved(position)
      and reader.has_used(position) == (walked.has(position) or record.span.has(position))
  }

  for done, field in record.fields {
    // Only this record's fields take up room.
    invariant every position: Int { reader.is_saved(position) == record.has_read(done, position) }

    part = view.part(field.start - record.span.start, field.size())
    proof field_is_taken(reader, old reader, limits, record, done, part)
    reader.save(part)
  }

  proof readonce.next_record_is_taken(reader, old reader, limits, walked, view)
  reader.give_back(view)
}

proof fn field_is_taken(
  now: Reader,
  earlier: Reader,
  limits: Limits,
  record: Record,
  done: Size,
  field: View,
) {
  require done < record.fields.size, record.fits(limits), now.has_limits(limits)
  require field.start() == record.fields[done].start, field.end() == record.fields[done].end
  require now.accepts(field), now.has_same_payloads_as(earlier)
  require every position in field.start()..field.end() { not earlier.has_used(position) }
  require every position: Int { now.is_saved(position) == record.has_read(done, position) }
  claim now.refusal_to_save(field) is none

  prove every position: Int {
    record.has_read(done + 1, position)
      == (now.is_saved(position) or record.fields[done].has(position))
  }

  prove record.bytes_read(done + 1) <= limits.bytes
    and record.ranges_read(done + 1) <= limits.ranges
}

// From the first of these records to the last, which lie end to end.
spec fn covered(records: [Record]) -> Span {
  first = records.first() else return Span.empty()
  last = records[records.size - 1]
  Span { start: min(first.span.start, last.span.start), end: max(first.span.end, last.span.end) }
}

spec fn is_inside(part: Span, whole: Span) -> Bool {
  whole.start <= part.start and part.end <= whole.end
}

// Whether the fields are in the record, and their bytes are within the limits after each is read.
spec fn Record.fits(self, limits: Limits) -> Bool {
  (every field in @fields { is_inside(field, @span) }) and every done in 1..@fields.size + 1 {
    @bytes_read(done) <= limits.bytes and @ranges_read(done) <= limits.ranges
  }
}

// Whether one of the first `done` fields has a position.
spec fn Record.has_read(self, done: Int, position: Int) -> Bool {
  any i in 0..min(done, @fields.size) { @fields[i].has(position) }
}

spec fn Record.bytes_read(self, done: Int) -> Int {
  opaque

  range_list(0, position_limit).count(position => @has_read(done, position))
}

spec fn Record.ranges_read(self, done: Int) -> Int {
  opaque

  range_list(0, position_limit).count(at => @has_read(done, at) and not @has_read(done, at - 1))
}
