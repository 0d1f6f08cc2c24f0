// Lemmas that show that a Reader takes a view that plainly fits its limits.

part of readonce

pub proof fn small_view_is_taken(reader: Reader, limits: Limits, view: View) {
  require reader.has_limits(limits), reader.used().payloads == 0, reader.accepts(view)
  claim if reader.used().bytes + view.size() <= limits.bytes
      and reader.used().ranges < limits.ranges {
    reader.refusal_to_save(view) is none
  }

  claim if limits.payloads > 0 { reader.refusal_to_stream(view) is none }

  scratch.small_span_is_taken(reader.scratch, limits, view.span)
}

// A record that holds all that's saved can be given back, if it comes first or next to the others.
internal proof fn next_record_is_taken(
  now: Reader,
  earlier: Reader,
  limits: Limits,
  walked: Span,
  record: View,
) {
  require now.has_limits(limits), limits.payloads > 0, now.accepts(record)
  require earlier.has_walked(walked), now.has_same_payloads_as(earlier)
  require walked.is_empty() or walked.end == record.start() or walked.start == record.end()
  require every position: Size { record.span.has(position) or not now.is_saved(position) }
  claim now.refusal_to_give_back(record) is none

  if walked.is_empty() {
    scratch.first_span_is_taken(now.scratch, earlier.scratch, limits, record.span)
  } else {
    scratch.gone_span_is_taken(now.scratch, record.span)
  }
}
