// Lemmas that show that what a Reader has read keeps its value, or else is gone for good, whatever
// is given back later.

part of readonce

// A byte that's still saved has the value that it had, whatever has been given back meanwhile.
pub proof fn saved_bytes_are_kept(now: Reader, earlier: Reader) {
  require now.is_stable_since(earlier)
  claim every position: Size, byte: u8 {
    if earlier.holds(position, byte) and now.is_saved(position) { now.holds(position, byte) }
  } by {
    scratch.saved_byte_has_a_value(now.scratch, position)
  }
}

proof fn number_is_kept(now: Reader, earlier: Reader, part: Message, field: Field, value: u64) {
  require now.is_stable_since(earlier), earlier.holds_number(part, field, value)
  require part.size() == field.size()
  require every position: Size {
    if part.positions().has(position) and now.has_used(position) { now.is_saved(position) }
  }

  claim now.holds_number(part, field, value)

  message_is_in_request(part)
  saved_bytes_are_kept(now, earlier)
  prove every at in 0..part.size() {
    every byte: u8 {
      if earlier.holds(part.position_of(at), byte) { now.holds(part.position_of(at), byte) }
    }
  }
}

// A link in a message that's been read still has its numbers, unless it can't be followed.
pub proof fn link_is_kept_or_refused(
  now: Reader,
  earlier: Reader,
  record: Message,
  link: Link,
  base: View,
  offset: u64,
  count: u64,
) {
  require now.is_stable_since(earlier), earlier.holds_link(record, link, offset, count)
  claim now.holds_link(record, link, offset, count)
    or now.refusal_of_link(record, link, base) is not none

  if now.refusal_of_link(record, link, base) is none {
    if record.bytes_of(link.offset) is some(part) {
      number_is_kept(now, earlier, part, link.offset, offset)
    }

    if record.bytes_of(link.count) is some(part) {
      number_is_kept(now, earlier, part, link.count, count)
    }
  }
}

// The same goes for a field of a view.
pub proof fn field_is_kept_or_refused(
  now: Reader,
  earlier: Reader,
  record: View,
  field: Field,
  value: u64,
) {
  require now.is_stable_since(earlier), earlier.holds_field(record, field, value)
  claim if record.bytes_of(field) is some(view) {
    now.holds_field(record, field, value) or any position in view.start()..view.end() {
      now.has_used(position) and not now.is_saved(position)
    }
  }

  saved_bytes_are_kept(now, earlier)
}

// And for each byte of a message, whether that's to be read or streamed.
pub proof fn message_is_kept_or_refused(now: Reader, earlier: Reader, message: Message) {
  require now.is_stable_since(earlier)
  claim if now.refusal_to_save_message(message) is none
      or now.refusal_to_stream_message(message) is none {
    every at in 0..message.size() {
      position = message.position_of(at)
      every byte: u8 {
        if earlier.holds(position, byte) { now.holds(position, byte) }
      }
    }
  }

  message_is_in_request(message)
  saved_bytes_are_kept(now, earlier)
}

pub proof fn given_back_view_stays_gone(now: Reader, earlier: Reader, view: View) {
  require now.is_stable_since(earlier)
  require every position in view.start()..view.end() {
    earlier.has_used(position) and not earlier.is_saved(position)
  }

  claim now.saved_in(view) == 0 and (view.size() == 0 or now.touches_gone(view))

  held_byte_is_saved(earlier)
  prove every position in view.start()..view.end() { not now.is_saved(position) } by {
    scratch.saved_byte_has_a_value(now.scratch, position)
  }
}
