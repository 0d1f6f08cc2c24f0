// Laws about whole requests, which are in laws/. They're only here for their proofs, and users
// can't import them. This file has what lets a law speak of any calls at all: `Call` lists them,
// and `make` makes one with the real Reader.

part laws/batches, laws/messages, laws/requests, laws/views

import ./ranges { Span, position_limit }
import ./readonce {
  Error, Limits, Link, Memory, Message, Reader, Room, View, has_fetched_no_byte_twice,
}
import ./scratch { Scratch, was_fetched }

// Each call that a service can make during a request, with any arguments at all.
pub type Call =
  | with_bytes(View)
  | save(View)
  | u8(View, i128)
  | le16(View, i128)
  | le32(View, i128)
  | le64(View, i128)
  | be16(View, i128)
  | be32(View, i128)
  | be64(View, i128)
  | follow(View, Link, View)
  | stream(View, u8)
  | stream_into(View)
  | give_back(View)
  | on_message(Message, MessageCall)

// A link's other end is a view, or a second message.
pub type MessageCall =
  | save
  | read
  | u8(i128)
  | le16(i128)
  | le32(i128)
  | le64(i128)
  | be16(i128)
  | be32(i128)
  | be64(i128)
  | follow_from(Link, View)
  | follow_into(View, Link)
  | follow_between(Link, Message)
  | stream(u8)
  | stream_into

type SinkFailed {}

fn make(edit reader: Reader, call: Call, edit buffer: [u8]) {
  claim reader.is_stable_since(old reader) and reader.fetched_once_since(old reader)
  claim reader.has_fetched_all_saved_since(old reader)
  claim every position: Size, byte: u8 {
    if (old reader).holds(position, byte) {
      reader.holds(position, byte) or call.gives_back(position)
    }
  }

  // Whichever call runs out of scratch space, it costs the service none of what's left.
  claim if fails Error(:out_of_scratch(_)) { reader.is_untouched_since(old reader) }
  claim before Memory.fetch(start, into) { (old reader).may_fetch(start, into.size) }

  match call {
    :with_bytes(view) => _ = reader.with_bytes(view, bytes => bytes.size)
    :save(view) => reader.save(view)
    :u8(record, at) => _ = reader.u8(record, at)
    :le16(record, at) => _ = reader.le16(record, at)
    :le32(record, at) => _ = reader.le32(record, at)
    :le64(record, at) => _ = reader.le64(record, at)
    :be16(record, at) => _ = reader.be16(record, at)
    :be32(record, at) => _ = reader.be32(record, at)
    :be64(record, at) => _ = reader.be64(record, at)
    :follow(record, link, base) => _ = reader.follow(record, link, base)
    // Any buffer will do that has room for the whole payload, or for a byte of it.
    :stream(payload, bad_byte) => if buffer.size >= payload.size() or buffer.size > 0 {
      reader.stream(payload, edit buffer, chunk => if chunk.has(bad_byte) { fail SinkFailed {} })
    }
    :stream_into(payload) => reader.stream_into(payload, edit buffer)
    :give_back(view) => reader.give_back(view)
    :on_message(message, inner) => make_on_message(edit reader, message, inner, edit buffer)
  }
}

fn make_on_message(edit reader: Reader, message: Message, call: MessageCall, edit buffer: [u8]) {
  claim reader.keeps_bytes_of(old reader) and reader.fetched_once_since(old reader)
  claim reader.has_fetched_all_saved_since(old reader)
  claim if fails Error(:out_of_scratch(_)) { reader.is_untouched_since(old reader) }
  claim before Memory.fetch(start, into) { (old reader).may_fetch(start, into.size) }

  match call {
    :save => reader.save_message(message)
    :read => reader.read_message(message, edit buffer)
    :u8(at) => _ = reader.message_u8(message, at)
    :le16(at) => _ = reader.message_le16(message, at)
    :le32(at) => _ = reader.message_le32(message, at)
    :le64(at) => _ = reader.message_le64(message, at)
    :be16(at) => _ = reader.message_be16(message, at)
    :be32(at) => _ = reader.message_be32(message, at)
    :be64(at) => _ = reader.message_be64(message, at)
    :follow_from(link, base) => _ = reader.follow_from_message(message, link, base)
    :follow_into(record, link) => _ = reader.follow_into_message(record, link, message)
    :follow_between(link, base) => _ = reader.follow_between_messages(message, link, base)
    :stream(bad_byte) => if buffer.size >= message.size() or buffer.size > 0 {
      reader.stream_message(message, edit buffer, chunk => {
        if chunk.has(bad_byte) { fail SinkFailed {} }
      })
    }
    :stream_into => reader.stream_message_into(message, edit buffer)
  }
}

fn make_all(edit reader: Reader, calls: [Call], edit buffer: [u8]) {
  claim reader.is_stable_since(old reader)

  // A saved byte stays saved unless one of the calls gives it back.
  claim every position: Size, byte: u8 {
    if (old reader).holds(position, byte) {
      reader.holds(position, byte) or any call in calls { call.gives_back(position) }
    }
  }

  claim identical(reader.current_request(), (old reader).current_request())
  claim reader.has_open_request() == (old reader).has_open_request()

  for call in calls {
    make(edit reader, call, edit buffer) catch _ {}
  }
}

spec fn Call.gives_back(self, position: Int) -> Bool {
  self is :give_back(view) and view.start() <= position < view.end()
}

spec fn Call.names(self, view: View) -> Bool {
  match self {
    :with_bytes(named) | :save(named) | :stream(named, _) | :stream_into(named) =>
      identical(named, view)
    :u8(named, _) | :le16(named, _) | :le32(named, _) | :le64(named, _) => identical(named, view)
    :be16(named, _) | :be32(named, _) | :be64(named, _) => identical(named, view)
    :give_back(named) => identical(named, view)
    :follow(record, _, base) => identical(record, view) or identical(base, view)
    :on_message(message, call) => identical(message.joined_in(), view) or match call {
      :follow_from(_, named) | :follow_into(named, _) => identical(named, view)
      :follow_between(_, base) => identical(base.joined_in(), view)
      else => false
    }
  }
}
