// Gives every call that takes a view or a message one that belongs to an earlier request, or to
// another Reader.

import readonce { Limits, Link, Memory, Message, Reader, Room, View }
import readonce/simulated { Client }
import ./helpers { Number, numbered_client }

type Call =
  | with_bytes
  | save
  | stream
  | stream_into
  | follow_from
  | follow_fixed_from
  | follow_into
  | give_back

// Makes a call with `view`. A link needs a second view, which is the current request.
fn Call.make(self, edit reader: Reader, view: View, request: View) {
  var buffer = [u8(0); 8]
  link = Link { offset: :u8(0), count: :u8(1) }
  match self {
    :with_bytes => reader.with_bytes(view, _ => {})
    :save => reader.save(view)
    :stream => reader.stream(view, edit buffer, _ => {})
    :stream_into => reader.stream_into(view, edit buffer)
    :follow_from => _ = reader.follow(view, link, request)
    :follow_fixed_from =>
      _ = reader.follow(view, Link { offset: :fixed(0), count: :fixed(0) }, request)
    :follow_into => _ = reader.follow(request, link, view)
    :give_back => reader.give_back(view)
  }
}

// Zeros make a link that fits any base.
with Memory = Client(List.filled(32, u8(0)), :honest)

test "every call refuses a view of an earlier request, even an empty one at the same place" {
  var reader = Reader.new()
  old_view = reader.begin(8, 8).part(0, each(0, 8))
  for _ in 0..each(0, 1, 2) { _ = reader.begin(8, 8) }

  request = reader.begin(8, 8)
  call = each(Call.all)
  expect call.make(edit reader, old_view, request) fails :wrong_request
  expect Memory.fetch never called and reader.used() == Limits { bytes: 0, ranges: 0, payloads: 0 }
  expect call.make(edit reader, request, request) succeeds
}

test "after a begin that's refused, every call refuses every view" {
  var reader = Reader.new(), other = Reader.new()
  request = reader.begin(0, 8)
  reader.save(request.part(0, 2))
  Call.stream.make(edit reader, request.part(6, 2), request)
  for _ in 0..each(1, 2) { expect reader.begin(0, 33) fails :out_of_bounds }
  expect reader.used() == Limits { bytes: 0, ranges: 0, payloads: 0 }

  // One of the other Reader's views has whatever id this one has reached.
  views = [request, other.begin(0, 8), other.begin(0, 8), other.begin(0, 8)]
  view = views[each(0..4)].part(0, each(0, 2, 8))
  expect each(Call.all).make(edit reader, view, view) fails :wrong_request
  expect Memory.fetch.calls.size == 2
}

test "no number is read from an earlier request's view, even if the new one has saved it" {
  var reader = Reader.new()
  old_view = reader.begin(8, 8)
  request = reader.begin(8, 8)
  if each(false, true) { reader.save(request) }
  expect each(Number.all).read(edit reader, old_view, 0) fails :wrong_request
}

test "an old view's bounds come first for a number, and last for a link or a destination"
    with Memory = numbered_client(32) {
  var reader = Reader.new(), destination = [u8(0); 4]
  old_view = reader.begin(0, 32).part(0, 8)
  request = reader.begin(32, 0)
  expect reader.u8(request, 0) fails :out_of_bounds
  expect reader.be32(old_view, 6) fails :out_of_bounds
  expect reader.be32(old_view, 4) fails :wrong_request

  link = Link { offset: :u8(8), count: :u8(0) }
  expect reader.follow(old_view, link, request) fails :wrong_request
  expect reader.stream_into(old_view, edit destination) fails :wrong_request
  expect Memory.fetch never called
}

// This is enough requests to bring round an id of 16 bits.
test "a view never becomes good again" {
  var reader = Reader.new()
  first = reader.begin(8, 8)
  for _ in 0..=1 << 16 {
    _ = reader.begin(8, 8)
    expect reader.save(first) fails :wrong_request
  }
}

test "no call lets another reader's view lead outside the request" {
  var reader = Reader.new(), other = Reader.new()
  request = reader.begin(8, 8)
  foreign = other.begin(each(7, 9), 8)
  expect each(Call.all).make(edit reader, foreign, request) fails :wrong_request
  expect Memory.fetch never called
}

type MessageCall =
  | save
  | read
  | stream
  | stream_into
  | from_it
  | from_it_between
  | into_it
  | into_it_between

// Makes a call with `message`. A link's other end is the current request, or a message of that.
fn MessageCall.make(self, edit reader: Reader, message: Message, request: View, current: Message) {
  var buffer = [u8(0); 8]
  link = Link { offset: :fixed(0), count: :fixed(0) }
  match self {
    :save => reader.save_message(message)
    :read => reader.read_message(message, edit buffer)
    :stream => reader.stream_message(message, edit buffer, _ => {})
    :stream_into => reader.stream_message_into(message, edit buffer)
    :from_it => _ = reader.follow_from_message(message, link, request)
    :from_it_between => _ = reader.follow_between_messages(message, link, current)
    :into_it => _ = reader.follow_into_message(request, link, message)
    :into_it_between => _ = reader.follow_between_messages(current, link, message)
  }
}

test "every call refuses a message of an earlier request, and its parts, even if they're empty" {
  var reader = Reader.new(), old_room = Room.new(2), room = Room.new(1)
  earlier = reader.begin(8, 8)
  reader.join([earlier, earlier][..each(0, 2)], edit old_room)
  request = reader.begin(8, 8)
  reader.join([request], edit room)
  has_ended = each(false, true)
  if has_ended { expect reader.begin(0, 33) fails :out_of_bounds }

  old_message = if has_ended { room.message() } else { old_room.message() }
  part = old_message.part(0, each(0, old_message.size()))
  expect each(MessageCall.all).make(edit reader, part, request, room.message()) fails :wrong_request
  if part.size() > 0 {
    expect each(Number.all).read_message(edit reader, part, 0) fails :wrong_request
  }

  expect Memory.fetch never called and reader.used() == Limits { bytes: 0, ranges: 0, payloads: 0 }
}

test "a link between a message and an old view is refused" {
  var reader = Reader.new(), room = Room.new(1)
  old_view = reader.begin(8, 8).part(0, each(0, 8))
  request = reader.begin(8, 8)
  reader.join([request], edit room)
  link = Link { offset: :u8(0), count: :u8(1) }
  expect reader.follow_from_message(room.message(), link, old_view) fails :wrong_request
  expect reader.follow_into_message(old_view, link, room.message()) fails :wrong_request
  expect Memory.fetch never called
}

test "a room that's new, or another reader's, can't lead outside the request" {
  var reader = Reader.new(), other = Reader.new(), wrong = Room.new(1), room = Room.new(1)
  request = reader.begin(8, 8)
  reader.join([request], edit room)
  foreign = other.begin(7, 8)
  if each(false, true) { other.join([foreign], edit wrong) }

  call = each(MessageCall.all)
  expect call.make(edit reader, wrong.message(), request, room.message()) fails :wrong_request
  expect Memory.fetch never called
  expect call.make(edit reader, room.message(), request, room.message()) succeeds
}
