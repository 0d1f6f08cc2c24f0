// Gives every call that takes a view one that belongs to an earlier request, or to another Reader.

import readonce { Limits, Link, Memory, Reader, View }
import readonce/simulated { Client }
import ./numbers { Number }

type Call = with_bytes | save | stream | stream_into | follow_from | follow_fixed_from | follow_into

// Makes a call with `view`. A link needs a second view, which is the current request.
fn Call.make(self, edit reader: Reader, view: View, request: View) {
  var buffer = [u8(0); 8]
  link = Link { offset: :u8(0), count: :u8(1) }
  match self {
    :with_bytes => reader.with_bytes(view, _ => {})
    :save => reader.save(view)
    :stream => reader.stream(view, edit buffer, _ => {})
    :stream_into => reader.stream_into(view, edit buffer)
    :follow_from => _ = reader.follow(view, link, request)
    :follow_fixed_from =>
      _ = reader.follow(view, Link { offset: :fixed(0), count: :fixed(0) }, request)
    :follow_into => _ = reader.follow(request, link, view)
  }
}

// Zeros make a link that fits any base.
with Memory = Client(List.filled(32, u8(0)), :honest)

test "every call refuses a view of an earlier request, even an empty one at the same place" {
  var reader = Reader.new()
  old_view = reader.begin(8, 8).part(0, each(0, 8))
  for _ in 0..each(0, 1, 2) { _ = reader.begin(8, 8) }

  request = reader.begin(8, 8)
  call = each(Call.all)
  expect call.make(edit reader, old_view, request) fails :wrong_request
  expect Memory.fetch never called and reader.used() == Limits { bytes: 0, ranges: 0, payloads: 0 }
  expect call.make(edit reader, request, request) succeeds
}

test "after a begin that's refused, every call refuses every view" {
  var reader = Reader.new(), other = Reader.new()
  request = reader.begin(0, 8)
  reader.save(request.part(0, 2))
  Call.stream.make(edit reader, request.part(6, 2), request)
  for _ in 0..each(1, 2) { expect reader.begin(0, 33) fails :out_of_bounds }
  expect reader.used() == Limits { bytes: 0, ranges: 0, payloads: 0 }

  // One of the other Reader's views has whatever id this one has reached.
  views = [request, other.begin(0, 8), other.begin(0, 8), other.begin(0, 8)]
  view = views[each(0..4)].part(0, each(0, 2, 8))
  expect each(Call.all).make(edit reader, view, view) fails :wrong_request
  expect Memory.fetch.calls.size == 2
}

test "no number is read from an earlier request's view, even if the new one has saved it" {
  var reader = Reader.new()
  old_view = reader.begin(8, 8)
  request = reader.begin(8, 8)
  if each(false, true) { reader.save(request) }
  expect each(Number.all).read(edit reader, old_view, 0) fails :wrong_request
}

// This is enough requests to bring round an id of 16 bits.
test "a view never becomes good again" {
  var reader = Reader.new()
  first = reader.begin(8, 8)
  for _ in 0..=1 << 16 {
    _ = reader.begin(8, 8)
    expect reader.save(first) fails :wrong_request
  }
}

test "no call lets another reader's view lead outside the request" {
  var reader = Reader.new(), other = Reader.new()
  request = reader.begin(8, 8)
  foreign = other.begin(each(7, 9), 8)
  expect each(Call.all).make(edit reader, foreign, request) fails :wrong_request
  expect Memory.fetch never called
}
