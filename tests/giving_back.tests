// Gives back views of a request, and then uses the room that they took.

import readonce { Limits, Link, Memory, Reader, Room, View }
import readonce/simulated { Client }
import ./helpers { fetched, numbered_client, used }

with Memory = numbered_client(32)

fn bytes_of(edit reader: Reader, view: View) -> List<u8> {
  reader.with_bytes(view, bytes => copy bytes)
}

test "giving back makes room for a read that didn't fit" {
  var reader = Reader.new(Limits { bytes: 8 })
  request = reader.begin(0, 32)
  reader.save(request.part(0, 8))
  expect reader.u8(request, 8) fails :out_of_scratch(:bytes)

  reader.give_back(request.part(0, 8))
  expect Memory.fetch.calls.size == 1 and reader.used().bytes == 0
  expect reader.be64(request, 8) == 0x08090a0b0c0d0e0f and reader.used().bytes == 8
}

test "the bytes on both sides of a view that's given back keep their values" {
  var reader = Reader.new(), room = Room.new(2), bytes = [u8(0); 4]
  request = reader.begin(0, 32)
  reader.save(request.part(4, 12))
  reader.give_back(request.part(8, 4))
  expect reader.used() == used(8, 2, 1)

  expect reader.be32(request, 4) == 0x04050607 and reader.be32(request, 12) == 0x0c0d0e0f
  reader.join([request.part(14, 2), request.part(4, 2)], edit room)
  reader.read_message(room.message(), edit bytes)
  expect bytes == [14, 15, 4, 5] and Memory.fetch.calls.size == 1
}

test "a view may hold parts of fields, or nothing that's saved" {
  var reader = Reader.new()
  request = reader.begin(0, 32)
  for at in [2, 10, 20] { _ = reader.be16(request, at) }
  for (at, size) in [(3, 9), (3, 9), (20, 0), (24, 4)] {
    reader.give_back(request.part(at, size))
    expect reader.used().bytes == 3
  }

  expect reader.u8(request, 2) == 2 and reader.be16(request, 20) == 0x1415
  expect Memory.bytes_fetched() == 6 and Memory.bytes_fetched_again() == 0
}

test "a link's result outlasts its record" {
  var reader = Reader.new(Limits { bytes: 3 })
  request = reader.begin(0, 32)
  record = request.part(2, 2)
  link = Link { offset: :u8(0), count: :u8(1) }
  target = reader.follow(record, link, request.part(16, 16))
  expect bytes_of(edit reader, target) fails :out_of_scratch(:bytes)

  reader.give_back(record)
  expect bytes_of(edit reader, target) == [18, 19, 20] and reader.used().bytes == 3
  expect reader.follow(record, link, request) fails :already_streamed
}

test "a payload agrees with a saved byte that has moved down" {
  var reader = Reader.new(), buffer = [u8(0); 3], streamed = List<u8>()
  request = reader.begin(0, 32)
  reader.save(request.part(0, 4))
  expect reader.u8(request, 17) == 17
  reader.give_back(request.part(0, 4))

  reader.stream(request.part(16, 4), edit buffer, chunk => streamed.extend(chunk))
  expect streamed == [16, 17, 18, 19] and reader.used().bytes == 1
  expect reader.u8(request, 17) == 17
}

test "the next request reads what was given back, and can't give back an old view" {
  var reader = Reader.new()
  first = reader.begin(0, 32)
  reader.save(first.part(0, 4))
  reader.give_back(first.part(0, 4))

  second = reader.begin(0, 32)
  expect reader.u8(second, 0) == 255
  expect reader.give_back(first.part(0, each(4, 0))) fails :wrong_request
  expect reader.used() == used(1, 1, 0)
}

test "a byte that was given back is refused to every call, whether or not it had been read" {
  var reader = Reader.new(), room = Room.new(2), buffer = [u8(0); 4]
  request = reader.begin(0, 32)
  reader.save(request.part(6, 4))
  reader.join([request.part(0, 2), request.part(8, 4)], edit room)
  reader.give_back(request.part(8, 4))

  // Views and messages can still be narrowed.
  at = each(0..4)
  view = request.part(8, 4).part(at, 1)
  message = room.message().rest(2).part(at, 1)
  expect reader.u8(view, 0) fails :already_streamed
  expect reader.save(request.part(7, 2 + at)) fails :already_streamed
  expect reader.stream_into(view, edit buffer) fails :already_streamed
  expect reader.save_message(room.message()) fails :already_streamed
  expect reader.stream_message_into(message, edit buffer) fails :already_streamed
  expect Memory.fetch.calls.size == 1 and reader.used() == used(2, 1, 1)
}

test "cutting a range in two needs a spare one, and trimming it doesn't" {
  var reader = Reader.new(Limits { ranges: 1 })
  request = reader.begin(0, 32)
  reader.save(request.part(4, 4))
  expect reader.give_back(request.part(5, 2)) fails :out_of_scratch(:ranges)
  reader.give_back(request.part(6, 0))
  expect reader.used() == used(4, 1, 0) and reader.be32(request, 4) == 0x04050607

  reader.give_back(request.part(4, 1))
  reader.give_back(request.part(7, 1))
  expect reader.used() == used(2, 1, 2) and reader.be16(request, 5) == 0x0506
}

test "a view counts as a payload, and shares an entry with those that it touches" {
  var reader = Reader.new(Limits { ranges: 1, payloads: 1 }), buffer = [u8(0); 4]
  request = reader.begin(0, 32)
  reader.stream_into(request.part(0, 4), edit buffer)
  reader.save(request.part(8, 4))
  expect reader.give_back(request.part(8, 4)) fails :out_of_scratch(:payloads)
  expect reader.give_back(request.part(9, 2)) fails :out_of_scratch(:ranges)
  expect reader.used() == used(4, 1, 1) and reader.be32(request, 8) == 0x08090a0b

  // Neither of these needs an entry, though both tables are full.
  reader.give_back(request.part(20, 0))
  for _ in 0..2 {
    reader.give_back(request.part(4, 6))
    expect reader.used() == used(2, 1, 1)
  }
}

test "a batch of 100,000 records is walked forward or backward, with the default limits" {
  count = 100_000
  is_backward = each(false, true)
  var reader = Reader.new(), numbers = List.filled(count, (u32(0), u16(0)))
  sent = List.filled_by(16 * count, at => u8.wrap(at))
  var client = Client(sent, :inverts)
  with Memory = edit client {
    request = reader.begin(0, 16 * count)
    for step in 0..count {
      index = if is_backward { count - 1 - step } else { step }
      record = request.part(16 * index, 16)
      numbers[index] = (reader.be32(record, 0), reader.be16(record, 8))
      reader.give_back(record)
    }
  }

  expect numbers.last() == (0xf0f1f2f3, 0xf8f9)
  for index, (first, second) in numbers {
    expect first == sent.be32(16 * index) and second == sent.be16(16 * index + 8)
  }

  expect reader.used() == used(0, 0, 1)
  expect client.bytes_fetched() == 600_000 and client.bytes_fetched_again() == 0
}

test "each record of a walk may use all of the bytes and ranges, or none" {
  size = 64 * 66
  is_backward = each(false, true)
  var reader = Reader.new()
  with Memory = Client(List.filled(60 * size, u8(7)), :inverts) {
    request = reader.begin(0, 60 * size)
    for step in 0..60 {
      record = request.part(size * (if is_backward { 59 - step } else { step }), size)
      if step % 3 != 1 {
        for field in 0..64 { reader.save(record.part(66 * field + 1, 64)) }
        expect reader.used() == used(4096, 64, min(step, 1))
      }

      reader.give_back(record)
    }
  }
}

test "saved bytes keep their values as others come and go below and between them" {
  var reader = Reader.new(Limits { bytes: 16 })
  request = reader.begin(0, 32)
  reader.save(request.part(20, 8))
  reader.save(request.part(4, 4))
  reader.give_back(request.part(4, 2))
  reader.save(request.part(16, 4))
  expect reader.used() == used(14, 2, 1)

  expect bytes_of(edit reader, request.part(14, 14)) == List.filled_by(14, at => u8(14 + at))
  expect Memory.fetch.calls.map(call => Int(call.args.at)) == [20, 4, 16, 14]
  expect Memory.bytes_fetched() == 18 and Memory.bytes_fetched_again() == 0
  expect reader.u8(request, 6) == 6
  expect reader.u8(request, 28) fails :out_of_scratch(:bytes)
  expect reader.u8(request, 4) fails :already_streamed
}

test "padding stops a walk at its 17th record, until it's given back too"
    with Memory = numbered_client(320) {
  var reader = Reader.new()
  request = reader.begin(0, 320)
  for index in 0..16 {
    record = request.part(16 * index, 13)
    expect reader.u8(record, 1) == 16 * index + 1
    reader.give_back(record)
  }

  last = request.part(256, 13)
  expect reader.u8(last, 1) == 1
  expect reader.give_back(last) fails :out_of_scratch(:payloads)
  expect reader.used() == used(1, 1, 16)

  reader.give_back(request.part(253, 19))
  expect reader.used() == used(0, 0, 16)
  reader.give_back(request.part(0, 272))
  expect reader.used() == used(0, 0, 1)
}

test "a link to a name that was given back is followed, but the name is refused" {
  var reader = Reader.new()
  Memory.write(0, [20, 3, 20, 3])
  request = reader.begin(0, 32)
  link = Link { offset: :u8(0), count: :u8(1) }
  name = reader.follow(request.part(0, 2), link, request)
  expect bytes_of(edit reader, name) == [20, 21, 22]
  reader.give_back(name)
  reader.give_back(request.part(0, 2))

  same_name = reader.follow(request.part(2, 2), link, request)
  expect same_name == request.part(20, 3)
  expect bytes_of(edit reader, same_name) fails :already_streamed
  expect reader.used() == used(2, 1, 2)
  expect fetched(Memory.fetch_counts) == [0, 1, 2, 3, 20, 21, 22]
}

test "a message is given back a piece at a time" {
  var reader = Reader.new(Limits { bytes: 6 }), room = Room.new(2), bytes = [u8(0); 6]
  request = reader.begin(0, 32)
  reader.join([request.part(20, 3), request.part(4, 3)], edit room)
  message = room.message()
  reader.read_message(message, edit bytes)
  expect bytes == [20, 21, 22, 4, 5, 6]

  reader.give_back(request.part(20, 3))
  expect reader.used() == used(3, 1, 1) and reader.message_be16(message, 3) == 0x0405
  expect reader.message_be16(message, 2) fails :already_streamed

  reader.give_back(request.part(4, 3))
  expect reader.used() == used(0, 0, 2)
  expect bytes_of(edit reader, request.part(8, 6)) == [8, 9, 10, 11, 12, 13]
}

test "part of a field inside a payload is given back, and the rest stays readable" {
  var reader = Reader.new(), destination = [u8(99); 8]
  request = reader.begin(0, 32)
  expect reader.be16(request, 2) == 0x0203
  reader.stream_into(request.part(0, 8), edit destination)
  expect destination == [0, 1, 2, 3, 4, 5, 6, 7]

  reader.give_back(request.part(2, 1))
  expect reader.used() == used(1, 1, 1) and reader.u8(request, 3) == 3
  expect reader.u8(request, 2) fails :already_streamed
  expect fetched(Memory.fetch_counts) == [0, 1, 2, 3, 4, 5, 6, 7]
}
