// Requests at the far end of the sizes that the package allows.

import random
import readonce { Limits, Link, Memory, Reader, Room }
import readonce/simulated { Client }
import ./helpers { SinkFailed, Vast, largest }

test "both ends of the largest request can be read and streamed" with Memory = Vast {} {
  var reader = Reader.new(), buffer = [u8(0); 3], streamed = List<u8>()
  request = reader.begin(0, largest)
  expect reader.be16(request, largest - 2) == 0xfeff and reader.be16(request, 0) == 0x0001
  expect reader.be16(request, largest - 1) fails :out_of_bounds
  expect reader.save(request) fails :out_of_scratch(:bytes)

  link = Link { offset: :fixed(0), count: :le64(248), item_size: largest }
  expect reader.follow(request, link, request) fails :out_of_bounds

  reader.stream(request.rest(largest - 4), edit buffer, chunk => streamed.extend(chunk))
  expect streamed == [0xfc, 0xfd, 0xfe, 0xff]

  rest = request.part(0, largest - 4)
  expect reader.stream(rest, edit buffer, _ => fail SinkFailed {}) fails SinkFailed {}
  expect reader.u8(request, largest / 2) fails :already_streamed
}

test "a link at the end of the largest request is judged against a full table"
    with Memory = Vast {} {
  ranges = 1 << 16
  var reader = Reader.new(Limits { bytes: 1 << 24, ranges })
  request = reader.begin(0, largest)
  for index in reverse 0..ranges { _ = reader.u8(request, largest - 3 - 2 * index) }

  // The last byte needs a range of its own, and only a count between two ranges frees one.
  apart = Link { offset: :u8(largest - 1), count: :u8(0) }
  expect reader.follow(request, apart, request) fails :out_of_scratch(:ranges)
  expect reader.used() == Limits { bytes: ranges, ranges, payloads: 0 }

  joining = Link { offset: :u8(largest - 1), count: :u8(largest - 4) }
  expect reader.follow(request, joining, request) == request.part(0xff, 0xfc)
  expect reader.used() == Limits { bytes: ranges + 2, ranges, payloads: 0 }
}

test "scratch space that's filled a byte at a time, in any order, ends as one range" {
  size = 4096
  var rng = random.new(1), order = List.filled_by(size, at => at)
  sent = rng.bytes(size + 1)
  rng.shuffle(edit order)

  var client = Client(sent, :inverts), reader = Reader.new(Limits { bytes: size, ranges: size / 2 })
  with Memory = edit client {
    request = reader.begin(0, size + 1)
    for at in order { expect reader.u8(request, at) == sent[at] }
    expect reader.with_bytes(request.part(0, size), bytes => bytes == sent[..size])
    expect reader.u8(request, size) fails :out_of_scratch(:bytes)
  }

  expect reader.used() == Limits { bytes: size, ranges: 1, payloads: 0 }
  expect client.bytes_fetched() == size and client.bytes_fetched_again() == 0
}

test "a message may be as large as the largest request, and no larger" with Memory = Vast {} {
  var reader = Reader.new(), room = Room.new(300)
  earlier = reader.begin(0, largest)
  request = reader.begin(0, largest)
  reader.join([request], edit room)
  expect room.message().size() == largest
  expect reader.join([request, request.part(0, 1)], edit room) fails :too_large
  expect reader.join([request, request, earlier], edit room) fails :wrong_request

  // These add up to 2^64.
  expect reader.join(List.filled(256, request), edit room) fails :too_large
}

test "a message of 2^56 bytes is read across its pieces, and streamed" with Memory = Vast {} {
  var reader = Reader.new(Limits { payloads: 1 }), room = Room.new(2), buffer = [u8(0); 3]
  request = reader.begin(0, largest)
  reader.join([request.rest(2), request.part(0, 2)], edit room)
  message = room.message()
  expect reader.message_be32(message, largest - 4) == 0xfeff0001
  expect reader.save_message(message) fails :out_of_scratch(:bytes)
  expect reader.stream_message(message, edit buffer, _ => fail SinkFailed {}) fails SinkFailed {}
  expect buffer == [2, 3, 4] and reader.used() == Limits { bytes: 4, ranges: 2, payloads: 1 }
}

// Work that grew with the square of the number of pieces would run out of time here.
test "many shuffled pieces fit one range and one payload, and each number is quick to find"
    with Memory = Vast {} {
  count = 200_000
  var rng = random.new(1), order = List.filled_by(count, at => at)
  rng.shuffle(edit order)
  expected = order.map(at => u8.wrap(at))

  var reader = Reader.new(Limits { bytes: count, ranges: 1, payloads: 1 }), room = Room.new(count)
  var bytes = List.filled(count, u8(0))
  request = reader.begin(0, largest)
  reader.join(order.map(at => request.part(at, 1)), edit room)
  reader.read_message(room.message(), edit bytes)
  expect bytes == expected
  for at in 0..count - 1 {
    expect reader.message_be16(room.message(), at) == expected.be16(at)
  }

  bytes.fill(0)
  reader.join(order.map(at => request.part(largest - count + at, 1)), edit room)
  reader.stream_message_into(room.message(), edit bytes)
  expect bytes == order.map(at => u8.wrap(largest - count + at))
  expect reader.used() == Limits { bytes: count, ranges: 1, payloads: 1 }
}

test "the largest request is given back from a full table, around the bytes at its ends"
    with Memory = Vast {} {
  ranges = 1 << 16
  var reader = Reader.new(Limits { bytes: 1 << 24, ranges })
  request = reader.begin(0, largest)
  for index in 0..ranges - 1 { reader.save(request.part(index << 40, 256)) }
  reader.save(request.rest(largest - 256))
  expect reader.give_back(request.part(1, 1)) fails :out_of_scratch(:ranges)

  reader.give_back(request.part(2, largest - 4))
  expect reader.used() == Limits { bytes: 4, ranges: 2, payloads: 1 }
  expect reader.be16(request, 0) == 0x0001 and reader.be16(request, largest - 2) == 0xfeff

  reader.give_back(request)
  expect reader.used() == Limits { bytes: 0, ranges: 0, payloads: 1 }
  expect reader.u8(request, each(0, largest - 1)) fails :already_streamed
}
