// Joins pieces into messages, and makes each call on them. A piece is written as (offset, size).

import readonce { Limits, Link, Memory, Message, Reader, Room, View }
import readonce/simulated { Client }
import ./helpers { Number, SinkFailed, fetched, numbered_client, used }

with Memory = numbered_client(32)

// Returns a new room that holds just these pieces.
fn joined(reader: Reader, request: View, pieces: [(Int, Int)]) -> Room {
  var room = Room.new(pieces.size)
  reader.join(pieces.map(((at, size)) => request.part(at, size)), edit room)
  room
}

fn bytes_of(edit reader: Reader, message: Message) -> List<u8> {
  var bytes = List.filled(message.size(), u8(0))
  reader.read_message(message, edit bytes)
  bytes
}

test "joining adds up the sizes, and fetches and uses nothing" {
  var reader = Reader.new(used(0, 0, 0))
  request = reader.begin(0, 32)
  expect joined(reader, request, [(20, 3), (9, 0), (4, 5)]).message().size() == 8
  expect joined(reader, request, [(0, 32), (0, 32), (1, 1)]).message().size() == 65
  expect joined(reader, request, []).message().size() == 0
  expect Memory.fetch never called and reader.used() == used(0, 0, 0)
}

test "a part has to lie inside its message, however large the numbers are" {
  var reader = Reader.new()
  request = reader.begin(0, 32)
  room = joined(reader, request, [(20, 10), (4, 10)])
  message = room.message().part(2, 16)
  expect message.part(0, 16).size() == 16 and message.part(16, 0).size() == 0
  expect message.rest(6).size() == 10 and message.rest(16).size() == 0

  bad: i128 = each(-1, 17, 1 << 64, (1 << 64) - 1, i128.max_value(), i128.min_value())
  expect message.part(bad, 0) fails :out_of_bounds
  expect message.part(0, bad) fails :out_of_bounds
  expect message.rest(bad) fails :out_of_bounds
  expect message.part(9, 8) fails :out_of_bounds
}

test "nothing can be joined while no request is open" {
  var reader = Reader.new(), room = Room.new(1)
  expect reader.join([], edit room) fails :wrong_request

  request = reader.begin(0, 32)
  expect reader.begin(0, 33) fails :out_of_bounds
  expect reader.join([], edit room) fails :wrong_request
  expect reader.join([request], edit room) fails :wrong_request
}

test "a piece of another request is refused, even if it's empty or there's no room for it" {
  var reader = Reader.new(), other = Reader.new(), room = Room.new(each(0, 2))
  earlier = reader.begin(8, 8)
  request = reader.begin(8, 8)
  _ = other.begin(0, 0)
  wrong = each(earlier, earlier.part(0, 0), other.begin(7, 8))
  expect reader.join([request, wrong], edit room) fails :wrong_request
  expect reader.join([wrong, request], edit room) fails :wrong_request
}

test "a room is reused, and keeps its message if a join is refused" {
  var reader = Reader.new(), room = Room.new(2)
  request = reader.begin(0, 32)
  reader.join([request, request], edit room)
  expect room.message().size() == 64

  reader.join([request.part(3, 2)], edit room)
  expect reader.join([request, request, request], edit room) fails :too_large
  expect room.message().size() == 2
}

test "a number crosses from piece to piece, and agrees with the request's own bytes" {
  var reader = Reader.new()
  request = reader.begin(0, 32)
  room = joined(reader, request, [(20, 3), (9, 0), (4, 5)])
  message = room.message()
  expect reader.message_be32(message, 1) == 0x15160405 and reader.used() == used(4, 2, 0)
  expect reader.message_be32(message, 5) fails :out_of_bounds
  expect bytes_of(edit reader, message.part(2, 3)) == [22, 4, 5] and reader.u8(request, 4) == 4
  expect fetched(Memory.fetch_counts) == [4, 5, 21, 22]
}

test "each kind of number is read wherever it's cut, and has to lie inside its message" {
  number = each(Number.all)
  var reader = Reader.new()
  request = reader.begin(0, 32)
  room = joined(reader, request, [(20, 9), (3, 1), (0, 0), (1, 1), (8, 9)])
  message = room.message().part(1, 18)
  expected: List<u8> = [21, 22, 23, 24, 25, 26, 27, 28, 3, 1, 8, 9, 10, 11, 12, 13, 14, 15]
  outside: i128 = each(-1, 19 - number.size, i128.max_value(), i128.min_value())
  expect number.read_message(edit reader, message, outside) fails :out_of_bounds

  at = each(0..=18 - number.size)
  expect number.read_message(edit reader, message, at) == number.decode(expected[at..])
  expect fetched(Memory.fetch_counts)
    == expected[at..at + number.size].map(byte => Int(byte)).sorted()
}

test "pieces that overlap are saved once, and copied to a destination that they fit" {
  var reader = Reader.new(Limits { bytes: 6, ranges: 1 }), destination = [u8(99); 9]
  request = reader.begin(0, 32)
  room = joined(reader, request, [(4, 2), (0, 2), (1, 4)])
  expect reader.read_message(room.message(), edit destination[..7]) fails :too_large
  expect fetched(Memory.fetch_counts).is_empty() and destination == [u8(99); 9]

  reader.read_message(room.message(), edit destination[..each(8, 9)])
  expect destination == [4, 5, 0, 1, 1, 2, 3, 4, 99] and reader.used() == used(6, 1, 0)
  expect fetched(Memory.fetch_counts) == [0, 1, 2, 3, 4, 5]
}

test "a read that's one byte too many fetches nothing, and leaves its destination alone" {
  var reader = Reader.new(Limits { bytes: 5, ranges: 1 }), destination = [u8(99); 8]
  request = reader.begin(0, 32)
  room = joined(reader, request, [(4, 2), (0, 2), (1, 4)])
  expect reader.read_message(room.message(), edit destination) fails :out_of_scratch(:bytes)
  expect reader.save_message(room.message()) fails :out_of_scratch(:bytes)
  expect fetched(Memory.fetch_counts).is_empty()
    and destination == [u8(99); 8]
    and reader.used() == used(0, 0, 0)
}

test "a piece gets a range if another piece frees one" {
  var reader = Reader.new(Limits { ranges: 2 })
  request = reader.begin(0, 32)
  expect reader.u8(request, 0) == 0 and reader.u8(request, 2) == 2

  apart = joined(reader, request, [(10, 1), (20, 1)])
  expect reader.message_be16(apart.message(), 0) fails :out_of_scratch(:ranges)
  expect fetched(Memory.fetch_counts) == [0, 2]

  joining = joined(reader, request, [(10, 1), (1, 1)])
  expect reader.message_be16(joining.message(), 0) == 0x0a01 and reader.used() == used(4, 2, 0)
}

test "so does one that lies below the piece that frees it" {
  var reader = Reader.new(Limits { ranges: 2 })
  request = reader.begin(0, 32)
  expect reader.u8(request, 20) == 20 and reader.u8(request, 22) == 22

  room = joined(reader, request, [(10, 1), (21, 1)])
  reader.save_message(room.message())
  expect reader.used() == used(4, 2, 0) and fetched(Memory.fetch_counts) == [10, 20, 21, 22]
}

fn chunks_of(edit reader: Reader, payload: Message, chunk_size: Size) -> List<List<u8>> {
  var buffer = List.filled(chunk_size, u8(0)), chunks = List<List<u8>>()
  reader.stream_message(payload, edit buffer, chunk => chunks.push(copy chunk))
  chunks
}

test "chunks fill the buffer across the pieces" {
  var reader = Reader.new()
  request = reader.begin(0, 32)
  expect reader.u8(request, 1) == 1

  room = joined(reader, request, [(24, 5), (0, 3), (12, 2)])
  expect chunks_of(edit reader, room.message(), 4) == [[24, 25, 26, 27], [28, 0, 1, 2], [12, 13]]
  expect reader.used() == used(1, 1, 3)
    and fetched(Memory.fetch_counts) == [0, 1, 2, 12, 13, 24, 25, 26, 27, 28]
}

test "a payload that's one piece too many gives its sink nothing" {
  var reader = Reader.new(Limits { payloads: 2 }), buffer = [u8(99); 4], chunk_count = 0
  request = reader.begin(0, 32)
  room = joined(reader, request, [(24, 5), (0, 3), (12, 2)])
  expect reader.stream_message(
    room.message(),
    edit buffer,
    _ => chunk_count += 1,
  ) fails :out_of_scratch(:payloads)
  expect chunk_count == 0 and buffer == [u8(99); 4]
  expect fetched(Memory.fetch_counts).is_empty() and reader.used() == used(0, 0, 0)
}

test "pieces that touch are one payload, and go straight into a destination that they fit" {
  var reader = Reader.new(Limits { payloads: 1 }), destination = [u8(99); 7]
  request = reader.begin(0, 32)
  room = joined(reader, request, [(0, 2), (4, 2), (2, 2)])
  expect reader.stream_message_into(room.message(), edit destination[..5]) fails :too_large
  expect fetched(Memory.fetch_counts).is_empty() and destination == [u8(99); 7]

  reader.stream_message_into(room.message(), edit destination)
  expect destination == [0, 1, 4, 5, 2, 3, 99] and reader.used() == used(0, 0, 1)
}

test "a payload that holds a byte twice only streams once that byte is saved" {
  var reader = Reader.new()
  request = reader.begin(0, 32)
  room = joined(reader, request, [(8, 4), (10, 4)])
  expect chunks_of(edit reader, room.message(), 8) fails :already_streamed
  expect fetched(Memory.fetch_counts).is_empty() and reader.used() == used(0, 0, 0)

  reader.save(request.part(each(10, 11), 1))
  expect chunks_of(edit reader, room.message(), 8) fails :already_streamed

  reader.save(request.part(10, 2))
  expect chunks_of(edit reader, room.message(), 8) == [[8, 9, 10, 11, 10, 11, 12, 13]]
  expect reader.used() == used(2, 1, 1) and fetched(Memory.fetch_counts) == [8, 9, 10, 11, 12, 13]
}

test "a part that leaves out the repeated bytes streams" {
  var reader = Reader.new()
  request = reader.begin(0, 32)
  room = joined(reader, request, [(8, 4), (10, 4)])
  expect chunks_of(edit reader, room.message().part(0, 4), 8) == [[8, 9, 10, 11]]
}

test "a sink that fails stops the fetching, and all of its payload counts as streamed" {
  var reader = Reader.new(), buffer = [u8(0); 3]
  request = reader.begin(0, 32)
  room = joined(reader, request, [(0, 4), (8, 4)])
  expect reader.stream_message(
    room.message(),
    edit buffer,
    _ => fail SinkFailed {},
  ) fails SinkFailed {}
  expect fetched(Memory.fetch_counts) == [0, 1, 2] and reader.used() == used(0, 0, 2)
  expect reader.u8(request, 8) fails :already_streamed

  later = joined(reader, request, [(16, 2), (8, 1)])
  expect bytes_of(edit reader, later.message()) fails :already_streamed
  expect chunks_of(edit reader, later.message(), 1) fails :already_streamed
  expect fetched(Memory.fetch_counts) == [0, 1, 2] and reader.u8(request, 16) == 16
}

test "a message with no pieces is read and streamed, until its request ends" {
  var reader = Reader.new()
  request = reader.begin(0, 32)
  empty = joined(reader, request, [])
  expect empty.message().size() == 0 and bytes_of(edit reader, empty.message()).is_empty()
  expect chunks_of(edit reader, empty.message(), each(0, 4)).is_empty()
  expect reader.used() == used(0, 0, 0)

  var second = joined(reader, request, [(0, 4)])
  next = reader.begin(0, 32)
  for message in [empty.message(), second.message()] {
    expect bytes_of(edit reader, message) fails :wrong_request
    expect chunks_of(edit reader, message, 4) fails :wrong_request
  }

  expect reader.join([next, request], edit second) fails :wrong_request
  expect fetched(Memory.fetch_counts).is_empty()
}

const byte_link = Link { offset: :u8(0), count: :u8(1) }

test "a message is a link's record, its base, or both" {
  var reader = Reader.new()
  request = reader.begin(0, 32)
  room = joined(reader, request, [(3, 1), (2, 1), (16, 2), (28, 4)])
  message = room.message()
  target = reader.follow_between_messages(message, byte_link, message)
  expect target.size() == 2 and reader.used() == used(2, 1, 0)

  wide = Link { ..byte_link, item_size: 3 }
  expect reader.follow_between_messages(message, wide, message) fails :out_of_bounds
  expect bytes_of(edit reader, target) == [17, 28]

  view = reader.follow_from_message(message, byte_link, request)
  expect reader.with_bytes(view, bytes => copy bytes) == [3, 4]
  expect bytes_of(edit reader, reader.follow_into_message(request.rest(2), byte_link, message))
    == [16, 17, 28]
  expect Memory.bytes_fetched_again() == 0
}

test "a link's fields may have any width, even if each of their bytes is a piece" {
  offset = each(Number.all)
  count = each(Number.all)
  Memory.write(0, List.filled(32, u8(0)))
  Memory.write(30 - 2 * (if offset.is_big_endian { offset.size - 1 } else { 0 }), [5])
  Memory.write(14 - 2 * (if count.is_big_endian { count.size - 1 } else { 0 }), [3])

  var reader = Reader.new()
  request = reader.begin(0, 32)
  room = joined(reader, request, List.filled_by(16, index => (30 - 2 * index, 1)))
  link = Link { offset: offset.field(0), count: count.field(8), item_size: 2 }
  expect reader.follow_from_message(room.message(), link, request) == request.part(5, 6)
  expect reader.used() == used(offset.size + count.size, offset.size + count.size, 0)
}

test "a link's fields are saved both or neither, and stay saved if it leaves its base" {
  var reader = Reader.new(Limits { ranges: 1 })
  request = reader.begin(0, 32)
  room = joined(reader, request, [(9, 1), (30, 1), (8, 1)])
  message = room.message()
  expect reader.follow_between_messages(message, byte_link, message) fails :out_of_scratch(:ranges)
  expect reader.follow_from_message(message.rest(2), byte_link, request) fails :out_of_bounds
  expect fetched(Memory.fetch_counts).is_empty() and reader.used() == used(0, 0, 0)

  touching = Link { offset: :u8(0), count: :u8(2) }
  expect reader.follow_between_messages(message, touching, message) fails :out_of_bounds
  expect fetched(Memory.fetch_counts) == [8, 9] and reader.used() == used(2, 1, 0)
}

test "a message from a table of 20 links is delivered whole, or not at all" {
  links = List.filled_by(20, index => [u8(80 - 2 * index), 1].list()).flatten()
  var client = Client(links + List.filled_by(60, at => u8(40 + at)), :inverts)
  has_room = each(false, true)
  var reader = Reader.new(if has_room { Limits { payloads: 18 } } else { Limits {} })
  var room = Room.new(20), buffer = [u8(0); 4], delivered = List<u8>()
  with Memory = edit client {
    request = reader.begin(0, 100)
    pieces = List.filled_by(20, index => reader.follow(request.rest(2 * index), byte_link, request))
    reader.join(pieces, edit room)
    expect reader.message_be16(room.message(), 0) == 0x504e

    payload = room.message().rest(2)
    reader.stream_message(payload, edit buffer, chunk => delivered.extend(chunk)) catch e {
      expect not has_room and e == :out_of_scratch(:payloads)
    }
  }

  expect delivered == List.filled_by(if has_room { 18 } else { 0 }, index => u8(76 - 2 * index))
  expect client.bytes_fetched() == 42 + delivered.size and client.bytes_fetched_again() == 0
}

test "a payload with two repeats streams once both are saved, and fetches each byte once" {
  var reader = Reader.new(), buffer = [u8(0); 5], chunk_count = 0
  request = reader.begin(0, 32)
  room = joined(reader, request, [(0, 12), (2, 2), (8, 2)])
  message = room.message()
  reader.save(request.part(2, 2))
  expect reader.stream_message(message, edit buffer, _ => chunk_count += 1) fails :already_streamed
  expect chunk_count == 0 and reader.used() == used(2, 1, 0)
  expect fetched(Memory.fetch_counts) == [2, 3]

  reader.save(request.part(8, 2))
  expect chunks_of(edit reader, message, 5)
    == [[0, 1, 2, 3, 4], [5, 6, 7, 8, 9], [10, 11, 2, 3, 8], [9]]
  expect reader.used() == used(4, 2, 1)
  expect fetched(Memory.fetch_counts) == List.filled_by(12, at => at)
}
