// Joins pieces into messages, and makes each call on them. A piece is written as (offset, size).

import readonce { Limits, Memory, Message, Reader, Room, View }
import readonce/simulated { Client }

// Each byte's value starts out as its position.
with Memory = Client(List.filled_by(32, at => u8(at)), :inverts)

// Returns a new room that holds just these pieces.
fn joined(reader: Reader, request: View, pieces: [(Int, Int)]) -> Room {
  var room = Room.new(pieces.size)
  reader.join(pieces.map(((at, size)) => request.part(at, size)), edit room)
  room
}

fn used(bytes: Size, ranges: Size, payloads: Size) -> Limits { Limits { bytes, ranges, payloads } }

test "joining adds up the sizes, and fetches and uses nothing" {
  var reader = Reader.new(used(0, 0, 0))
  request = reader.begin(0, 32)
  expect joined(reader, request, [(20, 3), (9, 0), (4, 5)]).message().size() == 8
  expect joined(reader, request, [(0, 32), (0, 32), (1, 1)]).message().size() == 65
  expect joined(reader, request, []).message().size() == 0
  expect Memory.fetch never called and reader.used() == used(0, 0, 0)
}

test "a part has to lie inside its message, however large the numbers are" {
  var reader = Reader.new()
  request = reader.begin(0, 32)
  room = joined(reader, request, [(20, 10), (4, 10)])
  message = room.message().part(2, 16)
  expect message.part(0, 16).size() == 16 and message.part(16, 0).size() == 0
  expect message.rest(6).size() == 10 and message.rest(16).size() == 0

  bad: i128 = each(-1, 17, 1 << 64, (1 << 64) - 1, i128.max_value(), i128.min_value())
  expect message.part(bad, 0) fails :out_of_bounds
  expect message.part(0, bad) fails :out_of_bounds
  expect message.rest(bad) fails :out_of_bounds
  expect message.part(9, 8) fails :out_of_bounds
}

test "nothing can be joined while no request is open" {
  var reader = Reader.new(), room = Room.new(1)
  expect reader.join([], edit room) fails :wrong_request

  request = reader.begin(0, 32)
  expect reader.begin(0, 33) fails :out_of_bounds
  expect reader.join([], edit room) fails :wrong_request
  expect reader.join([request], edit room) fails :wrong_request
}

test "a piece of another request is refused, even if it's empty or there's no room for it" {
  var reader = Reader.new(), other = Reader.new(), room = Room.new(each(0, 2))
  earlier = reader.begin(8, 8)
  request = reader.begin(8, 8)
  _ = other.begin(0, 0)
  wrong = each(earlier, earlier.part(0, 0), other.begin(7, 8))
  expect reader.join([request, wrong], edit room) fails :wrong_request
  expect reader.join([wrong, request], edit room) fails :wrong_request
}

test "a room is reused, and keeps its message if a join is refused" {
  var reader = Reader.new(), room = Room.new(2)
  request = reader.begin(0, 32)
  reader.join([request, request], edit room)
  expect room.message().size() == 64

  reader.join([request.part(3, 2)], edit room)
  expect reader.join([request, request, request], edit room) fails :too_large
  expect room.message().size() == 2
}
