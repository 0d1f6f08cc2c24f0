// What the failures that have several causes say to someone who meets one of them.

import readonce { Error, Memory, Reader, Room }
import readonce/simulated { Client }

// Each byte's value starts out as its position.
with Memory = Client(List.filled_by(32, at => u8(at)), :inverts)

test "giving back, joining and streaming fail with the texts that describe them" {
  var reader = Reader.new(), room = Room.new(2), buffer = [u8(0); 4]
  request = reader.begin(0, 32)
  reader.give_back(request.part(0, 8))
  expect reader.u8(request, 3) fails :already_streamed
  reader.join([request.part(8, 2), request.part(8, 2)], edit room)
  expect reader.stream_message_into(room.message(), edit buffer) fails :already_streamed
  expect "{Error.already_streamed}"
    == "the request needs a byte that was streamed or given back, or streams one twice"

  expect reader.join([8, 10, 12].map(at => request.part(at, 1)), edit room) fails :too_large
  expect reader.stream_into(request.part(16, 4), edit buffer[..3]) fails :too_large
  expect "{Error.too_large}"
    == "a payload or a message is too large for its destination, its room, or the limit of 2^56 bytes"
}
