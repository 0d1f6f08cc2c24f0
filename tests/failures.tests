// What the failures that have several causes say to someone who meets one of them.

import readonce { Error, Memory, Reader, Room }
import ./helpers { Vast, numbered_client }

with Memory = numbered_client(32)

test "giving back, joining and streaming fail with the texts that describe them" {
  var reader = Reader.new(), room = Room.new(2), buffer = [u8(0); 4]
  request = reader.begin(0, 32)
  reader.give_back(request.part(0, 8))
  expect reader.u8(request, 3) fails :already_streamed
  reader.join([request.part(8, 2), request.part(8, 2)], edit room)
  expect reader.stream_message_into(room.message(), edit buffer) fails :already_streamed
  expect "{Error.already_streamed}"
    == "the request needs a byte that was streamed or given back, or streams one twice"

  expect reader.join([8, 10, 12].map(at => request.part(at, 1)), edit room) fails :too_large
  expect reader.stream_into(request.part(16, 4), edit buffer[..3]) fails :too_large
  expect "{Error.too_large}"
    == "a payload or a message is too large for its destination, its room, or the limit of 2^56 bytes"
}

// Each way to meet one of those failures, and the words that someone who did would look for.
table Cause            | subject: Str | words: Str {
  streamed             | "byte"       | "streamed"
  given_back           | "byte"       | "given back"
  repeated             | "byte"       | "twice"
  long_payload         | "payload"    | "destination"
  long_message         | "message"    | "destination"
  long_message_to_read | "message"    | "destination"
  many_pieces          | "message"    | "room"
  vast_message         | "message"    | "2^56"
}

fn Cause.provoke(self) {
  var reader = Reader.new(), room = Room.new(2), buffer = [u8(0); 2]
  request = reader.begin(0, Memory.size())
  byte = request.part(0, 1)
  reader.join(if self is :repeated { [byte, byte] } else { [byte, request.rest(1)] }, edit room)
  match self {
    :streamed => {
      reader.stream_into(byte, edit buffer)
      reader.save(byte)
    }
    :given_back => {
      reader.give_back(byte)
      reader.save(byte)
    }
    :repeated | :long_message => reader.stream_message_into(room.message(), edit buffer)
    :long_payload => reader.stream_into(request, edit buffer)
    :long_message_to_read => reader.read_message(room.message(), edit buffer)
    :many_pieces => reader.join([byte, byte, byte], edit room)
    :vast_message => reader.join([request, byte], edit room)
  }
}

test "a failure's text names whatever caused it" with Memory = Vast {} {
  cause = each(Cause.all)
  var text = ""
  cause.provoke() catch e { text = "{e}" }
  expect text.contains(cause.subject) and text.contains(cause.words)
}
