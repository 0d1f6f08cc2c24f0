#!/bin/sh
set -e
# Does what test/importer.sh does, for a service that makes every call. The cache is empty and the
# search is the ordinary one, so this fails if an importer needs a claim that only just passes.
# It can take over a minute. Run it from the project's top after changing a claim or its code.

. test/projects.sh
export STET_CACHE="$work/cache"
enter_new_project service tool

cat > src/main.stet <<'END'
import local/readonce { Link, Memory, Message, Reader, Room, View }

type Zeros {}

Zeros is Memory {
  fn size(self) -> Size { 32 }
  fn fetch(self, _at: Size, edit into: [u8]) { into.fill(0) }
}

const link = Link { offset: :le16(0), count: :u8(2) }

// The closures here fail with the package's own Error, as none of the package's closures do.
fn handle(edit reader: Reader, request: View, operation: Int) {
  claim never panics
  claim reader.fetched_once_since(old reader)
  claim reader.keeps_bytes_of(old reader) and reader.has_fetched_all_saved_since(old reader)

  var buffer = [u8(0); 16]
  match operation {
    0 => _ = reader.u8(request, 0)
    1 => _ = reader.le16(request, 0)
    2 => _ = reader.le32(request, 0)
    3 => _ = reader.le64(request, 0)
    4 => _ = reader.be16(request, 0)
    5 => _ = reader.be32(request, 0)
    6 => _ = reader.be64(request, 0)
    7 => _ = reader.follow(request, link, request)
    8 => _ = reader.with_bytes(request, bytes => request.rest(bytes.size))
    9 => reader.stream(request, edit buffer, chunk => _ = request.part(1, chunk.size))
    10 => reader.stream_into(request, edit buffer)
    else => reader.save(request)
  }
}

fn handle_message(edit reader: Reader, request: View, message: Message, operation: Int) {
  claim never panics
  claim reader.fetched_once_since(old reader)
  claim reader.keeps_bytes_of(old reader) and reader.has_fetched_all_saved_since(old reader)

  var buffer = [u8(0); 16]
  match operation {
    0 => _ = reader.message_u8(message, 0)
    1 => _ = reader.message_le16(message, 0)
    2 => _ = reader.message_le32(message, 0)
    3 => _ = reader.message_le64(message, 0)
    4 => _ = reader.message_be16(message, 0)
    5 => _ = reader.message_be32(message, 0)
    6 => _ = reader.message_be64(message, 0)
    7 => _ = reader.follow_from_message(message, link, request)
    8 => _ = reader.follow_into_message(request, link, message)
    9 => _ = reader.follow_between_messages(message, link, message)
    10 => reader.read_message(message.rest(1), edit buffer)
    11 => reader.stream_message(message, edit buffer, chunk => _ = message.part(1, chunk.size))
    12 => reader.stream_message_into(message, edit buffer)
    else => reader.save_message(message)
  }
}

fn join_twice(reader: Reader, piece: View, edit room: Room) {
  claim never panics
  claim if succeeds { room.message().size() == 2 * piece.size() }

  reader.join([piece, piece], edit room)
}

fn finish_header(edit reader: Reader, request: View) -> u8 {
  claim never panics
  claim readonce.has_fetched_no_byte_twice()
  claim reader.is_stable_since(old reader)

  kind = reader.u8(request, 0)
  reader.give_back(request.part(0, 2))
  reader.u8(request, kind)
}

fn checked_name(edit reader: Reader, request: View) -> View? {
  claim if succeeds and result is some(name) { name.size() <= 4 and request.contains(name) }

  if reader.u8(request, 2) > 4 { return none }
  reader.follow(request, link, request)
}

fn main() {
  var reader = Reader.new(), room = Room.new(2)
  with Memory = Zeros {} {
    for operation in 0..12 { handle(edit reader, reader.begin(0, 8), operation) }
    _ = checked_name(edit reader, reader.begin(0, 32))
    _ = finish_header(edit reader, reader.begin(0, 32)) catch _ { 0 }
    for operation in 0..14 {
      request = reader.begin(0, 8)
      join_twice(reader, request, edit room)
      handle_message(edit reader, request, room.message(), operation)
    }
  }
}
END

stet prove
