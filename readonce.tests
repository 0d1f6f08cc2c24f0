import ./simulated { Client }
import ./tests/helpers { SinkFailed, numbered_client }

with Memory = numbered_client(64)

test "numbers are read at offsets from their record" {
  var reader = Reader.new()
  record = reader.begin(8, 32).part(8, 16)
  expect reader.u8(record, 15) == 0x1f
  expect reader.le16(record, 1) == 0x1211 and reader.be16(record, 1) == 0x1112
  expect reader.le32(record, 1) == 0x14131211 and reader.be32(record, 1) == 0x11121314
  expect reader.le64(record, 1) == 0x1817161514131211
  expect reader.be64(record, 1) == 0x1112131415161718
  expect Memory.bytes_fetched() == 9 and Memory.bytes_fetched_again() == 0
}

test "a length that was checked stays the same when the client changes it" {
  var reader = Reader.new()
  request = reader.begin(0, 64)
  expect reader.u8(request, 4) == 4
  Memory.write(4, [200])
  expect reader.u8(request, 4) == 4
}

test "overlapping fields agree, and a byte that wasn't read yet is still the client's" {
  var reader = Reader.new()
  request = reader.begin(0, 64)
  expect reader.be16(request, 1) == 0x0102
  Memory.write(0, [0xaa, 0xbb, 0xcc, 0xdd])
  expect reader.be32(request, 0) == 0xaa0102dd
  expect reader.with_bytes(request.part(2, 3), bytes => copy bytes) == [0x02, 0xdd, 0x04]
}

test "a saved record takes one fetch" {
  var reader = Reader.new()
  record = reader.begin(0, 64).part(16, 8)
  expect Memory.fetch never called

  reader.save(record)
  expect reader.u8(record, 0) == 16 and reader.be16(record, 6) == 0x1617
  expect Memory.fetch.calls.size == 1
    and reader.used() == Limits { bytes: 8, ranges: 1, payloads: 0 }
}

test "a part has to lie inside its view, however large the numbers are" {
  var reader = Reader.new()
  view = reader.begin(8, 16)
  expect view.part(0, 16).size() == 16 and view.part(16, 0).size() == 0
  expect view.rest(6) == view.part(6, 10) and view.rest(16).size() == 0

  bad: i128 = each(-1, 17, 1 << 64, (1 << 64) - 1, i128.max_value(), i128.min_value())
  expect view.part(bad, 0) fails :out_of_bounds
  expect view.part(0, bad) fails :out_of_bounds
  expect view.part(bad, bad) fails :out_of_bounds
  expect view.rest(bad) fails :out_of_bounds
  expect view.part(9, 8) fails :out_of_bounds
}

test "a field can't leave its record, even for bytes that are saved" {
  var reader = Reader.new()
  request = reader.begin(0, 64)
  reader.save(request)
  expect reader.le32(request.part(8, 8), each(-1, 5, 8)) fails :out_of_bounds
}

test "a request has to lie inside the shared memory, and a bad one ends the last" {
  var reader = Reader.new()
  request = reader.begin(60, 4)
  expect reader.u8(request, 0) == 60
  expect reader.begin(60, 5) fails :out_of_bounds
  expect reader.begin(-1, 2) fails :out_of_bounds
  expect reader.u8(request, 0) fails :wrong_request
}

fn Reader.text(edit self, view: View) -> Text { @with_bytes(view, bytes => bytes.utf8_lossy()) }

test "an old view can't mix two requests after a begin that's refused"
    with Memory = Client("firstreq........", :inverts) {
  var reader = Reader.new()
  first = reader.begin(0, 8)
  expect reader.text(first.part(0, 4)) == "firs"

  Memory.write(0, "SECONDRQ")
  expect reader.begin(0, 17) fails :out_of_bounds
  expect reader.text(first.part(0, each(8, 4, 0))) fails :wrong_request
  expect Memory.fetch.calls.size == 1
  expect reader.used() == Limits { bytes: 0, ranges: 0, payloads: 0 }

  expect reader.begin(-1, 8) fails :out_of_bounds
  second = reader.begin(0, 8)
  expect reader.text(second) == "SECONDRQ"
  expect reader.text(first) fails :wrong_request
}

test "a new request gets new bytes, and refuses the old views" {
  var reader = Reader.new()
  first = reader.begin(0, 8)
  expect reader.u8(first, 3) == 3
  Memory.write(3, [99])

  second = reader.begin(0, 8)
  expect reader.used() == Limits { bytes: 0, ranges: 0, payloads: 0 }
  expect reader.u8(second, 3) == 99
  expect reader.u8(first, 3) fails :wrong_request
}

test "another reader's view can't lead outside the request" {
  var reader = Reader.new(), other = Reader.new()
  _ = reader.begin(8, 8)
  expect reader.save(other.begin(each(7, 9), 8)) fails :wrong_request
  expect Memory.fetch never called
}

test "running out of scratch space names the limit, and the next request starts afresh" {
  var reader = Reader.new(Limits { bytes: 4 })
  request = reader.begin(0, 64)
  expect reader.le16(request, 0) == 0x0100
  expect reader.le32(request, 2) fails :out_of_scratch(:bytes)
  expect "{Error.out_of_scratch(:bytes)}"
    == "the request needs more scratch space than Limits.bytes"

  next = reader.begin(0, 64)
  expect reader.le32(next, 2) == 0x05040302
}

const name_link = Link { offset: :u8(0), count: :le16(1) }

test "a link leads to the same place each time, whatever the client does to it" {
  var reader = Reader.new()
  Memory.write(8, [20, 3, 0])
  request = reader.begin(8, 32)
  name = reader.follow(request, name_link, request)
  expect name == request.part(20, 3) and Memory.bytes_fetched() == 3

  Memory.write(8, [255, 255, 255])
  expect reader.follow(request, name_link, request) == name
  expect reader.with_bytes(name, bytes => copy bytes) == [28, 29, 30]
}

test "a link is counted from its base, and can't leave it" {
  var reader = Reader.new()
  Memory.write(0, [2, 4, 0])
  request = reader.begin(0, 64)
  expect reader.follow(request, name_link, request.part(10, 6)) == request.part(12, 4)
  expect reader.follow(request, name_link, request.part(10, 5)) fails :out_of_bounds
}

test "a link may point at itself" {
  var reader = Reader.new()
  Memory.write(0, [0, 3, 0])
  request = reader.begin(0, 64)
  target = reader.follow(request, name_link, request)
  expect reader.with_bytes(target, bytes => copy bytes) == [0, 3, 0]
}

test "a link's fields may have any width and byte order" {
  var reader = Reader.new()
  Memory.write(0, [0, 0, 0, 0, 0, 0, 0, 5, 0, 0, 0, 0, 0, 0, 0])
  request = reader.begin(0, 64)
  five: Field = each(:fixed(5), :u8(7), :le16(7), :le32(7), :le64(7), :be16(6), :be32(4), :be64(0))
  link = Link { offset: five, count: five, item_size: 8 }
  expect reader.follow(request, link, request) == request.part(5, 40)
}

test "a link whose end or size would wrap around is out of bounds" {
  var reader = Reader.new()
  (offset, count) = each((u64.max_value() - 7, u64(2)), (u64(0), u64(1) << 61))
  Memory.write(0, concat([offset.le_bytes(), count.le_bytes()]))
  request = reader.begin(0, 64)
  link = Link { offset: :le64(0), count: :le64(8), item_size: 8 }
  expect reader.follow(request, link, request) fails :out_of_bounds
}

fn Reader.chunks(edit self, payload: View, chunk_size: Size) -> List<List<u8>> {
  var buffer = List.filled(chunk_size, u8(0)), chunks = List<List<u8>>()
  @stream(payload, edit buffer, chunk => chunks.push(copy chunk))
  chunks
}

test "a payload is streamed in order, and needs no room for its bytes" {
  var reader = Reader.new(Limits { bytes: 0, ranges: 0 })
  payload = reader.begin(10, 7)
  expect reader.chunks(payload, 3) == [[10, 11, 12], [13, 14, 15], [16]]
  expect Memory.bytes_fetched() == 7 and Memory.bytes_fetched_again() == 0
}

test "an empty payload is streamed through a buffer that was sized for it" {
  var reader = Reader.new()
  Memory.write(0, [3, 0, 0])
  request = reader.begin(0, 64)
  payload = reader.follow(request, name_link, request)
  expect reader.chunks(payload, min(payload.size(), 4096)).is_empty()
  expect reader.used().payloads == 0
}

test "a payload agrees with the fields inside it, which stay readable" {
  var reader = Reader.new()
  request = reader.begin(0, 64)
  expect reader.be16(request, 1) == 0x0102 and reader.be16(request, 4) == 0x0405
  expect reader.be16(request, 7) == 0x0708

  expect reader.chunks(request.part(2, 6), each(1..8)).flatten() == [2, 3, 4, 5, 6, 7]
  expect reader.be16(request, 4) == 0x0405
  expect reader.be32(request, 7) == 0x0708090a
  expect Memory.bytes_fetched() == 10 and Memory.bytes_fetched_again() == 0
}

test "a streamed byte can't be read or streamed again until the next request" {
  var reader = Reader.new()
  request = reader.begin(0, 64)
  _ = reader.chunks(request.part(8, 8), 8)
  expect reader.le16(request, each(7, 10, 15)) fails :already_streamed
  expect reader.chunks(request.part(each(1, 8, 15), 8), 2) fails :already_streamed
  expect Memory.fetch.calls.size == 1
  expect reader.u8(request, 7) == 7 and reader.u8(request, 16) == 16

  next = reader.begin(0, 64)
  expect reader.u8(next, 8) == ~u8(8)
}

test "payloads that touch share one entry, and one too many is refused" {
  var reader = Reader.new(Limits { payloads: 1 })
  request = reader.begin(0, 64)
  for at in [8, 12, 4] { _ = reader.chunks(request.part(at, 4), 4) }
  expect reader.chunks(request.part(17, 4), 4) fails :out_of_scratch(:payloads)
  expect reader.chunks(request.part(17, 0), 4).is_empty()
  expect reader.u8(request, 17) == 17
}

test "a sink that fails stops the stream, which can't be started again" {
  var reader = Reader.new(), buffer = [u8(0); 4]
  payload = reader.begin(0, 64)
  expect reader.stream(payload, edit buffer, _ => fail SinkFailed {}) fails SinkFailed {}
  expect reader.chunks(payload, 4) fails :already_streamed
  expect reader.u8(payload, 63) fails :already_streamed
  expect Memory.bytes_fetched() == 4
}

test "bytes that were lent to a closure that fails stay saved" {
  var reader = Reader.new()
  record = reader.begin(0, 64).part(8, 2)
  expect reader.with_bytes(record, bytes => if bytes[0] == 8 {
    fail SinkFailed {}
  }) fails SinkFailed {}

  expect reader.be16(record, 0) == 0x0809 and Memory.bytes_fetched_again() == 0
}

test "a payload goes straight into a destination that it fits" {
  var reader = Reader.new(), destination = [u8(99); 4]
  request = reader.begin(0, 64)
  expect reader.stream_into(request.part(8, 5), edit destination) fails :too_large
  reader.stream_into(request.part(8, 0), edit destination[..0])
  expect Memory.fetch never called

  reader.stream_into(request.part(8, 3), edit destination)
  expect destination == [8, 9, 10, 99] and Memory.fetch.calls.size == 1
}

test "a payload that's refused leaves its destination alone" {
  var reader = Reader.new(Limits { payloads: 1 }), destination = [u8(99); 4]
  earlier = reader.begin(0, 4)
  request = reader.begin(0, 64)
  _ = reader.chunks(request.part(8, 4), 4)
  expect reader.stream_into(earlier, edit destination) fails :wrong_request
  expect reader.stream_into(request, edit destination) fails :too_large
  expect reader.stream_into(request.part(6, 4), edit destination) fails :already_streamed
  expect reader.stream_into(request.part(20, 4), edit destination) fails :out_of_scratch(:payloads)
  expect destination == [99, 99, 99, 99]
}

// tests/failures.tests checks the texts of the other two.
test "a failure says what went wrong" {
  expect "{Error.out_of_bounds}" == "an offset or a size in the request is out of bounds"
  expect "{Error.out_of_scratch(:payloads)}".ends_with("than Limits.payloads")
  expect "{Error.wrong_request}" == "the view belongs to another request"
}
