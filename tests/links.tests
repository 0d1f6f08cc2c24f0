// Follows links whose two fields only just fit the limits, or only just don't.

import readonce { Limits, Link, Memory, Reader }
import readonce/simulated { Client }
import ./helpers { fetched, numbered_client, used }

// A client whose 32 bytes start with these numbers.
fn client(numbers: [u32]) -> Client {
  var bytes = List<u8>()
  for number in numbers { bytes.put_le32(number) }
  bytes.grow_to(32, 0)
  Client(bytes, :inverts)
}

fn link_at(offset: Size, count: Size) -> Link {
  Link { offset: :le32(offset), count: :le32(count) }
}

fn positions(start: Int, end: Int) -> List<Int> { List.filled_by(end - start, at => start + at) }

test "a link that doesn't fit leaves its room for the reply's id" with Memory = client([7, 16, 4]) {
  var reader = Reader.new(Limits { bytes: 6 })
  request = reader.begin(0, 32)
  expect reader.follow(request, link_at(4, 8), request) fails :out_of_scratch(:bytes)
  expect fetched(Memory.fetch_counts) == []
    and reader.used() == Limits { bytes: 0, ranges: 0, payloads: 0 }
  expect reader.le32(request, 0) == 7
}

test "a link needs no new range if its count joins its offset to one"
    with Memory = client([7, 4, 16]) {
  var reader = Reader.new(Limits { ranges: 1 })
  request = reader.begin(0, 32)
  expect reader.le32(request, 0) == 7
  expect reader.follow(request, link_at(8, 4), request) == request.part(16, 4)
  expect fetched(Memory.fetch_counts) == positions(0, 12)
  expect reader.used() == Limits { bytes: 12, ranges: 1, payloads: 0 }
}

test "a link's offset may take the range that its count frees"
    with Memory = client([7, 4, 9, 0, 16]) {
  var reader = Reader.new(Limits { ranges: 2 })
  request = reader.begin(0, 32)
  expect reader.le32(request, 0) == 7 and reader.le32(request, 8) == 9
  expect reader.follow(request, link_at(16, 4), request) == request.part(16, 4)
  expect fetched(Memory.fetch_counts) == positions(0, 12) + positions(16, 20)
  expect reader.used() == Limits { bytes: 16, ranges: 2, payloads: 0 }
}

test "a byte that a link's fields share counts once" with Memory = client([3]) {
  var reader = Reader.new(Limits { bytes: 4, ranges: 1 })
  request = reader.begin(0, 32)
  link = Link { offset: :le32(0), count: :le16(0) }
  expect reader.follow(request, link, request) == request.part(3, 3)
  expect reader.used() == Limits { bytes: 4, ranges: 1, payloads: 0 }
}

test "a link's failures come in one order, whichever field they come from"
    with Memory = client([16, 4]) {
  var reader = Reader.new(Limits { bytes: 2 }), destination = [u8(0); 28]
  request = reader.begin(0, 32)
  reader.stream_into(request.rest(4), edit destination)

  link = each(link_at(0, 4), link_at(4, 0))
  expect reader.follow(request, link, request) fails :already_streamed
  expect reader.follow(request.part(0, 6), link, request) fails :out_of_bounds
  expect fetched(Memory.fetch_counts) == positions(4, 32)
  expect reader.used() == Limits { bytes: 0, ranges: 0, payloads: 1 }
}

test "a link that leads outside its base keeps both of its fields" with Memory = client([30, 4]) {
  var reader = Reader.new()
  request = reader.begin(0, 32)
  for _ in 0..2 {
    expect reader.follow(request, link_at(0, 4), request) fails :out_of_bounds
    expect fetched(Memory.fetch_counts) == positions(0, 8)
    expect reader.used() == Limits { bytes: 8, ranges: 1, payloads: 0 }
  }

  expect reader.le32(request, 0) == 30
}

test "items of no size may lie at their base's end, however many there are, but not past it"
    with Memory = numbered_client(32) {
  var reader = Reader.new()
  request = reader.begin(0, 32)
  base = request.part(16, 8)
  link = Link { offset: :u8(8), count: :le64(24), item_size: 0 }
  expect reader.follow(request, link, base) == base.rest(8) and reader.used() == used(9, 2, 0)
  expect reader.follow(request, Link { ..link, offset: :u8(9) }, base) fails :out_of_bounds
  expect reader.used() == used(10, 2, 0)
}
