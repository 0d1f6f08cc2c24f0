// Tries every kind of number at the edges of a record that's smaller than its request.

import readonce { Link, Memory, Reader }
import ./helpers { Number, numbered_client }

with Memory = numbered_client(64)

test "a number at either end of its record fetches just its own bytes" {
  number = each(Number.all)
  at = each(0, 16 - number.size)
  var reader = Reader.new()
  record = reader.begin(8, 48).part(16, 16)
  expect number.read(edit reader, record, at) == number.decode(Memory.as_seen()[24 + at..])
  expect Memory.fetch_counts[24 + at..][..number.size].all(count => count == 1)
  expect Memory.bytes_fetched() == number.size
}

test "a number with any byte outside its record is refused, even if that byte is saved" {
  number = each(Number.all)
  overhang = each(1..=number.size)
  var reader = Reader.new()
  request = reader.begin(8, 48)
  if each(false, true) { reader.save(request) }

  used = reader.used()
  at = each(-overhang, 16 - number.size + overhang)
  expect number.read(edit reader, request.part(16, 16), at) fails :out_of_bounds
  expect reader.used() == used and Memory.bytes_fetched() == used.bytes
}

test "a number is refused however far outside its record it is" {
  var reader = Reader.new()
  record = reader.begin(8, 48).part(16, 16)
  at: i128 = each(1 << 64, (1 << 64) - 1, -(1 << 64), i128.max_value(), i128.min_value())
  expect each(Number.all).read(edit reader, record, at) fails :out_of_bounds
  expect Memory.fetch never called
}

test "a link's offset and count have to lie inside its record too" {
  number = each(Number.all)
  outside = number.field(16 - number.size + each(1..=number.size))
  link =
    each(Link { offset: outside, count: :fixed(0) }, Link { offset: :fixed(0), count: outside })

  // These zeros would make a good link, if they were read.
  Memory.write(0, List.filled(64, u8(0)))
  var reader = Reader.new()
  request = reader.begin(8, 48)
  expect reader.follow(request.part(16, 16), link, request) fails :out_of_bounds
  expect Memory.fetch never called
}
