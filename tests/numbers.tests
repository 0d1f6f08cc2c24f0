// Tries every kind of number at the edges of a record that's smaller than its request.

import readonce { Field, Link, Memory, Message, Reader, View }
import readonce/simulated { Client }

pub table Number | size: Size | is_big_endian: Bool {
  u8             | 1          | false
  le16           | 2          | false
  le32           | 4          | false
  le64           | 8          | false
  be16           | 2          | true
  be32           | 4          | true
  be64           | 8          | true
}

pub fn Number.read(self, edit reader: Reader, record: View, at: i128) -> u64 {
  match self {
    :u8 => reader.u8(record, at)
    :le16 => reader.le16(record, at)
    :le32 => reader.le32(record, at)
    :le64 => reader.le64(record, at)
    :be16 => reader.be16(record, at)
    :be32 => reader.be32(record, at)
    :be64 => reader.be64(record, at)
  }
}

pub fn Number.read_message(self, edit reader: Reader, record: Message, at: i128) -> u64 {
  match self {
    :u8 => reader.message_u8(record, at)
    :le16 => reader.message_le16(record, at)
    :le32 => reader.message_le32(record, at)
    :le64 => reader.message_le64(record, at)
    :be16 => reader.message_be16(record, at)
    :be32 => reader.message_be32(record, at)
    :be64 => reader.message_be64(record, at)
  }
}

pub fn Number.field(self, at: Size) -> Field {
  match self {
    :u8 => :u8(at)
    :le16 => :le16(at)
    :le32 => :le32(at)
    :le64 => :le64(at)
    :be16 => :be16(at)
    :be32 => :be32(at)
    :be64 => :be64(at)
  }
}

// Works out the number that starts these bytes, without the functions that the Reader uses.
pub fn Number.decode(self, bytes: [u8]) -> u64 {
  digits = if @is_big_endian { copy bytes[..@size] } else { bytes[..@size].reversed() }
  var value = u64(0)
  for digit in digits { value = value * 256 + digit }
  value
}

// Each byte's value starts out as its position.
with Memory = Client(List.filled_by(64, at => u8(at)), :inverts)

test "a number at either end of its record fetches just its own bytes" {
  number = each(Number.all)
  at = each(0, 16 - number.size)
  var reader = Reader.new()
  record = reader.begin(8, 48).part(16, 16)
  expect number.read(edit reader, record, at) == number.decode(Memory.as_seen()[24 + at..])
  expect Memory.fetch_counts[24 + at..][..number.size].all(count => count == 1)
  expect Memory.bytes_fetched() == number.size
}

test "a number with any byte outside its record is refused, even if that byte is saved" {
  number = each(Number.all)
  overhang = each(1..=number.size)
  var reader = Reader.new()
  request = reader.begin(8, 48)
  if each(false, true) { reader.save(request) }

  used = reader.used()
  at = each(-overhang, 16 - number.size + overhang)
  expect number.read(edit reader, request.part(16, 16), at) fails :out_of_bounds
  expect reader.used() == used and Memory.bytes_fetched() == used.bytes
}

test "a number is refused however far outside its record it is" {
  var reader = Reader.new()
  record = reader.begin(8, 48).part(16, 16)
  at: i128 = each(1 << 64, (1 << 64) - 1, -(1 << 64), i128.max_value(), i128.min_value())
  expect each(Number.all).read(edit reader, record, at) fails :out_of_bounds
  expect Memory.fetch never called
}

test "a link's offset and count have to lie inside its record too" {
  number = each(Number.all)
  outside = number.field(16 - number.size + each(1..=number.size))
  link =
    each(Link { offset: outside, count: :fixed(0) }, Link { offset: :fixed(0), count: outside })

  // These zeros would make a good link, if they were read.
  Memory.write(0, List.filled(64, u8(0)))
  var reader = Reader.new()
  request = reader.begin(8, 48)
  expect reader.follow(request.part(16, 16), link, request) fails :out_of_bounds
  expect Memory.fetch never called
}
