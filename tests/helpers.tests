// What several files of tests share. It has no tests of its own.

import readonce { Field, Limits, Memory, Message, Reader, View }
import readonce/simulated { Client }

// A client whose bytes start out as their positions, and are inverted once they're fetched.
pub fn numbered_client(size: Size) -> Client {
  Client(List.filled_by(size, at => u8.wrap(at)), :inverts)
}

// The position of each byte that's been fetched, as often as it has been.
pub fn fetched(fetch_counts: [Size]) -> List<Int> {
  var positions = List<Int>()
  for at, count in fetch_counts { positions.grow_by(count, at) }
  positions
}

pub fn used(bytes: Size, ranges: Size, payloads: Size) -> Limits {
  Limits { bytes, ranges, payloads }
}

// How many separate runs the flags that are set form.
pub fn run_count(flags: [Bool]) -> Int {
  var runs = 0
  for at, flag in flags {
    if flag and (at == 0 or not flags[at - 1]) { runs += 1 }
  }

  runs
}

pub const largest = 1 << 56

// The largest memory that there can be. Each byte is the low bits of its position.
pub data Vast {}

pub Vast is Memory {
  fn size(self) -> Size { largest }

  fn fetch(self, at: Size, edit into: [u8]) {
    for offset, edit byte in into { byte = u8.wrap(at + offset) }
  }
}

pub data SinkFailed {}

// Each kind of number that a Reader reads.
pub table Number | size: Size | is_big_endian: Bool {
  u8             | 1          | false
  le16           | 2          | false
  le32           | 4          | false
  le64           | 8          | false
  be16           | 2          | true
  be32           | 4          | true
  be64           | 8          | true
}

pub fn Number.read(self, edit reader: Reader, record: View, at: i128) -> u64 {
  match self {
    :u8 => reader.u8(record, at)
    :le16 => reader.le16(record, at)
    :le32 => reader.le32(record, at)
    :le64 => reader.le64(record, at)
    :be16 => reader.be16(record, at)
    :be32 => reader.be32(record, at)
    :be64 => reader.be64(record, at)
  }
}

pub fn Number.read_message(self, edit reader: Reader, record: Message, at: i128) -> u64 {
  match self {
    :u8 => reader.message_u8(record, at)
    :le16 => reader.message_le16(record, at)
    :le32 => reader.message_le32(record, at)
    :le64 => reader.message_le64(record, at)
    :be16 => reader.message_be16(record, at)
    :be32 => reader.message_be32(record, at)
    :be64 => reader.message_be64(record, at)
  }
}

pub fn Number.field(self, at: Size) -> Field {
  match self {
    :u8 => :u8(at)
    :le16 => :le16(at)
    :le32 => :le32(at)
    :le64 => :le64(at)
    :be16 => :be16(at)
    :be32 => :be32(at)
    :be64 => :be64(at)
  }
}

// Works out the number that starts these bytes, without the functions that the Reader uses.
pub fn Number.decode(self, bytes: [u8]) -> u64 {
  digits = if @is_big_endian { copy bytes[..@size] } else { bytes[..@size].reversed() }
  var value = u64(0)
  for digit in digits { value = value * 256 + digit }
  value
}
