// Times typical requests, bulk payloads, messages, batches, and two awkward orders of reads. The
// orders that cost the most are in worst.stet.

import random
import readonce { Limits, Link, Memory, Reader, Room, View }
import extra/timing

// Memory that nobody changes, so that only the Reader is timed.
type Quiet { bytes: List<u8> }

Quiet is Memory {
  fn size(self) -> Size { @bytes.size }
  fn fetch(self, at: Size, edit into: [u8]) { into.copy_from(@bytes[at..at + into.size]) }
}

const request_size = 64 * 1024
const request_count = 4096
const entry_count = 32
const entry_link = Link { offset: :le32(0), count: :le32(4) }

// Each request starts with a table of links to names of 24 bytes.
fn requests() -> List<u8> {
  var request = List<u8>()
  for entry in 0..entry_count {
    request.put_le32(u32(1024 + 32 * entry))
    request.put_le32(24)
  }

  request.grow_to(request_size, 1)
  request.repeat(request_count)
}

fn read_fields(edit reader: Reader, at: Int, passes: Int) -> Int {
  request = reader.begin(at, request_size)
  var total = 0
  for _ in 0..passes {
    for field in 0..8 { total += reader.le32(request, 4 * field) }
  }

  total
}

fn follow_links(edit reader: Reader, at: Int, saves_table: Bool) -> Int {
  request = reader.begin(at, request_size)
  entries = request.part(0, 8 * entry_count)
  if saves_table { reader.save(entries) }

  var total = 0
  for entry in 0..entry_count {
    name = reader.follow(entries.part(8 * entry, 8), entry_link, request)
    total += reader.with_bytes(name, bytes => Int(bytes[0]))
  }

  total
}

fn follow_saved_links(edit reader: Reader, at: Int) -> Int {
  request = reader.begin(at, request_size)
  entries = request.part(0, 8 * entry_count)
  reader.save(entries)

  var total = 0
  for entry in 0..entry_count {
    total += reader.follow(entries.part(8 * entry, 8), entry_link, request).size()
  }

  total
}

fn read_bytes(edit reader: Reader, at: Int, order: [Int]) -> Int {
  request = reader.begin(at, request_size)
  order.sum(offset => Int(reader.u8(request, offset)))
}

// Reads two fields of each of 4,096 records, and gives each back.
fn walk_batch(edit reader: Reader, at: Int) -> Int {
  request = reader.begin(at, request_size)
  var total = 0
  for offset in 0..request_size by 16 {
    record = request.part(offset, 16)
    total += Int(reader.be32(record, 0)) + reader.be16(record, 8)
    reader.give_back(record)
  }

  total
}

fn stream_all(edit reader: Reader, edit buffer: [u8]) -> Int {
  var total = 0
  reader.stream(reader.begin(0, Memory.size()), edit buffer, chunk => total += chunk[0])
  total
}

fn copy_all(edit buffer: [u8]) -> Int {
  var total = 0
  for at in 0..Memory.size() by request_size {
    Memory.fetch(at, edit buffer)
    total += buffer[0]
  }

  total
}

fn shuffled(count: Size) -> List<Int> {
  var order = List.filled_by(count, offset => offset), rng = random.new(1)
  rng.shuffle(edit order)
  order
}

const message_size = 1024 * 1024

// A service's room for a message, which its client has cut evenly and put in a random order.
type Scattered { order: List<Int>, pieces: List<View>, room: Room }

fn Scattered.new(count: Size) -> Scattered {
  Scattered { order: shuffled(count), pieces: [], room: Room.new(count) }
}

fn Scattered.join(edit self, edit reader: Reader, at: Int) {
  request = reader.begin(at, message_size)
  piece_size = message_size / @order.size
  @pieces.clear()
  for index in @order { @pieces.push(request.part(index * piece_size, piece_size)) }
  reader.join(@pieces, edit @room)
}

fn Scattered.stream(edit self, edit reader: Reader, at: Int, edit buffer: [u8]) -> Int {
  @join(edit reader, at)
  var total = 0
  reader.stream_message(@room.message(), edit buffer, chunk => total += chunk[0])
  total
}

fn copy_message(at: Int, edit buffer: [u8]) -> Int {
  var total = 0
  for offset in 0..message_size by request_size {
    Memory.fetch(at + offset, edit buffer)
    total += buffer[0]
  }

  total
}

fn main() {
  starts = timing.inputs(List.filled_by(16, number => number * request_size))
  once = timing.inputs([0])
  backward = List.filled_by(4096, offset => 4095 - offset)
  scattered = shuffled(request_size)
  var buffer = List.filled(request_size, u8(0))
  var reader = Reader.new()
  var full = Reader.new(Limits { bytes: 8 * entry_count, ranges: 1 })
  var large = Reader.new(Limits { bytes: request_size, ranges: request_size })
  var pages = Scattered.new(256), lines = Scattered.new(4096), crumbs = Scattered.new(65_536)

  report = with Memory = Quiet { bytes: requests() } {
    var joined = Scattered.new(256), joined_reader = Reader.new()
    joined.join(edit joined_reader, 0)
    message = joined.room.message()
    inside = timing.inputs([8])
    across = timing.inputs([4094])

    timing.run((edit bench) => {
      bench.time("8 fields", starts, at => read_fields(edit reader, at, 1))
      bench.time("8 fields, 10 times each", starts, at => read_fields(edit reader, at, 10))
      bench.time("32 links", starts, at => follow_links(edit reader, at, false))
      bench.time("32 links, table saved first", starts, at => follow_links(edit reader, at, true))
      bench.time("32 saved links alone", starts, at => follow_saved_links(edit reader, at))
      bench.time("the same, with no room to spare", starts, at => follow_saved_links(edit full, at))
      bench.time("walking 4,096 records", starts, at => walk_batch(edit reader, at))
      bench.time("copying a 64 KiB request", starts, at => {
        Memory.fetch(at, edit buffer)
        buffer[0]
      })

      bench.time("streaming 256 MiB", once, _ => stream_all(edit reader, edit buffer))
      bench.time("copying 256 MiB", once, _ => copy_all(edit buffer))
      bench.time("copying 1 MiB", once, at => copy_message(at, edit buffer))
      bench.time("1 MiB in 256 pieces", once, at => pages.stream(edit reader, at, edit buffer))
      bench.time("in 4,096 pieces", once, at => lines.stream(edit reader, at, edit buffer))
      bench.time("in 65,536 pieces", once, at => crumbs.stream(edit reader, at, edit buffer))
      bench.time("a saved field in a piece", inside, at => joined_reader.message_le32(message, at))
      bench.time("one across two pieces", across, at => joined_reader.message_le32(message, at))
      bench.time(
        "4 KiB, a byte at a time, backward",
        once,
        at => read_bytes(edit reader, at, backward),
      )
      bench.time(
        "64 KiB, a byte at a time, shuffled",
        once,
        at => read_bytes(edit large, at, scattered),
      )
    })
  }

  Console.print(report.text())
}
