// Times the slowest orders that we know of, for README.md's table. It takes many minutes.

import random
import readonce { Limits, Memory, Reader, Room }

type Zeros {}

Zeros is Memory {
  fn size(self) -> Size { 1 << 56 }
  fn fetch(self, _at: Size, edit into: [u8]) { into.fill(0) }
}

// Fills the limit on bytes, in reads of one size. The first use up the ranges, from the top down.
// The others go below and above those in turn, so each has all that's saved to move.
fn fill_from_both_ends(limits: Limits, size: Size) {
  var reader = Reader.new(limits)
  count = limits.bytes / size
  separate = min(limits.ranges - 3, count - 1)
  middle = 1 << 40
  request = reader.begin(0, Memory.size())
  reader.save(request.rest(request.size() - size))

  start = Clock.monotonic()
  var late = start
  late_count = count / 100
  for step in 0..count - 1 {
    if step == count - 1 - late_count { late = Clock.monotonic() }
    outward = (step - separate) / 2 * size
    at = if step < separate {
      middle - 2 * size * step
    } else if step % 2 == 0 {
      middle / 2 - outward
    } else {
      middle * 2 + outward
    }

    reader.save(request.part(at, size))
  }

  end = Clock.monotonic()
  late_ns = (end - late).micros() * 1000 / late_count
  Console.print("{limits}, in reads of {size}: {end - start}, and {late_ns} ns for each late read")
}

// Uses up the payloads from the top down, and then covers all of them with one view.
fn cover_payloads(payloads: Size) {
  var reader = Reader.new(Limits { payloads }), byte = [u8(0)]
  request = reader.begin(0, 2 * payloads)
  start = Clock.monotonic()
  for index in reverse 0..payloads { reader.stream_into(request.part(2 * index, 1), edit byte) }

  streamed = Clock.monotonic()
  reader.give_back(request)
  covered = Clock.monotonic()
  Console.print("{payloads} payloads: {streamed - start}, and {covered - streamed} to cover them")
}

// Streams a message of shuffled pieces that lie apart, in the smallest parts that look at them all.
fn stream_in_parts(count: Size) {
  var reader = Reader.new(Limits { payloads: count }), room = Room.new(count), part = [u8(0); 17]
  request = reader.begin(0, 2 * count)
  var pieces = List.filled_by(count, index => request.part(2 * index, 1)), rng = random.new(1)
  rng.shuffle(edit pieces)
  reader.join(pieces, edit room)

  start = Clock.monotonic()
  for at in 0..=count - part.size by part.size {
    reader.stream_message_into(room.message().part(at, part.size), edit part)
  }

  Console.print("{count} pieces, in parts of {part.size}: {Clock.monotonic() - start}")
}

fn main() {
  with Memory = Zeros {} {
    stream_in_parts(65_536)
    cover_payloads(65_536)
    cover_payloads(262_144)
    fill_from_both_ends(Limits {}, 1)
    fill_from_both_ends(Limits { bytes: 1 << 16 }, 1)
    fill_from_both_ends(Limits { bytes: 1 << 16, ranges: 1 << 16 }, 1)
    fill_from_both_ends(Limits { bytes: 1 << 20 }, 1)
    fill_from_both_ends(Limits { bytes: 1 << 24 }, 16)
    fill_from_both_ends(Limits { bytes: 1 << 24, ranges: 1 << 16 }, 16)
  }
}
