// A simulated client, which changes its shared memory while a service reads it and counts how often
// each byte is fetched. Provide it as the Memory port to try a service.

pub module

import random
import ./readonce { Memory }

pub type Behavior =
  // Changes nothing by itself.
  | honest
  // Inverts each byte as soon as it has been fetched, so a second fetch gets another value.
  | inverts
  // Inverts too, and after each byte also flips a random bit somewhere, even in the middle of a
  // fetch. The same seed flips the same bits.
  | scrambles(Int)

pub type Client {
  pub readonly bytes: List<u8>,
  pub readonly fetch_counts: List<Size>,
  first_fetched: List<u8>,
  behavior: Behavior,
  rng: random.Rng,
} where fetch_counts.size == bytes.size and first_fetched.size == bytes.size

pub fn Client.new(bytes: [u8], behavior: Behavior) -> Client {
  Client {
    bytes,
    fetch_counts: List.filled(bytes.size, Size(0)),
    first_fetched: bytes,
    behavior,
    rng: random.new(if behavior is :scrambles(seed) { seed } else { 0 }),
  }
}

// Overwrites part of the shared memory, for a test that stages a change between two reads.
pub fn Client.write(edit self, at: Size, bytes: [u8]) {
  require at + bytes.size <= @bytes.size

  @bytes[at..at + bytes.size].copy_from(bytes)
}

// Tells the client that a new request starts, for a test that reuses its memory. The counts go to
// zero, and what the service has seen starts again from the memory as it is now, so write the
// request first. The client's bytes and behavior carry on.
pub fn Client.start_request(edit self) {
  @fetch_counts.fill(0)
  @first_fetched.copy_from(@bytes)
}

// The memory as the service has seen it, with each byte as it was when it was first fetched. A
// service that reads once behaves just as if an honest client had sent this.
pub fn Client.as_seen(self) -> [u8] { @first_fetched }

// How many different bytes have been fetched.
pub fn Client.bytes_fetched(self) -> Int { @fetch_counts.count(count => count > 0) }

// How many different bytes have been fetched more than once.
pub fn Client.bytes_fetched_again(self) -> Int { @fetch_counts.count(count => count > 1) }

pub Client is Memory {
  fn size(self) -> Size { @bytes.size }

  fn fetch(edit self, at: Size, edit into: [u8]) {
    if at + into.size > @bytes.size { panic("a fetch went past the end of the shared memory") }
    for offset, edit byte in into { byte = @fetch_byte(at + offset) }
  }
}

fn Client.fetch_byte(edit self, at: Size) -> u8 {
  require at < @bytes.size

  byte = @bytes[at]
  if @fetch_counts[at] == 0 { @first_fetched[at] = byte }
  @fetch_counts[at] += 1

  if @behavior is not :honest { @bytes[at] = ~byte }
  if @behavior is :scrambles(_) {
    victim = @rng.below(@bytes.size)
    @bytes[victim] ^= u8(1) << @rng.below(8)
  }

  byte
}
