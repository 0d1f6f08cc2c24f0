// Laws about whole requests. This file is only here for its proofs, and users can't import it.

import ./readonce { Link, Memory, Reader, View }

// Each call that a service can make during a request, with any arguments at all.
pub type Call =
  | with_bytes(View)
  | save(View)
  | u8(View, i128)
  | le16(View, i128)
  | le32(View, i128)
  | le64(View, i128)
  | be16(View, i128)
  | be32(View, i128)
  | be64(View, i128)
  | follow(View, Link, View)
  | stream(View, u8)
  | stream_into(View)

type SinkFailed {}

// Whatever calls a service makes, and whichever of them fail, no byte is fetched twice, and none is
// fetched from outside the request.
pub fn serve(edit reader: Reader, at: i128, size: i128, calls: [Call], edit buffer: [u8]) {
  claim has_fetched_no_byte_twice()
  claim every Memory.fetch(start, into) returned _ {
    at <= start and start + into.size <= at + size
  }

  _ = reader.begin(at, size)
  for call in calls {
    invariant reader.is_reading(at, size) and has_fetched_no_byte_twice()
    invariant every Memory.fetch(start, into) returned _ {
      at <= start
        and start + into.size <= at + size
        and every position in start..start + into.size { reader.has_used(position) }
    }

    make(edit reader, call, edit buffer) catch _ {}
  }
}

spec fn has_fetched_no_byte_twice() -> Bool {
  after Memory.fetch(first, first_bytes) returned _ {
    every Memory.fetch(second, second_bytes) returned _ {
      every position in first..first + first_bytes.size {
        not (second <= position < second + second_bytes.size)
      }
    }
  }
}

fn make(edit reader: Reader, call: Call, edit buffer: [u8]) {
  match call {
    :with_bytes(view) => _ = reader.with_bytes(view, bytes => bytes.size)
    :save(view) => reader.save(view)
    :u8(record, at) => _ = reader.u8(record, at)
    :le16(record, at) => _ = reader.le16(record, at)
    :le32(record, at) => _ = reader.le32(record, at)
    :le64(record, at) => _ = reader.le64(record, at)
    :be16(record, at) => _ = reader.be16(record, at)
    :be32(record, at) => _ = reader.be32(record, at)
    :be64(record, at) => _ = reader.be64(record, at)
    :follow(record, link, base) => _ = reader.follow(record, link, base)
    :stream(payload, bad_byte) => if buffer.size > 0 {
      reader.stream(payload, edit buffer, chunk => if chunk.has(bad_byte) { fail SinkFailed {} })
    }
    :stream_into(payload) => reader.stream_into(payload, edit buffer)
  }
}
