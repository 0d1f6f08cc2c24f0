// Laws about any series of calls: what it may fetch, and what's left of it in the next request.

part of proved

// Whatever calls a service makes, and whichever of them fail, no byte is fetched twice, and none is
// fetched from outside the request. No call panics or hangs.
pub fn serve(edit reader: Reader, at: i128, size: i128, calls: [Call], edit buffer: [u8]) {
  claim never panics
  claim terminates
  claim has_fetched_no_byte_twice()
  claim every Memory.fetch(start, into) returned _ {
    at <= start and start + into.size <= at + size
  }

  // This is judged as each fetch starts, so it also covers one in which the provider panics.
  claim before Memory.fetch(start, into) {
    at <= start
      and start + into.size <= at + size
      and every Memory.fetch(earlier, bytes) returned _ {
        every position in start..start + into.size {
          not (earlier <= position < earlier + bytes.size)
        }
      }
  }

  _ = reader.begin(at, size)
  for call in calls {
    // Each byte fetched so far is marked as used, and no call fetches a byte that's marked.
    invariant has_fetched_no_byte_twice()
    invariant every Memory.fetch(start, into) returned _ {
      at <= start
        and start + into.size <= at + size
        and every position in start..start + into.size { reader.has_used(position) }
    }

    make(edit reader, call, edit buffer) catch _ {}
  }
}

type Zeros {}

Zeros is Memory {
  fn size(self) -> Size { 4096 }
  fn fetch(self, _at: Size, edit into: [u8]) { into.fill(0) }
}

// A request stays in the scratch space that its Reader was made with. The provider is only here
// because an unknown one might allocate.
pub fn serve_zeros(edit reader: Reader, at: i128, size: i128, calls: [Call], edit buffer: [u8]) {
  claim never allocates

  with Memory = Zeros {} { serve(edit reader, at, size, calls, edit buffer) }
}

// One request never sees the bytes of another. Whatever the Reader held before, each byte that's
// read was fetched from its place after this request began.
pub fn read_in_new_request(
  edit reader: Reader,
  at: i128,
  size: i128,
  calls: [Call],
  view: View,
  edit buffer: [u8],
) -> List<u8> {
  claim if succeeds {
    every offset, byte in result { was_fetched(view.start() + offset, byte) }
  }

  _ = reader.begin(at, size)
  for call in calls {
    invariant every position: Size, byte: u8 {
      if reader.holds(position, byte) { was_fetched(position, byte) }
    }

    make(edit reader, call, edit buffer) catch _ {}
  }

  read_bytes(edit reader, view)
}

pub data Request { at: i128, size: i128, calls: List<Call> }

// Once `begin` has been called again, whether or not it succeeded, a view is refused by every call,
// however many requests come next. Ids only come round after 2^64 of them, which is more than a
// list can hold. A message is refused if the request that it was joined in is such a view.
pub fn use_old_view(
  edit reader: Reader,
  old_view: View,
  next: Request,
  later: [Request],
  call: Call,
  edit buffer: [u8],
) {
  proved require reader.current_request().contains(old_view)
  claim if call.names(old_view) and buffer.size > 0 { fails }

  _ = reader.begin(next.at, next.size) catch _ {}
  make_all(edit reader, next.calls, edit buffer)
  for done, request in later {
    invariant requests_between(old_view, reader.current_request()) <= done + 1
    invariant if reader.has_open_request() {
      requests_between(old_view, reader.current_request()) >= 1
    }

    _ = reader.begin(request.at, request.size) catch _ {}
    make_all(edit reader, request.calls, edit buffer)
  }

  make(edit reader, call, edit buffer)
}

spec fn requests_between(earlier: View, later: View) -> Int {
  difference = later.request_number() - earlier.request_number()
  if difference < 0 { difference + (1 << 64) } else { difference }
}
