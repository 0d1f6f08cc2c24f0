# readonce
Stable views of a request in memory that its sender can still change. A service that checks a length there and then reads it again may get another value. A `Reader` saves each byte when it's first used and answers later reads from the saved copy, so what was checked stays true. It copies only the bytes that you ask for, into scratch space of a fixed size, and streams bulk payloads once without saving them.

Add the package with `stet add PATH/TO/readonce local/readonce`.

```stet
import local/readonce { Link, Memory, Reader }
import local/readonce/simulated { Client }

// A request starts with its name's offset and size, a byte each. Its payload starts at byte 8.
const name_link = Link { offset: :u8(0), count: :u8(1) }

data NameTooLong {}

fn serve(edit reader: Reader, at: Int, size: Int) {
  request = reader.begin(at, size)
  if reader.u8(request, 1) > 4 { fail NameTooLong {} }

  // This reads the size again, and gets the one that was just checked.
  name = reader.follow(request, name_link, request)
  Console.print(reader.with_bytes(name, bytes => bytes.utf8_lossy()))

  var buffer = [u8(0); 4096]
  reader.stream(request.rest(8), edit buffer, chunk => Console.print("{chunk.size} bytes"))
}

fn main() {
  var reader = Reader.new()

  // This client inverts each byte as soon as it has been fetched.
  with Memory = Client(concat([[u8(2), 3], "log...payload"]), :inverts) {
    serve(edit reader, 0, 15)  // Prints "log", and then "7 bytes".
  }
}
```

| Call | What it does |
|-|-|
| `Reader.new(limits)` | Allocates the scratch space: by default 4,096 bytes, in 64 ranges, and 16 payloads. |
| `reader.begin(at, size)` | Starts a request, forgets the last one, and returns a `View` of all of it. |
| `view.part(at, size)`, `view.rest(at)` | Narrows a view to a record or a field. Any integer type will do, and none can overflow the check. |
| `reader.u8(record, at)`, `le16`, `le32`, `le64`, `be16`, `be32`, `be64` | Reads a number. |
| `reader.follow(record, link, base)` | Reads a record's offset and count, and returns the part of `base` that they point to. |
| `reader.with_bytes(view, use)` | Lends a view's saved bytes as one slice. |
| `reader.save(view)` | Saves a whole record now, which is quicker than a field at a time. |
| `reader.stream(payload, edit buffer, sink)` | Passes a payload to `sink` in chunks, without saving it. |
| `reader.stream_into(payload, edit destination)` | Copies a payload straight to where it's going. |
| `reader.used()` | Says how much of each limit the request has used. |

A call fails with `:out_of_bounds`, `:out_of_scratch(limit)`, `:already_streamed`, `:too_large` or `:wrong_request`. **Read fields before you stream,** since a byte that was streamed without being saved can't be had again.

## Providing the memory
Implement the `Memory` port, whose `size()` says how much is shared and whose `fetch(at, edit into)` copies bytes out. Keep the same provider for a whole request, and don't fetch from it yourself. hosts/race.c provides it from C, over `mmap`. To try your own service, use `simulated.Client`, which changes its bytes between reads and counts the fetches of each.

demo/ is an upload service, beside a careless one that the client fools. Build it with `stet build demo/main.stet -o tmp/demo`.

## What's proved
These hold for any bytes that the client supplies, and any series of calls, including calls that fail. proved.stet states the main ones.
- No byte is fetched twice in a request, and none is fetched from outside it.
- A byte is saved as it was fetched, and keeps that value until the next request, which starts with nothing saved.
- Two reads agree about the bytes that they share, and so does a payload that's later copied by `stream_into`.
- `part` and `rest` succeed exactly when they stay inside their view. `follow` stays inside its base, and uses the same offset and count that any earlier read of those fields gave.
- `with_bytes`, `stream` and `stream_into` fetch only bytes of the view that they're given. If the Reader refuses one, it has fetched nothing and changed nothing.
- Beginning a request, reading it and streaming it never allocate, unless your provider or closure does.

Calls that take a closure are proved for the closures in this package, and yours mustn't fetch from `Memory` itself.

## What's only tested
The proofs would also hold for a Reader that refused every read. These are tested, by comparing it with a plain version under a client that scrambles its memory (tests/model.tests):
- A call is refused only if it has to be, and with the right failure.
- A read of a number stays inside its record, and fetches only its own bytes. Each is one call of `with_bytes`.
- A stream delivers the payload's bytes in order, and `stream`'s chunks agree with the saved fields.
- No call panics or hangs. The indexes into the scratch space are checked at run time.

test/hosts.sh also races the demo's service against another process, on real shared memory.

## Speed
These are the best times of bench/main.stet on one x86-64 core, from a build by `stet build bench/main.stet -o tmp/bench`.

| Work | Time |
|-|-:|
| Beginning a request and reading 8 fields | 60 ns |
| Reading a saved field again | 5 ns |
| Following 32 links, and reading what they point to | 2 µs, or 0.7 µs if their table is saved first |
| Copying a whole request of 64 KiB, for comparison | 1.5 µs |
| Streaming 256 MiB | 18 ms, the same as a plain copy |

A first read below bytes that are already saved has to move them, so a request's worst case grows with the square of its limits. Filling 4 KiB backward a byte at a time takes 0.1 ms, and filling 64 KiB in random order, with no limit on ranges, about 0.3 s. So keep the limits near what your requests need, and stream what's large.
