# readonce
readonce is a Stet package for a service that reads requests from memory that their sender can still change. If such a service checks a length and then reads it again, it may get another value. This package's `Reader` saves each byte when it's first used and answers later reads from the saved copy, so what was checked stays true. It copies only the bytes that you ask for, into scratch space of a fixed size, and streams bulk payloads once without saving them.

## Reading a request
Make a project and add the package to it. `PATH/TO/readonce` is the folder that holds this page.

```sh
stet new hello tool empty
cd hello
stet add PATH/TO/readonce local/readonce
```

Replace its src/main.stet with this service, which checks the size of a request's name, reads the name and streams the payload:

```stet
// src/main.stet

import local/readonce { Link, Memory, Reader }
import local/readonce/simulated { Client }

// A request starts with its name's offset and size, a byte each. Its payload starts at byte 8.
const name_link = Link { offset: :u8(0), count: :u8(1) }

data NameTooLong {}

fn serve(edit reader: Reader, at: Int, size: Int) {
  request = reader.begin(at, size)
  if reader.u8(request, 1) > 4 { fail NameTooLong {} }

  // This reads the size again, and gets the one that was just checked.
  name = reader.follow(request, name_link, request)
  Console.print(reader.with_bytes(name, bytes => bytes.utf8_lossy()))

  var buffer = [u8(0); 4096]
  reader.stream(request.rest(8), edit buffer, chunk => Console.print("{chunk.size} bytes"))
}

fn main() {
  var reader = Reader.new()

  // This client inverts each byte as soon as it has been fetched.
  with Memory = Client(concat([[u8(2), 3], "log...payload"]), :inverts) {
    serve(edit reader, 0, 15)
  }
}
```

Run it. It prints `log` and then `7 bytes`, although the client changed the name's size as soon as it had been checked.

```sh
stet run src/main.stet
```

That client is simulated. [Providing the memory](#providing-the-memory) shows how to use real shared memory.

## What you can rely on
**These rules are proved,** for any bytes that the client supplies and any series of calls:
- No byte is fetched twice in a request, and none is fetched that you didn't ask for.
- Any two reads in a request agree about the bytes that they share, so the offset that you checked is the one that's followed.
- Nothing is read from outside the request or the record that you name, and no request sees another's bytes.
- A read or a stream is refused only for the reasons that this page gives. One that runs out of scratch space has fetched nothing and changed nothing.

The proofs are about one Reader, so keep the same one for all of a client's requests. They don't cover your own closures, or the code that provides the memory. The failures' messages, the simulated client and a few details of streaming are only tested. Nothing about speed is proved, and **a client that chooses the order of your reads can make a request slow** if your limits are large. [What's proved](#whats-proved), [What's only tested](#whats-only-tested) and [Speed](#speed) have the details.

## The calls
A `View` says where a record, a field or a payload is, and holds no bytes. A `Reader` reads through it.

| Call | What it does |
|-|-|
| `Reader.new(limits)` | Allocates the scratch space: by default 4,096 bytes, in 64 ranges, and 16 payloads. |
| `reader.begin(at, size)` | Ends the last request, starts another, and returns a `View` of all of it. |
| `view.part(at, size)`, `view.rest(at)` | Narrows a view to a record or a field. Any integer type will do, and none can overflow the check. |
| `reader.u8(record, at)`, `le16`, `le32`, `le64`, `be16`, `be32`, `be64` | Reads a number. |
| `reader.follow(record, link, base)` | Reads a record's offset and count, and returns the part of `base` that they point to. |
| `reader.with_bytes(view, use)` | Lends a view's saved bytes as one slice. |
| `reader.save(view)` | Saves a whole record now, which is quicker than a field at a time. |
| `reader.stream(payload, edit buffer, sink)` | Passes a payload to `sink` in chunks, without saving it. |
| `reader.stream_into(payload, edit destination)` | Copies a payload straight to where it's going. |
| `reader.give_back(view)` | Frees the room of a record that you've finished with. |
| `reader.used()` | Says how much of each limit the request is using. |

`Limits.bytes` is how many different bytes may be saved at a time, and `Limits.ranges` is how many separate ranges those may form. `Limits.payloads` is how many separate payloads may be streamed. Ranges that touch or overlap count as one, and so do payloads.

A call fails with `:out_of_bounds`, `:out_of_scratch(limit)`, `:already_streamed`, `:too_large` or `:wrong_request`. **Read fields before you stream,** since a byte that was streamed without being saved can't be had again.

`follow` takes a link's offset and count as one read, so it saves both or neither. The limits are judged on what would be saved once both are: a byte that they share counts once, and a fixed number counts for nothing.

A call that's refused fetches nothing and changes nothing, with two exceptions:
- `begin` ends the last request even if it's refused. Until one succeeds, no request is open, so every view is refused and `used` gives zeros.
- A link that leads outside its base fails with `:out_of_bounds` after its fields have been read. They stay saved, since they can't be fetched again.

## Walking a batch
What you read keeps its room until the request ends, or until you give it back. To handle any number of records with the default limits, give each one back whole before you go on to the next, forward or backward. This example and the next one each run as the src/main.stet of the project above.

```stet
import local/readonce { Memory, Reader }
import local/readonce/simulated { Client }

// A request is a batch of records. Each starts with a byte that gives the size of the rest, which
// starts with an amount.
fn add_up(edit reader: Reader, at: Int, size: Int) -> i128 {
  var rest = reader.begin(at, size), total: i128 = 0
  while rest.size() > 0 {
    record = rest.part(0, 1 + Int(reader.u8(rest, 0)))
    total += reader.be16(record, 1)
    reader.give_back(record)
    rest = rest.rest(record.size())
  }

  total
}

fn main() {
  var reader = Reader.new()
  sent = concat([[u8(6), 0, 3], "note"]).repeat(100_000)
  with Memory = Client(sent, :inverts) {
    Console.print("{add_up(edit reader, 0, sent.size)}")  // Prints "300000".
  }
}
```

`give_back` takes any view of the open request, and fetches nothing. It frees just the saved bytes inside the view, and `used().bytes` drops by that many. For a message, give back its pieces.

**Read and stream all that you need of a view before you give it back.** For the rest of the request, a call that needs any of its bytes fails with `:already_streamed`, even if that byte was never read. That includes a byte that it shares with another record, or that a later link points to. Views and messages can still be narrowed, and a link that you've followed keeps its result.

| Limit | How giving back counts |
|-|-|
| `Limits.ranges` | Ranges inside the view are freed. Cutting one in two needs one more, or else fails with `:out_of_scratch(:ranges)`. |
| `Limits.payloads` | The view counts as a payload, even if none of it is saved, or else fails with `:out_of_scratch(:payloads)`. Views and payloads that touch count as one. |

If both apply, the failure names the ranges. Records that lie end to end touch, so a whole walk takes one payload, and leaves 15 of the default 16 for streaming. Give back padding and the records that you skip too, since each gap costs another. No limit refuses an empty view, or one that has or touches a byte that's been given back.

## Messages in several pieces
A client may send a message as a list of buffers, and cut it anywhere, even inside a number. Join their views into one `Message`, whose bytes are the pieces' bytes, end to end. Pieces may be empty, lie in any order, touch, overlap or repeat.

```stet
import local/readonce { Link, Memory, Reader, Room }
import local/readonce/simulated { Client }

// A request starts with its number of pieces, and then each one's offset and size, a byte each.
const piece_link = Link { offset: :u8(0), count: :u8(1) }
const max_pieces = 16

data TooManyPieces {}

fn serve(edit reader: Reader, edit room: Room, at: Int, size: Int) {
  request = reader.begin(at, size)
  count = Int(reader.u8(request, 0))
  if count > max_pieces { fail TooManyPieces {} }

  var pieces = [request; max_pieces]
  for index in 0..count {
    pieces[index] = reader.follow(request.part(1 + 2 * index, 2), piece_link, request)
  }

  reader.join(pieces[..count], edit room)
  message = room.message()

  // The message's header is its kind, in two bytes, and the rest is its payload.
  Console.print("kind {reader.message_be16(message, 0)}")
  var buffer = [u8(0); 4096]
  reader.stream_message(message.rest(2), edit buffer, chunk => Console.print(chunk.utf8_lossy()))
}

fn main() {
  var reader = Reader.new(), room = Room.new(max_pieces)

  // The header is cut in two, and the pieces lie in the opposite order.
  sent = concat([[u8(3), 15, 1, 10, 5, 7, 3], "ter", [u8(2)], "scat", [u8(1)]])
  with Memory = Client(sent, :inverts) {
    serve(edit reader, edit room, 0, sent.size)  // Prints "kind 258", and then "scatter".
  }
}
```

| Call | What it does |
|-|-|
| `Room.new(capacity)` | Allocates room for that many pieces, at 48 bytes each. It holds one message at a time. |
| `reader.join(pieces, edit room)` | Joins views of the open request, and fetches nothing. It fails with `:too_large` if there are more than the room holds, or they add up to more than 2^56 bytes. |
| `room.message()` | Returns the message. That borrows the room, so the compiler won't let you reuse a room whose message you still need. |
| `message.size()`, `message.part(at, size)`, `message.rest(at)` | Measures or narrows a message. Offsets count from its start. |
| `reader.message_u8(record, at)`, `message_le16` and so on | Reads a number, which may cross from piece to piece. |
| `reader.follow_from_message`, `follow_into_message`, `follow_between_messages` | Follows a link whose record is a message, whose base is, or both. The result is a part of the base. |
| `reader.save_message(message)` | Saves all of a message now. |
| `reader.read_message(message, edit destination)` | Saves it, and copies it to the start of `destination`. |
| `reader.stream_message(payload, edit buffer, sink)` | Passes it to `sink`, in chunks that fill the buffer across the pieces. |
| `reader.stream_message_into(payload, edit destination)` | Copies it straight to where it's going, without saving it. |

Each call is one read or one payload, and is taken or refused whole. The limits count places in the shared memory once all of the call is done, so a byte in two pieces counts once, and pieces that touch there count as one range or payload. Pieces that lie apart each need one, so **set `Limits.payloads` for as many as you accept.** A payload that holds the same unsaved byte twice fails with `:already_streamed`, and streams once that byte is saved. A message ends with its request.

## Providing the memory
Implement the `Memory` port, whose `size()` says how much is shared and whose `fetch(at, edit into)` copies bytes out. The Reader needs no other access. Keep the same provider for a whole request, and don't fetch from it yourself. A fetch can't fail, so the memory mustn't shrink or be unmapped during a request.

### From a host
Real shared memory usually belongs to a host, such as a C program that calls your service as a library. A host can't provide the port of a package that you've added, and the build fails with `no-provider`. So declare a port of your own for the host, and pass `Memory`'s calls on to it. The package needn't be trusted for that.

Start a project:

```sh
stet new service package empty
cd service
stet add PATH/TO/readonce local/readonce
```

Replace its service.stet with this:

```stet
// service.stet

import local/readonce { Memory, Reader }

// The host provides this.
pub port Host {
  size() -> Size
  fetch(at: Size, edit into: [u8])
}

type HostMemory {}

HostMemory is Memory {
  fn size(self) -> Size { Host.size() }
  fn fetch(self, at: Size, edit into: [u8]) { Host.fetch(at, edit into) }
}

pub type Service { reader: Reader }

export fn Service.new() -> Service { Service { reader: Reader.new() } }

// Returns a request's kind, which is the be16 at 1, or none if the request is refused.
export fn Service.kind(edit self, at: Int, size: Int) -> u16? {
  with Memory = HostMemory {} {
    @reader.be16(@reader.begin(at, size), 1) catch _ { none }
  }
}
```

Put the host beside it, in host.c:

```c
// host.c

#include "service.h"
#include <stdio.h>

// A real host would get this from mmap. It's volatile, so that the C compiler can't repeat a read.
static volatile uint8_t shared[] = {7, 8, 9, 10};

int64_t service_Host_size(void) { return sizeof shared; }

void service_Host_fetch(int64_t at, service_MutableBytes into) {
  for (size_t i = 0; i < into.size; i++) {
    into.data[i] = shared[at + i];
    printf("fetched byte %zu\n", (size_t)at + i);
  }
}

int main(void) {
  service_Service service;
  service_Service_new(&service);
  service_U16OrNone kind = service_Service_kind(&service, 0, sizeof shared);
  if (kind.is_some) printf("kind 0x%04x\n", kind.value);
  service_drop_Service(&service);
}
```

Build both, and run the host. It fetches bytes 1 and 2, and prints `kind 0x0809`.

```sh
stet build --lib c service.stet -o dist
cc -O2 -iquote dist host.c dist/service_rt.c dist/libservice.a -pthread -o dist/host
dist/host
```

hosts/ does the same for the demo's service, over `mmap`. To use it in your project, copy it and demo/uploads.stet, and change their `import readonce` to `import local/readonce`.

### In a test
To try your own service, use `simulated.Client`, which changes its bytes between reads and counts the fetches of each. It can't see `begin`, so if a test reuses its memory, `write` the next request and then call `start_request()` on the client. Its counts go to zero, and `as_seen()` starts again from the memory as it is then. Its bytes and its behavior carry on.

demo/ is an upload service, beside a careless one that the client fools. Build it with `stet build demo/main.stet -o tmp/demo`.

## What's proved
These hold for any bytes that the client supplies, and any series of calls, including calls that fail. The laws about whole requests are in laws/, and each call's own claims are in readonce.stet and messages.stet. `stet prove --thorough` proves them all.

### For views
- **Once.** No byte is fetched twice in a request, and none is fetched from outside it.
- **Stable.** Each byte that you read was fetched from its place during this request, and keeps that value until the next one, or until you give it back, after which it's refused. So two reads agree about the bytes that they share, and no request sees another's.
- **Streams.** `stream` passes on its whole payload in order, unless the sink fails, and `stream_into` copies all of it and writes nothing past it. Each byte is the saved one if there is one, and otherwise is just what was fetched.
- **In bounds.** `part` and `rest` succeed exactly when they stay inside their view. A number lies inside its record. `follow` stays inside its base, and uses the same offset and count that any earlier read of those fields gave.
- **Only what you ask for.** A call fetches only bytes of the view, the number or the link's two fields that it's given.
- **Old views.** Each of the Reader's calls refuses a view once `begin` has been called again, whether or not that succeeded, and for the next 2^64 - 1 requests. After any `begin`, `used` gives zeros.
- **No needless refusal.** A read or a stream is refused exactly when it's out of bounds, has the wrong request's view, needs a byte that was streamed or given back, or wouldn't fit the limits or its destination, and its failure says which. The same goes for a link's two fields, taken as one read, and once they're read `follow` fails only if the link leads outside its base. `used` gives the true counts.
- **What fits is served.** You can save fields whose total size and number are within the limits, and then stream a payload if the limits allow one.
- **Clean failure.** A call that the Reader refuses has fetched nothing and changed neither the Reader nor your buffer. That includes every call that runs out of scratch space. There are two exceptions: `begin` has ended the last request, and a link that leads outside its base has had both of its fields saved.
- **No crash.** Narrowing a view never panics. Beginning a request, reading it, streaming it and giving it back never panic, hang or allocate.
- **Giving back.** It fetches nothing, frees exactly the view's saved bytes, and leaves every other saved byte with its value. It's refused exactly when the view is the wrong request's or a limit would be passed, as described above. Giving back the same view again, at any time in that request, succeeds and frees nothing.
- **Batches.** You can walk any number of records that lie end to end, forward or backward, saving fields of each and giving it back before the next. No call is refused, if the limits allow one payload, and each record's saved fields fit the limits after every read.

### For messages
**Once**, **Stable**, **Old views** and **Clean failure** hold for any mix of calls on views and messages, however the pieces overlap, and even for a message that's empty. These are proved too:
- **End to end.** A message is its pieces' bytes, in the order given, and `part` and `rest` succeed exactly when they stay inside it. Joining fetches nothing, leaves the Reader alone, and is refused exactly as described above, with its room unchanged.
- **The same bytes.** A number, or what `read_message` copies, is the bytes that are saved at its places, so it agrees with every other read of them. `read_message` and `stream_message_into` write nothing past the message's size.
- **Streams.** `stream_message` passes on its whole payload in order, unless the sink fails, and each chunk but the last fills the buffer. All of the payload counts as streamed either way. Each byte that's streamed is the saved one if there is one, and otherwise is just what was fetched.
- **Links.** A link's fields are saved both or neither. Its result is the part of its base that the saved values point to, and once they're saved it only fails if that's outside the base.
- **Only what you ask for.** A call fetches only bytes of the message, the number or the link's two fields that it's given, and none from between the pieces.
- **Whole or not at all.** A call is refused exactly when it's out of bounds, has the wrong request's message, doesn't fit its destination, needs a byte that was streamed or given back, would stream one twice, or would pass a limit once all of it is done. Its failure is the first of those that applies, except that a link's request is checked before its bounds.
- **No crash.** Joining, narrowing, reading and streaming a message never panic, hang or allocate.

### Where the proofs stop
- **What fits is served** and **Batches** are proved for a request that does nothing else, and reads its fields with `save`. A number is refused just when saving it would be. Anything else, such as a header or an earlier payload, shares the limits and may get a later call refused, as **No needless refusal** and **Giving back** describe.
- **No crash** covers the calls that follow a successful `begin`. While no request is open, it's proved that no view or message is accepted, and tested that the refusal doesn't crash.
- Your provider and your closures are your own. They may panic, hang or allocate, and mustn't fetch from `Memory` themselves. Calls that take a closure are proved for the closures in this package, which include a sink that fails. If your closure fails with one of the package's errors, as `view.part` can, that isn't a refusal, and its bytes have been fetched.
- `stream` and `stream_message` panic if their buffer is empty and their payload isn't, which is checked at run time. `Reader.new` and `Room.new` may run out of memory.
- Each Reader keeps these rules by itself. Another Reader's view or message may be taken for one of its own, though it can't lead outside the request. So keep one Reader for all of a client's requests, since a new one may accept an old view.

Your own claims can build on the package's, as those in slow/importer.sh do. `must not panic` rejects calls of the Reader, because some run-time checks stay in its code. Put `claim never panics` on your function instead.

## What's only tested
- `stream`'s chunks fill its buffer. Neither it nor `stream_message` fetches any more once its sink has failed.
- A new Room's message is refused.
- Large walks, reads of names and messages don't take long, as [Speed](#speed) describes.
- `with_bytes` passes on its closure's failure, and keeps the bytes saved.
- The failures' messages name their causes, and the simulated client and the demo do as this page says.

`stet test --thorough --scripts` runs the tests. tests/view_model.tests and tests/message_model.tests also compare every call with a plain version, under a client that scrambles its memory. test/hosts.sh copies hosts/ to a new project, and races its service against another process, on real shared memory. test/readme.sh runs this page's examples and steps in new projects. test/importer.sh and slow/importer.sh add the package to a new project, and prove a service's claims there. Run the second by hand, since it's slow.

## Speed
None of this is proved. Each part says whether a test checks it, it was only measured, or it was worked out from the code.

### What a test checks
test/layouts.sh gives each of 79 large walks and reads of names a second of CPU time, which work that grew with the square of their size wouldn't meet. They go forward and backward, with a saved table before, between or after their records, and some are saved whole first. tests/large.tests joins, reads and streams 200,000 shuffled pieces, within a test's usual time limit. No other test is about time.

### What was only measured
These are the best times of bench/main.stet on one x86-64 core, from a build by `stet build bench/main.stet -o tmp/bench`.

| Work | Time |
|-|-:|
| Beginning a request and reading 8 fields | 58 ns |
| Reading a saved field again | 5 ns |
| Following 32 links, and reading what they point to | 1.9 µs, or 0.8 µs if their table is saved first |
| Following a link whose fields are saved | 9 ns, or 15 ns if the scratch space is nearly full |
| Reading two fields of a record in a batch, and giving it back | 27 ns |
| Copying a whole request of 64 KiB, for comparison | 1.4 µs |
| Streaming 256 MiB | 16 ms, the same as a plain copy |
| Joining and streaming 256 shuffled pieces of 4 KiB | 31 µs, beside 23 µs for a plain copy of 1 MiB |
| The same 1 MiB in 4,096 pieces, or in 65,536 | 0.32 ms, or 6.5 ms |
| Reading a message's saved field again | 40 ns, or 190 ns if it crosses pieces |

Of the requests in test/layouts.sh, a million records beside a table of 2 MiB took 0.1 s, and 600,000 names from last to first took 0.05 s.

### What was worked out
These rules come from reading the code. The tests above try them only at their own sizes.

**Walking records, or reading names, that lie end to end takes time in step with the request's size,** if you keep the default number of ranges. That holds forward or backward, wherever a saved table lies, and whether or not you saved them first.

Joining n pieces sorts them, so that and a call on all of them each take time that grows as n log n. A call that touches at most 16 pieces, as a number or a link always does, finds them in log n. One that touches more looks at all n, even on a narrow part.

### Orders that stay slow
**At worst, a request's time grows with its number of steps, times how much it holds.** That rule was worked out too. Each call is a step, and so is each separate range, payload or piece that it covers. What it holds is its saved bytes, its ranges, its payloads and the pieces of the message in use. That's because they're kept in order, so a step may have to move all of them. It happens when reads or views that you give back jump to and fro across much that's saved, and when you read, stream or give back among very many separate ranges or payloads.

These are the worst times that we measured, by bench/worst.stet, and no test checks them. Limits that aren't given are the defaults.

| Limits | Work | Time | Each step, once nearly full |
|-|-|-:|-:|
| The defaults | Filling the limit on bytes from both ends in turn, a byte at a time | 0.4 ms | 0.13 µs |
| 64 KiB | The same | 33 ms | 1 µs |
| 1 MiB | The same | 12 s | 19 µs |
| 16 MiB | The same, 16 bytes at a time | 334 s | 0.6 ms |
| 16 MiB and 65,536 ranges | The same, 16 bytes at a time | 385 s | 0.7 ms |
| 64 KiB and 65,536 ranges | Reading separate bytes from the top down | 3 s | 94 µs |
| 65,536 payloads | Streaming separate bytes from the top down, and then giving back one view over them all | 3.4 s, and then 3.5 s | |
| 262,144 payloads | The same | 60 s, and then 63 s | |
| 65,536 payloads and pieces | Streaming a shuffled message in parts of 17 pieces | 6.5 s | |

More steps take longer still. Filling 16 MiB a byte at a time is 16 times as many, so expect well over an hour, a figure that was worked out and not measured. And the limits don't bound the steps of a service that gives views back. If a client's offsets choose your order, keep the limits near what your requests need, limit how many records and links you accept, and stream what's large. Or `save` the whole area that the links point into first, since reading it again in any order is quick.

## Where things are
| Files | What they hold |
|-|-|
| readonce.stet, messages.stet, simulated.stet | The calls that you use, with their claims. |
| links/ | How a link's two fields are read, from a view and from a message. |
| scratch.stet, scratch_messages.stet | The record of what a request has fetched. Only this module fetches. |
| ranges.stet, packed.stet, places.stet | Its sets of ranges, its saved bytes, and the places of a message's pieces. |
| specs/ | The definitions that the calls' claims are written in. |
| proved.stet, laws/, proofs/ | The laws about whole requests, and the lemmas that proofs need. |
| tests/, test/, slow/, bench/ | The tests, the scripts that try a built or imported package, and the benchmarks. A module's own tests are beside it. |
