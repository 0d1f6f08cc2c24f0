# Reviews

## 2027-01-09, of 51850f6
One bug, of speed. I found no wrong answer, second fetch or panic.

### Bug: a walk takes minutes if a large table is saved above its records
**Input.** A request has 1,000,000 records of 16 bytes, and then a table of names of 2 MiB, much as an ELF file has its symbols and then their names. The records share the names, so the table can't be given back. `Limits.bytes` is 2 MiB + 16, and the other limits are the defaults. Save the table. Then, for each record in turn, read its be32 at 0 and its be16 at 8, and give the record back.

**The right answer** is a fraction of a second, as it is when the same table lies before the records. README.md does say that saved bytes get moved. But it also says that "a walk that saves one record at a time has nothing to move", and that the worst case "grows with the square of its limits", giving 10 s for limits of 16 MiB. This walk saves one record at a time, and no limit bounds its time, since the client chooses the number of records and where the table lies.

**What it did.** The numbers were right, and it took 123 s. These times are from `stet build`, with a provider that only copies.

| Saved before the walk | Records | Time |
|-|-:|-:|
| A table of 2 MiB, before the records | 1,000,000 | 0.03 s |
| The same table, after them | 1,000,000 | 123 s |
| The same table, after them | 100,000 | 12 s |
| A table of 4,000 bytes after them, with the default limits | 1,000,000 | 0.13 s |
| The whole batch, with a limit of 16 MiB, walked backward | 1,048,576 | 0.03 s |
| The same, walked forward | 1,048,576 | stopped after 270 s |

### For the owner to decide
README.md or NOTES.md gives the rule behind each of these. I tried each, with the default limits unless it says otherwise.
1. **Streaming can stop a walk.** After 16 separate payloads, giving back a first record that touches none fails with `out_of_scratch(payloads)`. If each record streams 16 separate fields, the second record fails. If each streams one payload that lies elsewhere, with padding between those, the 16th fails. The ticket lets giving back count against this limit, but NOTES.md's rule 11 doesn't mention these cases.
2. **Padding that isn't given back stops a walk** at the 17th record. A service would pass its tests on small batches.
3. **A byte that's given back is refused, even if it was never read.** If two records link to one name, and the name is given back with the first, the second fails with `already_streamed`. This is NOTES.md's open question.
4. **Two failures' texts mislead.** Reading a byte that was given back says "a payload that has already been streamed", though nothing was. Joining more pieces than the room holds says "a payload is larger than its destination".
5. **Giving back one view over many payloads is slow.** With `Limits.payloads` raised to match, it took 1.8 s over 65,536 and 52 s over 262,144. Joining and streaming 1,048,576 separate pieces takes 0.2 s.

A new Reader also took another Reader's view, and read from its own request. The owner has already settled that.

### What I tried
All of it ran in a separate project that imports the package, and none of it is committed.
- 24 million random calls against a model of my own, in an optimized build, under clients that invert and scramble. They mixed every read, link, stream and give-back, on views and on narrowed messages of up to 48 pieces, with limits from 0 up, sinks that fail and a reused Reader. Every byte, failure, `used` and count of fetches agreed.
- Walks after a header, with a streamed body in each record, and with all 64 ranges used by each record.
- Offsets and sizes at both ends of i128, and a link of 2^56 items of 2^56 bytes.
- Messages of 1,048,576 pieces that were ascending, descending, identical, overlapping, interleaved or mostly empty. None took over 0.6 s.
- Copying a Reader, using it inside its own closure, and reusing a room whose message is still needed. The compiler refuses each.
- README.md's three examples, the demo and the benchmark.

## 2027-01-09, of 3a082d7
A second look at the same code, where the first didn't go: other targets, providers in other languages, and the times of requests that give nothing back. I found one more bug of speed, and no wrong answer, second fetch or panic. The bug above is still open.

### Bug: names that are laid out last to first take 100 s, where README.md warns of 10 s
**Input.** A request of 14.4 MB has a table of 600,000 links (an le32 offset and an le32 count), and then their names, of 16 bytes each. The client wrote the names from the end of its buffer down, so the first link points to the highest. `Limits.bytes` is 16 MiB, and the other limits are the defaults. Save the table. Then follow each link in turn, and read its name by `with_bytes`. Nothing is given back, and at most two ranges are in use.

**The right answer** is a fraction of a second, as it is for the same names in the other order. README.md does say that this order is quadratic, but the cost that it gives is 10 s, for "limits of 16 MiB and 65,536 ranges". This request has the same limit on bytes and only 64 ranges, comes from an honest client, and takes ten times that. Someone who chooses limits by that figure is misled. Unlike the bug above, it needs no `give_back`, so a fix for that one should be timed on this too.

**What it did.** The names were right, and it took 100 s. These times are from `stet build`, with a provider that only copies.

| The names lie | Links | Time |
|-|-:|-:|
| First to last | 600,000 | 0.02 s |
| Last to first | 600,000 | 100 s |
| Last to first | 100,000 | 1.5 s |
| Last to first, and the whole request is saved first | 600,000 | 0.02 s |

### For the owner to decide
1. **An importer can't provide `Memory` from C as hosts/ does.** README.md points to hosts/race.c for real shared memory. After its `stet add`, an export like the one in hosts/service.stet fails to build with `no-provider`, since no host may provide the port of a package that isn't trusted. It builds if the service declares a port of its own and forwards `Memory` to that, or marks the package `trusted`. README.md mentions neither, and test/hosts.sh builds inside the package, where the rule doesn't apply.
2. **Streaming a message in two calls is far slower than in one.** Cut a request into pieces of 16 bytes, shuffle and join them, and raise `Limits.payloads` to match. With 1,048,576 pieces, `stream_message_into` takes 0.3 s for all of it, and 60 s for its two halves. With 65,536, that's 0.02 s and 0.15 s. README.md says that each new payload moves those above it, but gives no time for that.
3. **The simulated client doesn't know where a request ends.** Read a byte, `write` a new value there, begin again and read it. Both reads are right, but `bytes_fetched_again` is 1, and `as_seen` has the old value. So a test that reuses a buffer blames a correct service.

### What I tried
All of it ran in a separate project that imports the package, and none of it is committed.
- 257,223 random calls against a model of my own, through libraries built for JavaScript, Wasm and Python. They mixed views, links, messages, failing sinks and giving back. With the host as the provider, every answer, failure, `used` and fetched position agreed. The answers also agreed for requests at the end of 2^56 bytes, and in JavaScript and Wasm for those that straddle 2^31, 2^32, 2^53 and 2^55.
- A provider that throws below a saved field, in all three, and one that returns too few bytes, in Python. The Reader's handle is closed, so bytes that were half moved can't be read. A Python provider that calls its own Reader is refused, and the outer read is right.
- Four Python threads on one Reader, over bytes that change at every fetch. Each byte was fetched once, and all of their reads agreed.
- Copying a Reader through `Frozen` or `List.filled`, editing it from a task, forging or decoding a view, keeping `with_bytes`'s slice, writing to a stream's buffer from its sink, and using the private scratch module. The compiler refuses each.
- A sink that sleeps, a message of 65,536 pieces whose links lie after them (0.7 s to read), and the scrambling client with extreme seeds and 0 to 2 bytes.
