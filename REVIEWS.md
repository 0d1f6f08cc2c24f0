# Reviews

## 2027-01-09, of 51850f6
One bug, of speed. I found no wrong answer, second fetch or panic.

### Bug: a walk takes minutes if a large table is saved above its records
**Input.** A request has 1,000,000 records of 16 bytes, and then a table of names of 2 MiB, much as an ELF file has its symbols and then their names. The records share the names, so the table can't be given back. `Limits.bytes` is 2 MiB + 16, and the other limits are the defaults. Save the table. Then, for each record in turn, read its be32 at 0 and its be16 at 8, and give the record back.

**The right answer** is a fraction of a second, as it is when the same table lies before the records. README.md does say that saved bytes get moved. But it also says that "a walk that saves one record at a time has nothing to move", and that the worst case "grows with the square of its limits", giving 10 s for limits of 16 MiB. This walk saves one record at a time, and no limit bounds its time, since the client chooses the number of records and where the table lies.

**What it did.** The numbers were right, and it took 123 s. These times are from `stet build`, with a provider that only copies.

| Saved before the walk | Records | Time |
|-|-:|-:|
| A table of 2 MiB, before the records | 1,000,000 | 0.03 s |
| The same table, after them | 1,000,000 | 123 s |
| The same table, after them | 100,000 | 12 s |
| A table of 4,000 bytes after them, with the default limits | 1,000,000 | 0.13 s |
| The whole batch, with a limit of 16 MiB, walked backward | 1,048,576 | 0.03 s |
| The same, walked forward | 1,048,576 | stopped after 270 s |

### For the owner to decide
README.md or NOTES.md gives the rule behind each of these. I tried each, with the default limits unless it says otherwise.
1. **Streaming can stop a walk.** After 16 separate payloads, giving back a first record that touches none fails with `out_of_scratch(payloads)`. If each record streams 16 separate fields, the second record fails. If each streams one payload that lies elsewhere, with padding between those, the 16th fails. The ticket lets giving back count against this limit, but NOTES.md's rule 11 doesn't mention these cases.
2. **Padding that isn't given back stops a walk** at the 17th record. A service would pass its tests on small batches.
3. **A byte that's given back is refused, even if it was never read.** If two records link to one name, and the name is given back with the first, the second fails with `already_streamed`. This is NOTES.md's open question.
4. **Two failures' texts mislead.** Reading a byte that was given back says "a payload that has already been streamed", though nothing was. Joining more pieces than the room holds says "a payload is larger than its destination".
5. **Giving back one view over many payloads is slow.** With `Limits.payloads` raised to match, it took 1.8 s over 65,536 and 52 s over 262,144. Joining and streaming 1,048,576 separate pieces takes 0.2 s.

A new Reader also took another Reader's view, and read from its own request. The owner has already settled that.

### What I tried
All of it ran in a separate project that imports the package, and none of it is committed.
- 24 million random calls against a model of my own, in an optimized build, under clients that invert and scramble. They mixed every read, link, stream and give-back, on views and on narrowed messages of up to 48 pieces, with limits from 0 up, sinks that fail and a reused Reader. Every byte, failure, `used` and count of fetches agreed.
- Walks after a header, with a streamed body in each record, and with all 64 ranges used by each record.
- Offsets and sizes at both ends of i128, and a link of 2^56 items of 2^56 bytes.
- Messages of 1,048,576 pieces that were ascending, descending, identical, overlapping, interleaved or mostly empty. None took over 0.6 s.
- Copying a Reader, using it inside its own closure, and reusing a room whose message is still needed. The compiler refuses each.
- README.md's three examples, the demo and the benchmark.
