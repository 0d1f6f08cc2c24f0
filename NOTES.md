# Notes

## Open questions
None.

## Rules that must always hold
1. No shared byte is fetched twice during a request, whether it's read as a field or streamed, even where a message's pieces overlap or a view has been given back.
2. Whatever I read agrees with everything else that I've read of that place in that request, whatever the client does meanwhile. That holds through any view, payload or message, and a message reads as its pieces laid end to end.
3. The offset that was checked is the offset that's followed, so nothing outside the request, or outside the record that I named, is ever read.
4. Only the bytes that I asked for are copied, and none from between a message's pieces.
5. A call is taken or refused whole, and one whose bytes fit the limits is never refused for lack of space. A refused call fetches nothing, delivers nothing and changes nothing, so I can go on reading what fits. The exceptions are `begin`, as rule 6 says, and a link that leads outside its base, whose fields stay saved.
6. One request never sees the bytes of another. Once `begin` has been called again, whether or not it succeeded, no earlier view or message reads a byte.
7. Giving back a view frees exactly its saved bytes, and every saved byte outside it keeps its value.
8. With the default limits, I can walk any number of records that lie end to end, forward or backward, giving each back before the next. That holds whichever of their fields I read, so long as one record's reads fit.
9. With the default number of ranges, the time of such a walk, or of reading names that lie end to end, grows in step with the request's size. That holds forward or backward, wherever a saved table lies, and whether or not the records were saved first.

## Other rules
- An empty read or payload counts against no limit.
- A view of an earlier request is refused even if it's empty or a link's base. Such a view or message can still be narrowed, but its parts are refused too.
- Empty pieces count against a room's capacity, and joining no pieces is refused while no request is open.
- If a sink fails, all of its payload counts as streamed, even the part that it never got.
- A simulated client's `write` doesn't change what `as_seen` gives for a byte until that byte is first fetched, or `start_request` is called.
- If several failures apply to a call, it gives the first in this order, whichever field or piece they come from:
  - A read or a stream: `out_of_bounds`, `wrong_request`, `too_large`, `already_streamed`, the limit on bytes, and the limit on ranges or payloads.
  - `follow`: `wrong_request` for its record or its base, `out_of_bounds` for a field outside its record, `already_streamed`, the limit on bytes, and the limit on ranges.
  - `join`: `wrong_request`, and `too_large`.
  - `give_back`: `wrong_request`, the limit on ranges, and the limit on payloads.
