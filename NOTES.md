# Notes

## Open questions
None.

## Rules that must always hold
1. No shared byte is fetched twice during a request, whether it's read as a field or streamed.
2. Whatever I read agrees with everything else that I've read in that request, even where fields and payloads overlap, and whatever the client does meanwhile.
3. The offset that was checked is the offset that's followed, so nothing outside the request, or outside the record that I named, is ever read.
4. Only the bytes that I asked for are copied.
5. Running out of scratch space fails cleanly: the call fetches nothing and changes nothing. A call whose bytes fit the limits is never refused for lack of space.
6. One request never sees the bytes of another.
7. Once `begin` has been called again, whether or not it succeeded, no earlier view reads a byte.

## Other rules
- Running out of scratch space fails the call. A service that catches the failure may go on reading what fits.
- A byte that was streamed without being saved is refused for the rest of the request, to reads and payloads alike.
- Each Reader keeps the rules by itself, and needn't notice another Reader's view. It takes no id and needs no access but `Memory`.
- While no request is open, every view is refused, even another Reader's.
- Ranges that touch count as one against `Limits.ranges`, and payloads that touch as one against `Limits.payloads`. An empty read or payload counts for nothing.
- If several failures apply to a read or a stream, the order is `out_of_bounds`, `wrong_request`, `too_large`, `already_streamed`, the limit on bytes, and the limit on ranges or payloads.
- If several apply to `follow`, the order is `wrong_request` for either view, `out_of_bounds` for a field outside its record, `already_streamed`, the limit on bytes, and the limit on ranges, whichever field they come from.
- If a sink fails, all of its payload counts as streamed, even the part that it never got.
- A view of an earlier request is refused, even as a link's base. It can still be narrowed, but its parts are refused too.
- A fetch can't fail, so the shared memory mustn't shrink or be unmapped during a request.
