# Notes

## Open questions
None.

## Rules that must always hold
1. No shared byte is fetched twice during a request, whether it's read as a field or streamed, even where a message's pieces overlap or a view has been given back.
2. Whatever I read agrees with everything else that I've read in that request, even where fields and payloads overlap, and whatever the client does meanwhile.
3. The offset that was checked is the offset that's followed, so nothing outside the request, or outside the record that I named, is ever read.
4. Only the bytes that I asked for are copied, and none from between a message's pieces.
5. Running out of scratch space fails cleanly: the call fetches nothing and changes nothing. A call whose bytes fit the limits is never refused for lack of space.
6. One request never sees the bytes of another.
7. Once `begin` has been called again, whether or not it succeeded, no earlier view or message reads a byte.
8. A message reads as its pieces laid end to end. Each byte agrees with every other read of its place, through any view or message.
9. A call on a message is taken or refused whole. A refused call fetches nothing, delivers nothing and changes nothing, except when a link leads outside its base.
10. Giving back a view frees exactly its saved bytes, and every saved byte outside it keeps its value. If it's refused, nothing changes.
11. With the default limits, I can walk any number of records that lie end to end, forward or backward, giving each back before the next. That holds whichever of their fields I read, so long as one record's reads fit.
12. With the default number of ranges, the time of such a walk, or of reading names that lie end to end, grows in step with the request's size. That holds forward or backward, wherever a saved table lies, and whether or not the records were saved first.

## Other rules
- Running out of scratch space fails the call. A service that catches the failure may go on reading what fits.
- A byte that was streamed without being saved, or is in a view that was given back, is refused for the rest of the request, to reads and payloads alike. That includes a byte of the view that was never read.
- Each separate payload, and each gap that a walk leaves, counts against `Limits.payloads`, and so may stop a walk.
- Each Reader keeps the rules by itself, and needn't notice another Reader's view. It takes no id and needs no access but `Memory`.
- While no request is open, every view and message is refused, even another Reader's, and so is joining no pieces.
- Ranges that touch count as one against `Limits.ranges`, and payloads that touch as one against `Limits.payloads`. An empty read or payload counts for nothing.
- A call on a message is one read or one payload. The limits are judged on the places in the shared memory that would be saved or streamed once all of it is done, so a byte in two pieces counts once.
- A payload that holds the same unsaved byte twice is refused with `already_streamed`. It can be read or saved, and streams once that byte is saved.
- Joining fetches nothing and uses no scratch space. It fails with `wrong_request`, and otherwise with `too_large` if there are more pieces than the room holds, counting empty ones, or the sizes add up to more than 2^56. A join that's refused leaves its room's last message as it was.
- Giving back fetches nothing and allocates nothing. The view counts as a payload, and needs one more range if it cuts a saved range in two. Giving back an empty view, or the same view again, always succeeds in the open request.
- If several failures apply to giving back, the order is `wrong_request`, the limit on ranges, and the limit on payloads.
- If several failures apply to a read or a stream, the order is `out_of_bounds`, `wrong_request`, `too_large`, `already_streamed`, the limit on bytes, and the limit on ranges or payloads, whichever piece of a message they come from.
- If several apply to `follow`, the order is `wrong_request` for its record or its base, `out_of_bounds` for a field outside its record, `already_streamed`, the limit on bytes, and the limit on ranges, whichever field they come from.
- If a sink fails, all of its payload counts as streamed, even the part that it never got.
- A view or a message of an earlier request is refused, even if it's empty or a link's base. It can still be narrowed, but its parts are refused too.
- A simulated client's `write` never changes what `as_seen` gives for a byte until that byte is first fetched, or `start_request` is called.
- A fetch can't fail, so the shared memory mustn't shrink or be unmapped during a request.
