# Reviews

## 2027-01-07, at 3e41515

I found one small bug, in the order of refusals. I saw no lost or doubled call, no wrong time, no row shown to the wrong caller, and no 500 or panic.

### What I tried

All of it was on the built server, with Postgres 15.

- 2,500 drawn steps against a model of my own, with moves, copies, removals, changes of clocks, and the longest rests and turnarounds. Every status, time, `short_by_minutes` and page agreed.
- The edges of times, offsets and dates. Odd names (`%`, `_`, quotes, control characters, 200 emoji) in filters, searches and pages of one.
- Each group of routes as a stranger, a head, the office and the teacher. Another head's call, cursor and idempotency key. Sessions after a new password, a removed head and a replaced teacher.
- 16 heads adding, copying and changing calls at once, also while the office set or moved the day. Lists that were read during moves were always whole, or 404.
- Killing a second copy of the server during a move, and retrying on the first with the same key. The day moved once, with all of its calls.
- 2,000 members copied over 150 days, with no request over a second. A day with 450,000 calls took 24 s to move.

### Bugs

1. **A body with a NUL gets another refusal before its 400.** Nothing is saved, so only the status is wrong. NOTES.md says that a text with a NUL gets 400, and that a 400 for the body comes first, for a crew call and for a minor's. So both of these should get 400.
   - With no day on 2027-03-09, a head sends `POST /days/2027-03-09/calls` with `{"name":"a\u0000","role":"r","location":"l","offset_minutes":0}`. It got 404.
   - 2027-05-01 and 05-02 are each 07:00 to 19:00, and Zoe's rest is 720. The teacher sends `PUT /days/2027-05-02/minors/:id` with `{"role":"a\u0000","location":"l","offset_minutes":-1}`. It got 409 `still_resting`.

### For the owner to decide

README.md or NOTES.md names each of these gaps, apart from the last. I saw each happen, and each could hurt a user. The first three were at 16:48 UTC on 01-07, with `utc_offset_minutes` 0. Zoe's rest is 720.

1. **A minor who has already come in loses her rest if the day is moved before its general call.** 01-07 is 22:00 to 28:00, and Zoe was called at 15:00. Her 03:00 call on 01-08 is held until 16:00. The office moves 01-07 to 01-20, which gets 200, and that call goes back to 03:00, with no warning. So she has no rest for any time on set after 15:00. NOTES.md gives a removal the same gap.
2. **A later general call gets round `day_begun`.** 01-07 is 07:00 to 16:30, Zoe was called at 07:00, and a move gets 409. The office sets the general call and the wrap to 23:00, as it might while waiting out rain, and the move then gets 200. The teacher can now call Zoe at 03:00 on 01-08, which is 90 minutes inside her rest, and was refused before.
3. **A day that's rained off after its general call can't be moved,** though rain is the ticket's reason for moves. That's the open question in NOTES.md. Likewise, a day that's moved to 01-02 by mistake for 02-01 can be neither moved back nor removed until a week after its wrap there. No warning comes first, and its calls are on the wrong date for that time.
4. **One crew call can keep a late wrap from being saved.** With a call at offset -400, a change from 07:00–19:00 to 06:00–25:00 gets 409. The old wrap stays, so the next day's minors aren't held. The reply doesn't say that the wrap wasn't saved, or whose call it is.
5. **The office can read any crew's calls,** by making itself a head's account in that department. The other heads aren't told.
6. **The time that a move takes shows the office that many minors are called.** On a day with no crew, the median was 3.5 to 4.5 ms with no minors, 5 ms with 30 and 61 ms with 1,900. I couldn't tell one minor from none.
7. **A repeat doesn't always get the first reply,** though README.md and NOTES.md say so. Once its call or member has been removed, it gets 409 `already_done`. And a key only lasts a day: with the stored key aged by 25 hours, a repeat of a call by name added a second call. Both are the server library's rules.
