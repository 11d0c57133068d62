# Reviews

## 2027-01-07, at 3e41515

I found one small bug, in the order of refusals. I saw no lost or doubled call, no wrong time, no row shown to the wrong caller, and no 500 or panic.

### What I tried

All of it was on the built server, with Postgres 15.

- 2,500 drawn steps against a model of my own, with moves, copies, removals, changes of clocks, and the longest rests and turnarounds. Every status, time, `short_by_minutes` and page agreed.
- The edges of times, offsets and dates. Odd names (`%`, `_`, quotes, control characters, 200 emoji) in filters, searches and pages of one.
- Each group of routes as a stranger, a head, the office and the teacher. Another head's call, cursor and idempotency key. Sessions after a new password, a removed head and a replaced teacher.
- 16 heads adding, copying and changing calls at once, also while the office set or moved the day. Lists that were read during moves were always whole, or 404.
- Killing a second copy of the server during a move, and retrying on the first with the same key. The day moved once, with all of its calls.
- 2,000 members copied over 150 days, with no request over a second. A day with 450,000 calls took 24 s to move.

### Bugs

1. **A body with a NUL gets another refusal before its 400.** Nothing is saved, so only the status is wrong. NOTES.md says that a text with a NUL gets 400, and that a 400 for the body comes first, for a crew call and for a minor's. So both of these should get 400.
   - With no day on 2027-03-09, a head sends `POST /days/2027-03-09/calls` with `{"name":"a\u0000","role":"r","location":"l","offset_minutes":0}`. It got 404.
   - 2027-05-01 and 05-02 are each 07:00 to 19:00, and Zoe's rest is 720. The teacher sends `PUT /days/2027-05-02/minors/:id` with `{"role":"a\u0000","location":"l","offset_minutes":-1}`. It got 409 `still_resting`.

### For the owner to decide

README.md or NOTES.md names each of these gaps, apart from the last. I saw each happen, and each could hurt a user. The first three were at 16:48 UTC on 01-07, with `utc_offset_minutes` 0. Zoe's rest is 720.

1. **A minor who has already come in loses her rest if the day is moved before its general call.** 01-07 is 22:00 to 28:00, and Zoe was called at 15:00. Her 03:00 call on 01-08 is held until 16:00. The office moves 01-07 to 01-20, which gets 200, and that call goes back to 03:00, with no warning. So she has no rest for any time on set after 15:00. NOTES.md gives a removal the same gap.
2. **A later general call gets round `day_begun`.** 01-07 is 07:00 to 16:30, Zoe was called at 07:00, and a move gets 409. The office sets the general call and the wrap to 23:00, as it might while waiting out rain, and the move then gets 200. The teacher can now call Zoe at 03:00 on 01-08, which is 90 minutes inside her rest, and was refused before.
3. **A day that's rained off after its general call can't be moved,** though rain is the ticket's reason for moves. That's the open question in NOTES.md. Likewise, a day that's moved to 01-02 by mistake for 02-01 can be neither moved back nor removed until a week after its wrap there. No warning comes first, and its calls are on the wrong date for that time.
4. **One crew call can keep a late wrap from being saved.** With a call at offset -400, a change from 07:00–19:00 to 06:00–25:00 gets 409. The old wrap stays, so the next day's minors aren't held. The reply doesn't say that the wrap wasn't saved, or whose call it is.
5. **The office can read any crew's calls,** by making itself a head's account in that department. The other heads aren't told.
6. **The time that a move takes shows the office that many minors are called.** On a day with no crew, the median was 3.5 to 4.5 ms with no minors, 5 ms with 30 and 61 ms with 1,900. I couldn't tell one minor from none.
7. **A repeat doesn't always get the first reply,** though README.md and NOTES.md say so. Once its call or member has been removed, it gets 409 `already_done`. And a key only lasts a day: with the stored key aged by 25 hours, a repeat of a call by name added a second call. Both are the server library's rules.

## 2027-01-07, at 59128f0

This one looks where the review above didn't. I found one more bug, a false refusal when two callers act at once. I saw no lost or doubled call, no row shown to the wrong caller, and no 500 or panic. The code hasn't changed, so that review's bug and gaps still stand.

### What I tried

All of it was on the built server, with Postgres 15.

- 64,000 mixed requests from 16 callers at once, with renames and removals of members, calls, minors and days. Then 200 races for each of 18 pairs, of the office's move, removal or change of a day against a head's or the teacher's change on it.
- Odd and lookalike account names, odd passwords, malformed patches, unknown fields, odd queries and paths, `HEAD`, and README.md's example.
- Damaged cursors, and cursors whose call was removed, renamed or moved between pages.
- One idempotency key on another day, with another body, after a refusal, in a new session, and 12 times at once.
- Cutting the database's connections during 2,289 new calls, with a retry of each 503. Each call was saved once.
- Starting with missing, swapped, taken and weak settings, and four copies appointing a new teacher at once.
- Upgrading a database from the first build, b4b9506. Its sessions, calls and keys still worked, and its day moved whole.
- Renaming and removing members, and the `short` filter, in a department with 300,000 calls. None took over 0.2 s.

### Bugs

1. **Moving or removing a day can get a false 409 if a head is removing one of its calls at that moment.**
   - Input: 2027-10-02 is 07:00 to 19:00, and 10-08 is free. A head has called Bo and Cy by name on 10-02, both at offset 0. At the same moment, the head sends `DELETE /calls/:id` for Cy, and the office sends `POST /days/2027-10-02/move` with `{"to":"2027-10-08"}`.
   - Right answer: 200, with Bo on 10-08. Both requests are allowed in either order. NOTES.md gives a move only the refusals 400, 404, `date_taken` and `day_begun`, and README.md says that a move to a free date, or a removal, is never refused for a day that hasn't begun.
   - What it did: the head got 204, and the office got 409 `{"error":"That would put a crew call before 00:00 or after 99:59."}`, though both calls were at 07:00. That happened in 8 of 200 tries, and in 37 of 200 with an `Idempotency-Key`. With `DELETE /days/2027-10-02` in place of the move, it got the same 409 for 204 in 4 of 200.
   - Bo stayed on 10-02, and the same request worked when it was sent again. But the reply gives the office no reason to try again, and blames a call that it can't see. None of the other 16 pairs got such a refusal.

### For the owner to decide

I saw each of these happen. The first two follow from rules in NOTES.md or README.md, and neither file warns of the last two.

1. **A member who's removed and added again loses their warnings, and can be called twice.** After a 25:30 wrap, Ada's 06:15 call is short by 315. Her head removes her by mistake, and adds her again. `short=true` then has `total` 0, and calling her at 06:15 gets 201, short by 0, beside her old call. Her old calls can't be made hers again.
2. **A search misses a name whose accented letter is in the other case.** `search=émile` doesn't find Émile, though `search=ÉMILE` does. Nor does José find a José whose accent was typed as a separate mark. A head could take them as not called.
3. **A late repeat of `PUT /days/:date` undoes the real wrap, even under its `Idempotency-Key`.** The office puts a wrap of 19:00 with a key, and then 25:30, which holds Zoe's 08:00 call on the next day until 13:30. A repeat of the first request gets 200, and she's back at 08:00. README.md only offers keys for POSTs, but NOTES.md's rule about a repeat names no routes, and this one takes the key and ignores it.
4. **A start that fails can still end the office's account.** With a good new `OFFICE_NAME` and a new `TEACHER_NAME` whose password is too weak, the server doesn't start, and its error names only the teacher's settings. But the old office already gets 401 on a copy that's still running, and the old settings no longer start a server. The new office name does, once the teacher's settings are mended.
