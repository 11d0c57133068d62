# Notes

## Rules that must always hold

1. As a department head, I never see, count, copy or change another department's members or calls, or a minor's. That goes for every search and page of mine.
2. Nobody but the set teacher sees a minor's row or name, or can tell from a reply that there is one.
3. As the set teacher, I see every minor who is called on the day.
4. A minor is never called before their required rest after the previous day's wrap has ended.
5. A call time is the general call plus the call's offset.
6. A time is written as HH:MM, with hours past 24 after midnight, and reads back as the same minutes.
7. Any two calls of one minor are at least that minor's rest apart, in real minutes.
8. Removing a day that has begun, or moving it to another date, never shortens a rest that is still running.
9. Whenever I read a member's call, it shows exactly how far it cuts into their turnaround.
10. A member has at most one call on a day.
11. A move never loses or doubles a call, and leaves none on the old date.
12. A refused move changes nothing.
13. A repeat under a live key never undoes a later change to a day or a call.
14. A move that's accepted could be undone at that same moment.
15. A start that's refused for its settings replaces neither the office nor the teacher.

## Other rules

These are the ones that neither SPEC.md nor README.md gives.

### Accounts

- A route for another kind of caller gets 403, whether or not its row exists. So neither the office's account nor the teacher's reads a crew's members or calls. Another department's call or member gets the same 404 as an unknown one.
- A head has one department, and a department may have several heads. Its members and its calls stay when a head is removed. A head who loses their password is removed and added again.
- If `OFFICE_NAME` or `TEACHER_NAME` isn't set, that post stays as it is, even if nobody holds it. A refused start's error names one post at most, even if both are wrong.
- A session ends 30 days after its sign-in, however much it's used. An account has up to 20, and one more ends the one that was used longest ago.

### Days

- A wrap can't be before its day's general call.
- An offset that would put a call before 00:00 or after 99:59 gets 400. A general call that would do that to even one crew call gets 409. The office isn't told whose it is, and a wrap sent in the same request isn't saved.
- Removing a day removes all of its calls, and its wrap no longer counts toward a rest or a turnaround.
- A moved day keeps its times and its clock, and each of its calls keeps its id, its details and its planned offset. It may be moved into the past, so long as it wouldn't be locked there.

### Calls

- A new crew call has either a `name` or a `crew_id`, and a null counts as left out.
- A member's call always has their current name, but keeps the role that it was made with. Patching its `name`, even to the same one, or any call's `crew_id` gets 400.
- Members' names may repeat. Removing a member turns their calls into calls by name. A call by name is never a member's, even if the names match, so it starts no turnaround.
- A refused copy copies nothing, and a call that it skips can't cause a refusal.
- A search uses Unicode's simple case folding, so ß isn't ss, and Turkish İ and ı aren't i. Accents count even on its last letter. Texts come back as they were typed.
- Calls at the same time are in the order of their names, which may go by bytes, with Z before a.
- A minor has at most one call on a day, and their calls go when they're removed. A change to their rest applies to all days, past ones too.
- No change to a day or to a rest is refused because of a minor's call. A call that it would put before 00:00 is held, like one in the rest.
- `still_resting` gives the earliest offset, unless the rest lasts past the wrap.

### Which refusal comes first

A request that's wrong in several ways gets the first of these that applies.

| Request | Refusals |
|-|-|
| A move | 400 for its `to`, 404 for the day, `date_taken`, `day_begun`, `date_passed` |
| A new crew call | 400 for its body, 404 for the day or the member, `full`, 400 for its time, `already_called` |
| A copy | 400 for equal dates, 404 for either day, `full`, 400 for a call's time |
| A minor's call | 400, `still_resting`, `after_wrap` |

A text with a NUL is never saved. It gets 400, but any of the others may come before that one.

### Sizes

- A shoot may have 10,000 days and 2,000 minors, and a department 2,000 members, and 10,000 calls on a day. Past that, the reply is 409 `full`. A move adds no day, so it never gets that.
- A crew member's, minor's or department's name, a role or a location has up to 200 characters.
- A rest or a turnaround is from 1 to 10,080 minutes, which is a week, and has no default.
- A date in year 0000 gets 400.
