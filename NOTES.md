# Notes

## Open questions about the spec

- **Has a day begun once a minor's earlier call has come?** Not until its general call. So a day with a 07:00 general call can be removed at 06:30, though a minor came at 05:00, and no rest then follows from it. Going by her call would tell the office that there's a minor. The alternative is to keep every day from its 00:00.

## Rules that must always hold

1. As a department head, I see and change only my own crew's calls. No search, count or page of mine shows another department's.
2. Nobody but the set teacher sees a minor's row or name, or can tell from a reply that there is one.
3. As the set teacher, I see every minor who is called on the day.
4. A minor is never called before their required rest after the previous day's wrap has ended.
5. A call time is the general call plus the call's offset.
6. A time is written as HH:MM, with hours past 24 after midnight, and reads back as the same minutes.
7. Any two calls of one minor are at least that minor's rest apart, in real minutes.
8. Removing a day that has begun never shortens a rest that is still running.

## Other rules

- A production office keeps the days, the departments and the heads' accounts, and sees no minors.
- The service doesn't know anyone's age. A minor is whoever is on the teacher's roll, so a head mustn't enter one as crew.
- The office's account and the teacher's can't read crew calls. The office can't make, change or remove the teacher's.
- The office chooses a head's first password, and can make itself a head's account, so it can reach any crew's calls that way.
- If `OFFICE_NAME` or `TEACHER_NAME` isn't set, that post stays as it is, even if nobody holds it.
- A head has one department, and a department may have several heads. Its calls stay when a head is removed. A head who loses their password is removed and added again.
- Another department's call gets 404. A route for another kind of caller gets 403, whether or not its row exists.
- A wrap can't be before its day's general call.
- An offset that would put a call before 00:00 or after 99:59 gets 400. A general call that would do that to even one crew call gets 409. The office isn't told whose it is, and a wrap sent in the same request isn't saved.
- The teacher gives each minor's rest, since it differs by age and place.
- A rest starts at the day's wrap, whether or not that minor worked on the day. Every earlier shooting day counts, even across days off, and the latest wrap decides.
- No change to a day or to a rest is refused because of a minor's call. One that it would put in the rest or before 00:00 is held until the first minute that's allowed, and one after the wrap has no time.
- A minor's call that's wrong in several ways gets the first of 400, `still_resting` and `after_wrap`. `still_resting` gives the earliest offset, unless the rest lasts past the wrap.
- A held call goes back to its planned offset once that's allowed again.
- A minor has at most one call on a day, and a change to their rest applies to all days, past ones too.
- Removing a day removes all of its calls, and its wrap no longer counts toward a rest. Removing a minor removes their calls.
- `role` and `location` match exactly. `search` matches any part of a name, a role or a location, and ignores the case of ASCII letters. Calls at the same time are in the order of their names, which may go by bytes, with Z before a.
- A session ends 30 days after its sign-in, however much it's used. An account has up to 20, and one more ends the one that was used longest ago.
- A shoot may have 10,000 days and 2,000 minors, and a department 10,000 calls on a day. Past that, the reply is 409 `full`. A crew member's, minor's or department's name, a role or a location has up to 200 characters, and a rest is from a minute to a week. A text with a NUL gets 400, and so does a date in year 0000.
