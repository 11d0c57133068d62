# Notes

## Rules that must always hold

1. As a department head, I never see, count, copy or change another department's members or calls, or a minor's. That goes for every search and page of mine.
2. Nobody but the set teacher sees a minor's row or name, or can tell from a reply that there is one.
3. As the set teacher, I see every minor who is called on the day.
4. A minor is never called before their required rest after the previous day's wrap has ended.
5. A call time is the general call plus the call's offset.
6. A time is written as HH:MM, with hours past 24 after midnight, and reads back as the same minutes.
7. Any two calls of one minor are at least that minor's rest apart, in real minutes.
8. Removing a day that has begun, or moving it to another date, never shortens a rest that is still running.
9. Whenever I read a member's call, it shows exactly how far it cuts into their turnaround.
10. A member has at most one call on a day.
11. A move never loses or doubles a call, and leaves none on the old date.
12. A refused move changes nothing.
13. A repeat under a live key never undoes a later change to a day or a call.
14. A move that's accepted could be undone at that same moment.
15. A start that's refused for its settings replaces neither the office nor the teacher.

## Other rules

- A production office keeps the days, the departments and the heads' accounts, and sees no minors.
- The service doesn't know anyone's age. A minor is whoever is on the teacher's roll, so a head mustn't enter one as crew.
- The office's account and the teacher's can't read crew lists or crew calls. The office can't make, change or remove the teacher's.
- The office chooses a head's first password, and can make itself a head's account, so it can reach any crew's calls that way.
- If `OFFICE_NAME` or `TEACHER_NAME` isn't set, that post stays as it is, even if nobody holds it.
- A start that's refused, as for a name, a password, its `HOST` or a port that's in use, uses up neither new name. Its error names one post at most, even if both are wrong.
- A head has one department, and a department may have several heads. Its crew list and its calls stay when a head is removed. A head who loses their password is removed and added again.
- Another department's call or member gets the same 404 as an unknown one. A route for another kind of caller gets 403, whether or not its row exists.
- A wrap can't be before its day's general call.
- An offset that would put a call before 00:00 or after 99:59 gets 400. A general call that would do that to even one crew call gets 409, and no other change does. The office isn't told whose it is, and a wrap sent in the same request isn't saved.
- Members' names may repeat. A turnaround is from 1 to 10,080 minutes, and has no default.
- A new call has either a `name` or a `crew_id`, and a null counts as left out. One that's wrong in several ways gets the first of 400 for its body, 404 for the day or the member, `full`, 400 for its time and `already_called`.
- A member's call always has their current name, but keeps the role that it was made with. Patching its `name`, even to the same one, or any call's `crew_id` gets 400.
- Removing a member turns their calls into calls by name. A call by name is never a member's, even if the names match, so it isn't copied and starts no turnaround.
- A copy gives each member who's called on `from`, and not yet on the day, a call with the same role, location and offset. The department's other calls on `from` are skipped, and can't cause a refusal.
- A refused copy copies nothing. It gets the first of 400 for equal dates, 404 for either day, `full`, and 400 for a time before 00:00 or after 99:59.
- A member finishes a day at its wrap, or at their own call if that's later. A call's turnaround starts at their latest finish among the earlier dates on which they're called, and counts real minutes.
- `short_by_minutes` follows every change to a day, a call or a member, on past days too. A short call is never refused or moved, and blocks no change.
- The teacher gives each minor's rest, since it differs by age and place.
- A rest starts at the day's wrap, whether or not that minor worked on the day. Every earlier shooting day counts, even across days off, and the latest wrap decides.
- No change to a day or to a rest is refused because of a minor's call. One that it would put in the rest or before 00:00 is held until the first minute that's allowed, and one after the wrap has no time.
- A minor's call that's wrong in several ways gets the first of 400, `still_resting` and `after_wrap`. `still_resting` gives the earliest offset, unless the rest lasts past the wrap.
- A held call goes back to its planned offset once that's allowed again.
- A minor has at most one call on a day, and a change to their rest applies to all days, past ones too.
- A day begins at its general call, even if someone is called earlier. So one with a 07:00 general call can be removed at 06:30, though a minor came at 05:00, and no rest then follows from it.
- Removing a day removes all of its calls, and its wrap no longer counts toward a rest or a turnaround. Removing a minor removes their calls.
- A moved day keeps its times and its clock, and each of its calls keeps its id, its details and its planned offset. Held calls and `short_by_minutes` follow the new dates, on every day. A move adds no day, so it's never refused as `full`.
- A move that's wrong in several ways gets the first of 400 for its `to`, 404 for the day, `date_taken`, `day_begun` and `date_passed`. It gets `day_begun` just when removing the day would, whatever the new date is.
- A day that has begun can't be moved, until seven days after its wrap. One that's rained off after its general call is given its real wrap, and set up again by hand.
- A move gets `date_passed` if the day would then be between its general call and seven days after its wrap, whether or not there are minors. A day may be moved further into the past than that, and may be set on any date.
- A retry isn't a read. A repeat under an `Idempotency-Key` gets the first reply, so a call's date, time, name and `short_by_minutes` are as they were then, and so are a day's times. Every `GET` is current.
- A key lasts a day, and then counts as new. A refused request doesn't use it up. If the first reply was a call, a member or a minor that has since been removed, a repeat gets 409 `already_done`.
- The teacher's `PUT` of a call is the exception. With a key, it shows that minor's call on that date as it now stands, even the first time. If there's none, as when the day has been moved, it gets 409 `already_done`.
- `role` and `location` match exactly. `search` matches any part of a name, a role or a location. It ignores case in every alphabet, by Unicode's simple case folding, so ß isn't ss, and Turkish İ and ı aren't i. An accented letter matches however it was typed, but only with the same accents, even as a search's last letter. Texts come back as they were typed.
- Calls at the same time are in the order of their names, which may go by bytes, with Z before a.
- A session ends 30 days after its sign-in, however much it's used. An account has up to 20, and one more ends the one that was used longest ago.
- A shoot may have 10,000 days and 2,000 minors, and a department 2,000 members, and 10,000 calls on a day. Past that, the reply is 409 `full`. A crew member's, minor's or department's name, a role or a location has up to 200 characters, and a rest is from a minute to a week. A date in year 0000 gets 400.
- A text with a NUL is never saved. It gets 400, but another of the request's refusals may come before that one, whatever order is given above.
