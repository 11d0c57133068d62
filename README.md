# Department Call Lists

This is an HTTP service, on Postgres, that keeps the calls for one film shoot. A *call* says when and where someone has to come to work on a shooting day. Three kinds of people use it.

- **The production office** keeps the shooting days, the departments and the heads' accounts.
- **A department head** keeps a list of their crew's *members*, and makes, copies, searches and sorts that crew's calls. They see no other department's.
- **The set teacher** keeps the performers who are minors, and their calls. Nobody else sees those.

## Words used here

- The **general call** is the time at which a day's work starts for the crew as a whole.
- An **offset** is how many minutes after the general call someone is called. With a general call of 07:00, an offset of -45 is a call at 06:15. If the general call changes, the calls follow it.
- The **wrap** is the time at which the day's work ends. Times are written as HH:MM, and go past 24 after midnight, so a wrap at 25:30 is at half past one on the next morning.
- A **rest** is the time off that a minor must have between a wrap and their next call. The teacher gives each minor's. A call that would fall in the rest is *held*, which means that it's put off until the rest ends.
- A **turnaround** is the time off that a crew member should have between two days' work. Their head gives it. A call that cuts into it is *short*, which is only a warning.

## Running it

Build it with `stet build`, and give it a Postgres database, version 14 or later. These settings create the office's account and the teacher's. The server listens on 127.0.0.1:8080, unless you set `HOST` or `PORT`.

    export OFFICE_NAME=office OFFICE_PASSWORD='the office password'
    export TEACHER_NAME=teacher TEACHER_PASSWORD='the teacher password'
    DATABASE_URL=postgres://localhost/calls tmp/main

Then run this in another terminal, with curl 7.82 or later. It sets up two days, a crew member and a minor, and shows what a late wrap does to their calls.

    log_in() { curl -s 127.0.0.1:8080/login -d "name=$1&password=$2" | sed 's/.*"token":"\([^"]*\)".*/\1/'; }
    send() { curl -s -H "Authorization: Bearer $1" -X "$2" "127.0.0.1:8080$3" ${4:+--json} ${4:+"$4"}; echo; }

    office=$(log_in office 'the office password')
    send $office PUT /days/2027-03-01 '{"general_call":"07:00","wrap":"19:00","utc_offset_minutes":0}'
    send $office PUT /days/2027-03-02 '{"general_call":"07:00","wrap":"19:00","utc_offset_minutes":0}'
    send $office POST /departments '{"name":"Grip"}'
    send $office POST /heads '{"name":"gus","password":"the grip password","department_id":1}'

    gus=$(log_in gus 'the grip password')
    ada=$(send $gus POST /crew '{"name":"Ada","role":"Rigger","turnaround_minutes":600}' | cut -d'"' -f4)
    send $gus POST /days/2027-03-01/calls '{"crew_id":"'$ada'","location":"Quarry","offset_minutes":-45}'
    send $gus POST /days/2027-03-02/calls/copy '{"from":"2027-03-01"}'
    send $gus GET '/days/2027-03-02/calls?location=Quarry&sort=call_time'  # Ada, at 06:15

    teacher=$(log_in teacher 'the teacher password')
    zoe=$(send $teacher POST /minors '{"name":"Zoe","rest_minutes":720}' | cut -d'"' -f4)
    send $teacher PUT /days/2027-03-02/minors/$zoe '{"role":"Lead","location":"Quarry","offset_minutes":60}'
    send $office PUT /days/2027-03-01 '{"general_call":"07:00","wrap":"25:30","utc_offset_minutes":0}'
    send $teacher GET /days/2027-03-02/minors  # After that late wrap, Zoe is held until 13:30.
    send $gus GET '/days/2027-03-02/calls?short=true'  # Ada is still at 06:15, short by 315.

## Routes

| Who | Route | Takes |
|-|-|-|
| Anyone | `POST /login` | `name`, `password`. The reply has the bearer `token` |
| | `GET /healthz` | |
| Signed in | `POST /logout` | |
| | `POST /password` | `password`, `new_password`. The reply has a new `token` |
| | `GET /days` | |
| Office | `PUT`, `DELETE /days/:date` | `general_call`, `wrap`, `utc_offset_minutes` |
| | `POST /days/:date/move` | `to`, an earlier or later date. The reply is the day at that date |
| | `GET`, `POST /departments` | `name` |
| | `GET`, `POST /heads`, `DELETE /heads/:id` | `name`, `password`, `department_id` |
| Head | `GET`, `POST /crew`, `PATCH`, `DELETE /crew/:id` | `name`, `role`, `turnaround_minutes`. The list is in the order of names |
| | `GET /days/:date/calls` | `?role=`, `location=`, `search=`, `short=true` or `false`, and `sort=call_time` or `-call_time`. The reply has the `total` of all pages |
| | `POST /days/:date/calls` | `name` or `crew_id`, `role`, `location`, `offset_minutes`. With a `crew_id`, the `role` is the member's unless one is given |
| | `GET`, `PATCH`, `DELETE /calls/:id` | Any of those but `crew_id`, or the `name` of a member's call |
| | `POST /days/:date/calls/copy` | `from`, and optionally a `location` for every copy. The reply has the counts `copied` and `skipped` |
| Teacher | `GET`, `POST /minors`, `PATCH`, `DELETE /minors/:id` | `name`, `rest_minutes`. The roll comes all at once |
| | `GET /days/:date/minors` | The reply has all of that day's minors at once |
| | `PUT`, `DELETE /days/:date/minors/:id` | `role`, `location`, `offset_minutes` |

## Rules

### For every caller

Lists come in pages of up to 200, apart from the teacher's. Pass `limit` for a smaller page, and a page's `next` as `after` for the one that follows.

To retry a change to a day, a call, a member, a minor or a department safely, send an `Idempotency-Key` header. A key lasts a day, and a refused request doesn't use it up. A repeat saves nothing and gets the first reply, even if that's now out of date. If the first reply was a call, a member or a minor that has since been removed, a repeat gets 409 `already_done`.

Nobody is notified of a change. So heads and the teacher should look at their lists again after each wrap, and after a day is moved.

### For the office

A day's `wrap` is the planned one until you put the real one. `utc_offset_minutes` is how far that day's clock is ahead of UTC, such as -480 for a winter day in Los Angeles. It keeps rests and turnarounds in real minutes when the clocks change. Write the wrap on the same clock as the general call. If the clocks go back an hour during a night shoot, a wrap at 02:30 by the new time is 27:30.

Moving a day takes all of its calls along, the minors' too, and the old date then gets 404. A `to` that's already a shooting day gets 409 `date_taken`, so to swap two days, go through a free date. The new date may hold a minor or make a call short, on other days too. A move takes about a second for each 10,000 calls on the day, and a request has 30 seconds.

A day is *locked* from its general call until seven days after its wrap, which is the longest rest. That goes by the server's clock and the day's stored times, whether or not the shoot has minors. Removing or moving a locked day gets 409 `day_begun`. Moving a day to a date where it would be locked gets 409 `date_passed`, since it couldn't be moved back. You can still set the times of any date. So if a day is called off after it has begun, give it its real wrap, and set up the new day by hand.

### For a department head

A call is either a member's, with their `crew_id`, or a *call by name*, for someone who isn't on the crew list. It may be after the wrap. A member has at most one call on a day, and a second gets 409 `already_called`. A copy repeats the `from` day's calls, with the same roles, locations and offsets. It skips calls by name, and members who are already called.

`role` and `location` have to match exactly, and `search` finds any part of a name, a role or a location. A search ignores case in every alphabet, and how an accented letter was typed, but accents count: `émile` finds Émile, and not Emile.

A member finishes a day at its wrap, or at their own call if that's later. Their turnaround starts at their latest finish on the earlier days that they're called. `short_by_minutes` is the time from a call to the end of that turnaround, or 0 if it has ended, and it follows every change. It's null for a call by name. `short=true` keeps the calls that are short by a minute or more, and `short=false` all the others. A short call is never refused or moved, and blocks no change.

### For the set teacher

A minor's rest starts at the latest wrap of all the earlier shooting days, whether or not they worked on those. A call in the rest gets 409 `still_resting`, and one after that day's wrap gets 409 `after_wrap`.

If a later change puts a call in the rest, it's held until the rest ends, and shows `is_held` beside its `planned_offset_minutes`. If a call ends up after the wrap, whether it's planned or held there, it's listed first, with `is_held` and a null `call_time` and `offset_minutes`. It gets a time again as soon as one is allowed, and goes back to the planned one when it can.

With an `Idempotency-Key`, your `PUT` shows that minor's call on that date as it now stands, even the first time. If there's none, as when the day has been moved, it gets 409 `already_done`.

### For whoever runs the server

Behind a proxy, set `STET_BEHIND_PROXY=https`, and put the server's names in `HOSTS`. Otherwise all callers count as one, and a stranger's wrong guesses can keep the teacher from signing in.

The office and the teacher each hold a *post*, which only the settings can fill. Whoever knows the teacher's password can see the minors, so have the teacher change it. To replace either account, or a lost password, restart with a new name, and give that name to every copy of the server. The old account then ends.

The server doesn't start if a new name is in use or has held either post before, or if its password is missing or too weak. After a start that's refused, even for its `HOST` or its port, both accounts and their sessions are as they were, and the new names can still be used.

## Limits

- The lock doesn't protect every rest. A day can be removed or moved before its general call, even if a minor has already come in. The office can also unlock a day by putting its general call later than now. Either way, no rest then follows from the old date.
- The service doesn't know anyone's age. A minor is whoever is on the teacher's roll, so a head mustn't enter one as crew.
- The office chooses a head's first password, and can make itself a head's account. So it can reach any crew's calls that way, though its own account can't.
- `POST /heads` ignores an `Idempotency-Key`. A repeat gets 409 `taken`, but one that arrives after that head has been removed adds them again, with their first password.
- A name that has held a post counts as new if a letter outside ASCII is in another case. So after ÉMILE, Émile is refused, and émile isn't.

## What's proved, and what's tested

A proof covers every input, but it can't see what a statement does in Postgres. So each one is about the rows that a request has loaded. That the right rows are loaded and saved is only tested. The proofs trust the server library to identify the caller, to filter rows by department, and to refuse a statement that names a table directly.

### Proved

- **Who reaches what.** On every route, only a caller who is found to be the teacher reaches the minors' tables, though the database itself removes or moves a minor's call with its day. The teacher can't write to the days, departments, heads or crews. A head only reaches members and calls through a filter on their own department. Only the office writes to the days, departments and heads.
- **The posts.** Only the code that appoints them from the settings may edit every account or give a role, and both get the same role. Each try at appointing them is one transaction at most, and no start is refused for their settings once a try has succeeded.
- **Times.** Every time from 00:00 to 99:59 is written as HH:MM and reads back the same, and no other text is read as a time. In each reply that isn't a repeat, a call's time is its day's general call plus its offset.
- **Rests.** A minor's call is at the first minute, from the planned one on, that leaves their whole rest after every earlier wrap and isn't after the day's own. It has no time only if there's no such minute, and `is_held` is true exactly when it isn't as planned. Their calls on two days' lists are at least their rest apart, if the earlier day's times didn't change between the lists.
- **The teacher's replies.** The list has each loaded call with its own details, and no other, in order of time. The `PUT` saves a call only if its time is allowed, and never refuses an allowed one for a day and a minor that it has found. A call that it looks up under a key is as the list would show it.
- **Turnarounds.** In each reply that isn't a repeat, `short_by_minutes` is exact, and it's null for a call by name. The calls that are picked for the `short` filter are exactly the short ones, though narrowing the list by them is only tested. A call from more than 12 days earlier can't make one short, if both are between 00:00 and 99:59.
- **Days.** No locked day is removed or moved. A day only moves to a date that's found to be free, and where it wouldn't be locked. Any other removal or move of a day that's found is sent to the database. Only those two routes, and the one that sets a day's times, write to the days.

### Checked as it runs

A request fails if it would show a crew call with another date's day. The database refuses a crew call before 00:00 or after 99:59, a member's second call on a day, and a call whose department or name isn't its member's.

### Only tested

- It's only tested that no reply depends on a minor or on another department, since a key, a rule or a stored reply in the database could still give one away. The tests compare replies with and without them, and check that a minor's name reaches neither the log nor a cursor.
- Who holds a post, and the library's refusal to let the office edit the teacher's account, are only tested. So are which starts are refused, and that a refused one changes nothing.
- It's only tested that the database accepts a removal or a move, that it changes just that day, that a move loses, doubles and leaves behind no call, and that setting a day's times removes none.
- Everything else that isn't listed as proved is at most tested. That includes searches, filters, pages, copies, sign-in, retries, which refusal a request gets, which call the teacher's `PUT` shows, the JSON of each reply, changes at the same moment, and upgrades of an older database.

src/model.tests compares the server with a plain model of a shoot over generated steps, and test/largest.py fills the built server to each of its quotas. To run all of the checks, use `stet prove --thorough` and then `stet test --thorough --scripts`.

### Not checked

Nothing checks that the server's clock is right, or that the times which the office gives are true. Nor does anything check what the time that a reply takes gives away, and a move does take longer when many minors are called on the day.
