# Department Call Lists

An HTTP service, on Postgres, for one film shoot's staggered calls.

- **A department head** keeps a crew list, adds their own crew's calls or copies another day's, moves each by its offset from the general call, and filters, searches and sorts them. A member's call shows whether it cuts into their turnaround.
- **The set teacher** keeps the performers who are minors, and their calls. Nobody else sees those.
- **The production office** keeps the shooting days, the departments and the heads' accounts. It can move a day to another date, with all of its calls.

## Running it

Build it with `stet build`, and give it a Postgres database, version 14 or later. The settings create the office's account and the teacher's. It listens on 127.0.0.1:8080, unless you set `HOST` or `PORT`.

    export OFFICE_NAME=office OFFICE_PASSWORD='the office password'
    export TEACHER_NAME=teacher TEACHER_PASSWORD='the teacher password'
    DATABASE_URL=postgres://localhost/calls tmp/main

Behind a proxy, set `STET_BEHIND_PROXY=https`, and put the server's names in `HOSTS`. Otherwise all callers count as one, and a stranger's wrong guesses can keep the teacher from signing in.

Whoever knows the teacher's password can see the minors, so have the teacher change it. To replace either account, or a lost password, restart with a new name. The old account then ends. If that name is in use, or has held either post before, or the password is missing or too weak, the server doesn't start. Both accounts and their sessions then stay as they were, and the new names can still be used. Once a post has changed hands, give every copy of the server the new name.

This sets up two days, a grip and a minor. It needs curl 7.82 or later.

    log_in() { curl -s 127.0.0.1:8080/login -d "name=$1&password=$2" | sed 's/.*"token":"\([^"]*\)".*/\1/'; }
    send() { curl -s -H "Authorization: Bearer $1" -X "$2" "127.0.0.1:8080$3" ${4:+--json} ${4:+"$4"}; echo; }

    office=$(log_in office 'the office password')
    send $office PUT /days/2027-03-01 '{"general_call":"07:00","wrap":"19:00","utc_offset_minutes":0}'
    send $office PUT /days/2027-03-02 '{"general_call":"07:00","wrap":"19:00","utc_offset_minutes":0}'
    send $office POST /departments '{"name":"Grip"}'
    send $office POST /heads '{"name":"gus","password":"the grip password","department_id":1}'

    gus=$(log_in gus 'the grip password')
    ada=$(send $gus POST /crew '{"name":"Ada","role":"Rigger","turnaround_minutes":600}' | cut -d'"' -f4)
    send $gus POST /days/2027-03-01/calls '{"crew_id":"'$ada'","location":"Quarry","offset_minutes":-45}'
    send $gus POST /days/2027-03-02/calls/copy '{"from":"2027-03-01"}'
    send $gus GET '/days/2027-03-02/calls?location=Quarry&sort=call_time'  # Ada, at 06:15

    teacher=$(log_in teacher 'the teacher password')
    zoe=$(send $teacher POST /minors '{"name":"Zoe","rest_minutes":720}' | cut -d'"' -f4)
    send $teacher PUT /days/2027-03-02/minors/$zoe '{"role":"Lead","location":"Quarry","offset_minutes":60}'
    send $office PUT /days/2027-03-01 '{"general_call":"07:00","wrap":"25:30","utc_offset_minutes":0}'
    send $teacher GET /days/2027-03-02/minors  # After that late wrap, Zoe is held until 13:30.
    send $gus GET '/days/2027-03-02/calls?short=true'  # Ada is still at 06:15, short by 315.

## Routes

| Who | Route | Takes |
|-|-|-|
| Anyone | `POST /login` | `name`, `password`. The reply has the bearer `token` |
| | `GET /healthz` | |
| Signed in | `POST /logout` | |
| | `POST /password` | `password`, `new_password`. The reply has a new `token` |
| | `GET /days` | |
| Office | `PUT`, `DELETE /days/:date` | `general_call`, `wrap`, `utc_offset_minutes` |
| | `POST /days/:date/move` | `to`, an earlier or later date. The reply is the day at that date |
| | `GET`, `POST /departments` | `name` |
| | `GET`, `POST /heads`, `DELETE /heads/:id` | `name`, `password`, `department_id` |
| Head | `GET`, `POST /crew`, `PATCH`, `DELETE /crew/:id` | `name`, `role`, `turnaround_minutes`. The list is in the order of names |
| | `GET /days/:date/calls` | `?role=`, `location=`, `search=`, `short=true` or `false`, and `sort=call_time` or `-call_time`. The reply has the `total` of all pages |
| | `POST /days/:date/calls` | `name` or `crew_id`, `role`, `location`, `offset_minutes`. With a `crew_id`, the `role` is the member's unless one is given |
| | `GET`, `PATCH`, `DELETE /calls/:id` | Any of those but `crew_id`, or the `name` of a member's call |
| | `POST /days/:date/calls/copy` | `from`, and optionally a `location` for every copy. The reply has the counts `copied` and `skipped` |
| Teacher | `GET`, `POST /minors`, `PATCH`, `DELETE /minors/:id` | `name`, `rest_minutes`. The roll comes all at once |
| | `GET /days/:date/minors` | The reply has all of that day's minors at once |
| | `PUT`, `DELETE /days/:date/minors/:id` | `role`, `location`, `offset_minutes` |

Other lists come in pages of up to 200. Pass `limit`, and a page's `next` as `after`.

To retry a change to a day, a call, a member, a minor or a department safely, send an `Idempotency-Key` header. A key lasts a day. A repeat saves nothing, and gets the first reply, even if the day's times or the call's date, time, name or `short_by_minutes` have changed since. But a repeat of the teacher's `PUT` shows the call as it now stands. If the first reply was a call, a member or a minor that has since been removed, a repeat gets 409 `already_done`.

`search` finds any part of a name, a role or a location. It ignores case in every alphabet, and how an accented letter was typed, but accents count: `émile` finds Émile, and not Emile.

A member has at most one call on a day, and a second gets 409 `already_called`. A copy leaves those who are already called alone, and skips calls by name.

A member's call shows their `crew_id`, and `short_by_minutes`, the minutes from the call to the end of their turnaround, or 0 if that has ended. Both are null for a call by name. The turnaround starts at the latest wrap of the earlier days on which they're called, or at one of those calls if that's later. `short=true` keeps the calls that are short by a minute or more, and `short=false` all the others. A short call is never refused or moved, and nobody is notified, so a head should look again after each wrap.

A day's `wrap` is the planned one until the office puts the real one. `utc_offset_minutes` is how far that day's clock is ahead of UTC, such as -480 for a winter day in Los Angeles, so that a change of clocks doesn't shorten a rest. Write the wrap on the same clock as the general call. If the clocks go back an hour during a night shoot, a wrap at 02:30 by the new time is 27:30.

A move takes all of the day's calls along, the minors' too, and the old date then gets 404. A `to` that's already a shooting day gets 409 `date_taken`, so to swap two days, go through a free date. Nobody is notified, and the new dates may hold a minor or make a call short, on other days too. A move takes about a second for each 10,000 calls on the day, and a request has 30 seconds.

A day can't be removed or moved from the moment of its general call until seven days after its wrap, which is the longest rest. In that time, by the server's clock and the day's `utc_offset_minutes`, the reply is 409 `day_begun`, whether or not the shoot has minors. The office may still correct any day's times, and the times that are stored decide. So if a day is called off after it has begun, give it its real wrap.

Nor can a day be moved to a date where it would be in that time, since it couldn't be moved back. That gets 409 `date_passed`.

The teacher can't set a call that falls in the minor's rest. If a later change would put it there, the call moves to the end of the rest, and shows `is_held` beside its `planned_offset_minutes`.

Nor can the teacher set a call after that day's wrap, which gets 409 `after_wrap`. If a later change leaves a call there, whether it's planned or held there, it's listed first, with `is_held` and a null `call_time` and `offset_minutes`. Its time comes back once one is allowed. Crew calls may be after the wrap.

Nobody is notified when a minor's call moves or loses its time, so the teacher should look again after each wrap.

## Limits

- `POST /heads` ignores an `Idempotency-Key`. A repeat gets 409 `taken`, but one that arrives after that head has been removed adds them again, with their first password.
- A name that has held a post counts as new if a letter outside ASCII is in another case. So after ÉMILE, Émile is refused, and émile isn't.

## What's proved, and what's tested

A proof sees which tables a request reaches and what it does with the rows that it gets. It doesn't see what a statement does in Postgres, so each proof below stops there. "Loaded" means read from the database for that request. That the right rows are loaded is only tested.

### Who reaches which rows

Proved for every route, including any that's added later (src/main.stet and src/access.stet):

- A request only reaches the minors' tables once its caller has been found to be the set teacher. Whoever is found to be the teacher is let in, and only the server's settings appoint one. But when the office removes or moves a day, the database itself removes or moves the minors' calls.
- Only the code that appoints the office or the teacher from the settings gets the server library's permission to edit every account.
- The office doesn't outrank the teacher. The library is only ever asked to give one role, which both get, and only the code that appoints them asks.
- The teacher's requests can't write to the days, the departments, the heads, the crew lists or the crew calls, so they can't copy a minor into those.
- A head's request only reaches crew lists and crew calls through a filter on one department, and only after the library has accepted the caller as a head of that department. That goes for searches, counts, copies and pages too.
- Only the office's requests write to the tables of days, departments and heads.

These trust the server library to identify the caller, to apply that filter, and to refuse a statement that names a table directly. Looking up who holds the teacher's post or the office's is only tested. So is the library's refusal to let the office edit an account of its own rank, such as the teacher's.

They don't prove that no reply depends on a minor or on another department, since the database's own keys and rules, or a stored reply, could still tell. That's only tested:

- One test tries every route as another department's head. Two compare a head's replies with and without another department's call or member.
- Two compare the replies to other callers with and without a minor, even where a name or an idempotency key is the same as the minor's.
- No key, rule or view in the database involves the minors' tables, apart from the two that remove a minor's calls, or move them with their day. A minor's name doesn't reach the log, and no list of minors has a cursor that could put one in a URL.

Nothing checks whether the time that a reply takes gives anything away, and a move does take longer when many minors are called on the day.

### Call times

Proved, for all inputs:

- Every time from 00:00 to 99:59 is written as HH:MM and reads back as the same minutes. No other text is read as a time.
- In each reply that isn't a repeat, a call's time is the general call of the day that was loaded for it, plus the offset that's shown with it.
- A minor's call is never before the end of their rest after the wrap of any earlier day that was loaded, and never after its own day's wrap. It's at the planned time if that's allowed, and otherwise at the first later minute that is. It has no time only if there's no such minute.
- A minor's calls on two days' lists are at least their rest apart, in real minutes, so long as the earlier day was loaded for the later one, and its times didn't change between the two lists.
- The teacher's list has every minor whose call was loaded for it, and nobody else, each with their own name, role, location, rest and planned offset.
- `is_held` is true exactly when a call isn't at its planned time.
- Calls with no time come first on that list, and then the earliest. Those at the same time stay in the order that they were loaded in.
- The teacher's route only saves a call if its time is allowed. Once it has loaded the days and the minor, it doesn't refuse one that is.
- The call that's looked up for a reply under a key is just as the teacher's list would show it, for the call and the days that were loaded.

Finding the right day, all of the earlier days and the day's minors in the order of their names is only tested. So are the values that get saved, which refusal a call gets, whether the teacher's reply is the saved call or the one that's looked up, and the JSON around the times. The tests have days off, several earlier days, changes of clocks and removed days, and src/model.tests compares the server with a plain model over generated steps. After each step it also measures the time between each minor's calls.

Checked at run time:

- A crew call is only shown with the day of its own date. With any other, the request would fail.
- The database refuses any change that would put a crew call before 00:00 or after 99:59.

### Turnaround

Proved, for all inputs:

- In each reply that isn't a repeat, a member's `short_by_minutes` is exactly how much later the call would have to be to leave their whole turnaround, in real minutes, after each earlier call that was loaded for them and after that day's wrap. For a call by name, it's null.
- The calls that are picked for the `short` filter are exactly those, of the members' calls that were loaded for it, that are short by a minute or more.
- A call from more than 12 days earlier can't make one short, given that both are between 00:00 and 99:59.

Finding a member's calls in those 12 days and their turnaround is only tested, and so is narrowing the list to the picked calls or to the others. The model in src/model.tests compares every call's `short_by_minutes` and the filter after each generated step, including changes to days, calls and members.

Checked at run time: the database refuses a member's second call on a day, and a call whose department or name isn't its member's.

### Removing or moving a day

Proved, by the day's times as they were loaded and the server's clock:

- No day is removed or moved from its general call until seven days after its wrap.
- A day is only moved to a date that has been found to be free, and where it isn't in that time either. So neither rule stops it from being moved back at that same moment.
- Outside that time, the route goes on to remove any day that it has loaded. It goes on to move one too, once the new date has been found to be free, unless the day would be in that time there. That the database then accepts the change is only tested.
- No code writes to the days but those two routes and the one that sets a day's times.

That doesn't protect every rest. A day can be removed or moved before its general call, even if a minor has already come in. And the office can change any day's times, so if it puts the general call later than now, a day that had begun can be removed or moved. Either way, no rest then follows from the old date.

That each statement removes or moves just that day, and that setting a day's times removes none, is only tested. Nothing checks that the server's clock is right, or that the times which the office gives are true.

The database's keys take a moved day's calls along, in the same transaction. That none is lost, doubled or left behind, that a refused move changes nothing, and the order of its refusals are only tested. The tests have moves that race with each other and with a day's times. src/races.tests races each change to a day with each change to its calls, and src/model.tests moves days, moves them back and swaps them.

### Replacing the office or the teacher

Proved: each try at appointing them begins one transaction at most, and a start isn't refused for either post's settings once a try has succeeded.

Only tested: that a try covers both posts, which names and passwords are refused, that the transaction is undone when one is, that the server's other settings and its port are checked before it, and copies that start at the same moment.

### Everything else

Only tested: that no repeat saves anything, by every route but those for accounts (src/retries.tests), what a search finds, with each letter typed in several ways (src/searches.tests), a head's other filters and order, the crew list, what a copy copies, counts and refuses, heads who share a department, what goes when a day, a member, a minor or a head is removed, that calls from before there were crew lists still work, sign-in and the end of a session, that a running server's office and teacher are those that its settings name, what a retry gets, changes that are made at the same moment, and the built server at each of its quotas.
