// The set teacher's calls for minors. Each minor has at most one on a day.
import error
import json { Json }
import sql
import time { Date }
import server/db { Tx }
import server/http
import server/row_ids { Id }
import server/verbs { Verbs }
import ./access { Minors, Teacher }
import ./call_time { Offset }
import ./day { Day }
import ./days
import ./label { Label }
import ./minor_sheet { Call, CallView, sheet }
import ./minors
import ./rest

pub fn add_routes(edit router: http.Router<Text>) {
  router.query("GET /days/:date/minors", list_calls)
  router.change_then("PUT /days/:date/minors/:id", set_call, finish_reply)
  router.change("DELETE /days/:date/minors/:id", remove_call)
}

// Each of a day's calls, beside its minor.
fn calls_on(teacher: Teacher, date: Date) -> sql.Rows<Call> {
  """
    select minor.*, role, location, planned_offset_minutes
    from {access.minor_calls(teacher)} join {access.minors(teacher)} on minor.id = minor_id
    where date = {date}
    """
}

data CallList is Json { day: Day, items: List<CallView> }

fn list_calls(teacher: Teacher, edit tx: Tx, date: Date) -> CallList {
  // The reply is the sheet of every call that was loaded, for this date's day and those before it.
  claim if succeeds {
    (any days.find(_, asked) returned day { asked == date and day == result.day })
      and any days.before(_, asked) returned shoot {
        asked == date
          and any Tx.all<Call> returned calls { result.items == sheet(result.day, shoot, calls) }
      }
  }

  day = days.find(edit tx, date)
  calls = tx.all<Call>("select * from {calls_on(teacher, date)} order by name, id")
  CallList { day, items: sheet(day, days.before(edit tx, date), calls) }
}

fn remove_call(teacher: Teacher, edit tx: Tx, date: Date, id: Id<Minors>) {
  tx.must_change(
    "delete from {access.minor_calls(teacher)} where date = {date} and minor_id = {id}"
  )
}

// ## Setting a call
// This route has two halves. `set_call` saves the call, and once that's committed, `finish_reply`
// makes the reply. A repeat under a key only runs the second half.

data Details is Json { role: Label, location: Label, offset_minutes: Offset }

// What the first half hands to the second. With no key, that's the call as it was saved, whatever
// is changed just after. With a key, it's stored for repeats, so it only says where to look. The
// time that was saved may no longer be allowed by then.
type PendingReply = ready(CallView) | look_up(Date, Id<Minors>)

// Live keys have `look_up` stored under this name.
PendingReply is Json { look_up as "call_at" }

fn set_call(
  teacher: Teacher,
  edit tx: Tx,
  request: http.Request,
  date: Date,
  id: Id<Minors>,
  new: Details,
) -> http.Noted<db.NoNote, PendingReply> {
  has_key = request.header("idempotency-key") is not none
  saved = save_if_allowed(teacher, edit tx, date, id, new)
  http.Noted { note: (), reply: if has_key { :look_up(date, id) } else { :ready(saved) } }
}

// If this returns none, the caller gets 409 already_done.
fn finish_reply(teacher: Teacher, edit tx: Tx, pending: PendingReply) -> CallView? {
  match pending {
    :ready(saved) => saved
    :look_up(date, id) => look_up_call(teacher, edit tx, date, id)
  }
}

fn save_if_allowed(
  teacher: Teacher,
  edit tx: Tx,
  date: Date,
  id: Id<Minors>,
  new: Details,
) -> CallView {
  // A call is only saved if its time is allowed.
  claim before Tx.execute(_, _) { is_found_allowed(date, id, new.offset_minutes) }

  // Once those are loaded, an allowed call is never refused.
  claim if is_found_allowed(date, id, new.offset_minutes) { succeeds }
  claim if succeeds {
    Tx.execute returned _
      and result.offset_minutes == some(new.offset_minutes)
      and not result.is_held
  }

  claim if succeeds {
    any days.find(_, asked) returned day {
      asked == date
        and result.call_time is some(time)
        and time.minutes == day.general_call.minutes + new.offset_minutes
    }
  }

  (day, minor) = (days.find(edit tx, date), minors.find(edit tx, teacher, id))
  wanted = day.call_at(new.offset_minutes)
  wrap = rest.last_wrap(day, days.before(edit tx, date))
  earliest = rest.earliest_call(wrap, minor.rest_minutes)
  if wanted.minutes < earliest { fail still_resting(day, earliest) }
  if wanted.minutes > day.wrap.minutes {
    fail error.conflict("a minor can't be called after that day's wrap", code: "after_wrap")
  }

  tx.execute("""
    insert into {access.minor_calls(teacher)} (date, minor_id, role, location, planned_offset_minutes)
    values ({date}, {id}, {new.role}, {new.location}, {new.offset_minutes})
    on conflict (date, minor_id) do update set role = excluded.role, location = excluded.location,
      planned_offset_minutes = excluded.planned_offset_minutes
    """)
  call = Call {
    minor,
    role: new.role,
    location: new.location,
    planned_offset_minutes: new.offset_minutes,
  }

  call.view(day, wrap)
}

// Says that the day, the days before it and the minor have been loaded, and that they allow a call
// at this offset.
spec fn is_found_allowed(date: Date, id: Id<Minors>, offset: Int) -> Bool {
  any days.find(_, day_date) returned day {
    any days.before(_, shoot_date) returned shoot {
      any minors.find(_, _, minor_id) returned minor {
        day_date == date
          and shoot_date == date
          and minor_id == id
          and rest.is_allowed(day, shoot, minor.rest_minutes, day.general_call.minutes + offset)
      }
    }
  }
}

fn still_resting(day: Day, earliest: Int) -> error.Error {
  if earliest > day.wrap.minutes {
    return error.conflict("their rest lasts past that day's wrap", code: "still_resting")
  }

  error.conflict(
    "they're still resting, and the earliest offset is {earliest - day.general_call.minutes}",
    code: "still_resting",
  )
}

// Returns the call as the teacher's list would show it, or none if it isn't on that date.
fn look_up_call(teacher: Teacher, edit tx: Tx, date: Date, id: Id<Minors>) -> CallView? {
  claim if succeeds and result is some(shown) {
    any days.find(_, day_date) returned day {
      any days.before(_, shoot_date) returned shoot {
        any Tx.one<Call> returned some(call) {
          day_date == date and shoot_date == date and shown == sheet(day, shoot, [call])[0]
        }
      }
    }
  }

  call = try tx.one<Call>("select * from {calls_on(teacher, date)} where id = {id}")
  day = days.find(edit tx, date)
  sheet(day, days.before(edit tx, date), [call])[0]
}
