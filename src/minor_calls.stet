// The set teacher's calls for minors. Each minor has at most one on a day.
import error
import json { Json }
import sql { Row }
import time { Date }
import server/db { Tx }
import server/http
import server/row_ids { Id }
import server/verbs { Verbs }
import ./access { Minors, Teacher }
import ./call_time { CallTime, Offset }
import ./day { Day }
import ./days
import ./label { Label }
import ./minors { Minor }
import ./rest

pub fn add_routes(edit router: http.Router<Text>) {
  router.query("GET /days/:date/minors", list_calls)
  router.change_then("PUT /days/:date/minors/:id", put_call, show_saved)
  router.change("DELETE /days/:date/minors/:id", remove_call)
}

data Call is Row { minor: Minor, role: Text, location: Text, planned_offset_minutes: Offset }

// `call_time` and `offset_minutes` are none if the call would be after the day's wrap.
data CallView {
  id: Id<Minors>,
  name: Text,
  role: Text,
  location: Text,
  rest_minutes: Int,
  planned_offset_minutes: Int,
  offset_minutes: Int?,
  call_time: CallTime?,
  is_held: Bool,
}

CallView is Json { writes_null = true }

fn Call.view(self, day: Day, wrap: Int?) -> CallView {
  call_time = rest.minor_call(day, wrap, @minor.rest_minutes, @planned_offset_minutes)
  offset_minutes = call_time.map(time => time.minutes - day.general_call.minutes)
  CallView {
    id: @minor.id,
    name: @minor.name,
    role: @role,
    location: @location,
    rest_minutes: @minor.rest_minutes,
    planned_offset_minutes: @planned_offset_minutes,
    offset_minutes,
    call_time,
    is_held: offset_minutes != some(@planned_offset_minutes),
  }
}

// Returns the calls as the teacher sees them, earliest first. One that has no time comes before the
// others, since it needs attention.
fn sheet(day: Day, shoot: [Day], calls: [Call]) -> List<CallView> {
  // Nobody is left out or added. Each has their own details, and the time that rest.stet gives
  // them.
  claim result.size == calls.size
  claim every call in calls {
    any shown in result {
      shown.id == call.minor.id
        and shown.name == call.minor.name
        and shown.role == call.role
        and shown.location == call.location
        and shown.rest_minutes == call.minor.rest_minutes
        and shown.planned_offset_minutes == call.planned_offset_minutes
        and shown.call_time == rest.minor_call(
          day,
          rest.last_wrap(day, shoot),
          call.minor.rest_minutes,
          call.planned_offset_minutes,
        )
    }
  }

  claim every shown in result {
    if shown.call_time is some(time) {
      shown.offset_minutes is some(offset) and time.minutes == day.general_call.minutes + offset
    } else {
      shown.offset_minutes is none
    }
  }

  // A call never moves without the teacher being warned, and there's no warning for one that
  // hasn't.
  claim every shown in result {
    shown.is_held == not (shown.call_time is some(time) and time.minutes == planned(shown, day))
  }

  // A call is only held if the planned time isn't allowed, and it never moves earlier.
  claim every shown in result {
    shown.is_held == not rest.is_allowed(day, shoot, shown.rest_minutes, planned(shown, day))
  }

  claim every shown in result {
    if shown.call_time is some(time) { time.minutes >= planned(shown, day) }
  }

  // Calls with no time come first, and then the earliest. Ties keep the order that they came in.
  claim every at in 1..result.size {
    if result[at - 1].call_time is some(earlier) {
      result[at].call_time is some(later) and earlier.minutes <= later.minutes
    }
  }

  claim every second in 0..result.size {
    every first in 0..second {
      if result[first].call_time == result[second].call_time {
        any j in 0..calls.size {
          any i in 0..j {
            calls[i].minor.id == result[first].id and calls[j].minor.id == result[second].id
          }
        }
      }
    }
  }

  // No time that's shown is after the day's wrap.
  claim every shown in result {
    if shown.call_time is some(time) { time.minutes <= day.wrap.minutes }
  }

  // No time that's shown is before the end of that minor's rest.
  claim every shown in result {
    if shown.call_time is some(time) {
      every other in shoot {
        if rest.is_before(other, day) {
          rest.instant(day, time.minutes) >= rest.wrapped_at(other) + shown.rest_minutes
        }
      }
    }
  }

  wrap = rest.last_wrap(day, shoot)
  var views = calls.map(call => call.view(day, wrap))
  views.sort_by(view => view.call_time?.minutes else -1)
  views
}

// The harm: two days' sheets call a minor less than their rest apart, in real minutes. It holds of
// any two calls, so it does of one minor's, whose rest is the same on both.
pub proof fn calls_are_a_rest_apart(
  first_day: Day,
  first_shoot: [Day],
  first_calls: [Call],
  day: Day,
  shoot: [Day],
  calls: [Call],
) {
  require rest.is_before(first_day, day), shoot.has(first_day)
  claim every first in sheet(first_day, first_shoot, first_calls) {
    every next in sheet(day, shoot, calls) {
      if first.call_time is some(from) and next.call_time is some(to) {
        rest.instant(day, to.minutes) - rest.instant(first_day, from.minutes) >= next.rest_minutes
      }
    }
  }
}

spec fn planned(shown: CallView, day: Day) -> Int {
  day.general_call.minutes + shown.planned_offset_minutes
}

data CallList is Json { day: Day, items: List<CallView> }

fn list_calls(teacher: Teacher, edit tx: Tx, date: Date) -> CallList {
  // The reply is the sheet of every call that was loaded, for this date's day and those before it.
  claim if succeeds {
    (any days.find(_, asked) returned day { asked == date and day == result.day })
      and any days.before(_, asked) returned shoot {
        asked == date
          and any Tx.all<Call> returned calls { result.items == sheet(result.day, shoot, calls) }
      }
  }

  day = days.find(edit tx, date)
  calls = tx.all<Call>("""
    select * from {access.minor_calls(teacher)} join {access.minors(teacher)} on minor.id = minor_id
    where date = {date} order by name, id
    """)
  CallList { day, items: sheet(day, days.before(edit tx, date), calls) }
}

data Details is Json { role: Label, location: Label, offset_minutes: Offset }

fn set_call(teacher: Teacher, edit tx: Tx, date: Date, id: Id<Minors>, new: Details) -> CallView {
  // A call is only saved if its time is allowed.
  claim before Tx.execute(_, _) { is_found_allowed(date, id, new.offset_minutes) }

  // Once those are loaded, an allowed call is never refused.
  claim if is_found_allowed(date, id, new.offset_minutes) { succeeds }
  claim if succeeds {
    Tx.execute returned _
      and result.offset_minutes == some(new.offset_minutes)
      and not result.is_held
  }

  claim if succeeds {
    any days.find(_, asked) returned day {
      asked == date
        and result.call_time is some(time)
        and time.minutes == day.general_call.minutes + new.offset_minutes
    }
  }

  (day, minor) = (days.find(edit tx, date), minors.find(edit tx, teacher, id))
  wanted = day.call_at(new.offset_minutes)
  wrap = rest.last_wrap(day, days.before(edit tx, date))
  earliest = rest.earliest_call(wrap, minor.rest_minutes)
  if wanted.minutes < earliest { fail still_resting(day, earliest) }
  if wanted.minutes > day.wrap.minutes {
    fail error.conflict("a minor can't be called after that day's wrap", code: "after_wrap")
  }

  tx.execute("""
    insert into {access.minor_calls(teacher)} (date, minor_id, role, location, planned_offset_minutes)
    values ({date}, {id}, {new.role}, {new.location}, {new.offset_minutes})
    on conflict (date, minor_id) do update set role = excluded.role, location = excluded.location,
      planned_offset_minutes = excluded.planned_offset_minutes
    """)
  call = Call {
    minor,
    role: new.role,
    location: new.location,
    planned_offset_minutes: new.offset_minutes,
  }

  call.view(day, wrap)
}

// Says that the day, the days before it and the minor have been loaded, and that they allow a call
// at this offset.
spec fn is_found_allowed(date: Date, id: Id<Minors>, offset: Int) -> Bool {
  any days.find(_, day_date) returned day {
    any days.before(_, shoot_date) returned shoot {
      any minors.find(_, _, minor_id) returned minor {
        day_date == date
          and shoot_date == date
          and minor_id == id
          and rest.is_allowed(day, shoot, minor.rest_minutes, day.general_call.minutes + offset)
      }
    }
  }
}

fn still_resting(day: Day, earliest: Int) -> error.Error {
  if earliest > day.wrap.minutes {
    return error.conflict("their rest lasts past that day's wrap", code: "still_resting")
  }

  error.conflict(
    "they're still resting, and the earliest offset is {earliest - day.general_call.minutes}",
    code: "still_resting",
  )
}

// What's kept under a key is only where the call is, since its first time may not stay allowed. A
// request that has no key is answered from its own transaction, whatever is changed just after it.
type Saved = reply(CallView) | call_at(Date, Id<Minors>)
Saved is Json

fn put_call(
  teacher: Teacher,
  edit tx: Tx,
  request: http.Request,
  date: Date,
  id: Id<Minors>,
  new: Details,
) -> http.Noted<db.NoNote, Saved> {
  has_key = request.header("idempotency-key") is not none
  view = set_call(teacher, edit tx, date, id, new)
  http.Noted { note: (), reply: if has_key { :call_at(date, id) } else { :reply(view) } }
}

fn show_saved(teacher: Teacher, edit tx: Tx, saved: Saved) -> CallView? {
  match saved {
    :reply(view) => view
    :call_at(date, id) => current_call(teacher, edit tx, date, id)
  }
}

// Returns the call as the teacher's list would show it, or none if it isn't on that date.
fn current_call(teacher: Teacher, edit tx: Tx, date: Date, id: Id<Minors>) -> CallView? {
  claim if succeeds and result is some(shown) {
    any days.find(_, day_date) returned day {
      any days.before(_, shoot_date) returned shoot {
        any Tx.one<Call> returned some(call) {
          day_date == date and shoot_date == date and shown == sheet(day, shoot, [call])[0]
        }
      }
    }
  }

  call = try tx.one<Call>("""
    select * from {access.minor_calls(teacher)} join {access.minors(teacher)} on minor.id = minor_id
    where date = {date} and minor_id = {id}
    """)
  day = days.find(edit tx, date)
  sheet(day, days.before(edit tx, date), [call])[0]
}

fn remove_call(teacher: Teacher, edit tx: Tx, date: Date, id: Id<Minors>) {
  tx.must_change(
    "delete from {access.minor_calls(teacher)} where date = {date} and minor_id = {id}"
  )
}
