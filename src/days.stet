// The shooting days. Everyone may read them, and the office keeps them.
import error
import json { Json }
import time { Date }
import server/db { Page, Tx }
import server/http { SignedIn }
import server/row
import server/verbs { Verbs }
import ./access { Office }
import ./call_time { CallTime }
import ./day { Day, UtcOffset }
import ./paging { Paging }
import ./rest

const max_days = 10_000

pub fn add_routes(edit router: http.Router<Text>) {
  router.read("GET /days", list_days)
  router.change("PUT /days/:date", set_day)
  router.change("DELETE /days/:date", remove_day)
  router.change("POST /days/:date/move", move_day)
}

// Fails with 404 if nothing is shot on that date.
pub fn find(edit tx: Tx, date: Date) -> Day { error.found(on(edit tx, date)) }

fn on(edit tx: Tx, date: Date) -> Day? {
  tx.one<Day>("select * from {access.days()} where date = {date}")
}

pub fn before(edit tx: Tx, date: Date) -> List<Day> {
  tx.all<Day>("select * from {access.days()} where date < {date}")
}

fn list_days(_: SignedIn<Text>, paging: Paging) -> Page<Day> {
  db.page<Day>(access.days(), "date", paging.page())
}

// A day has a wrap from the start, which is the planned one until the office puts the real one. So
// the next day's calls always have one to go by.
data DayTimes is Json { general_call: CallTime, wrap: CallTime, utc_offset_minutes: UtcOffset }

fn set_day(office: Office, edit tx: Tx, date: Date, times: DayTimes) -> Day {
  if times.wrap.minutes < times.general_call.minutes {
    fail error.bad_request(
      "the wrap is before the general call (write 01:30 on the next morning as 25:30)",
      code: "wrap_before_call",
    )
  }

  others = row.required(tx.one<Int>("select count(*) from {access.days()} where date <> {date}"))
  if others >= max_days {
    fail error.conflict("a shoot may have {max_days} days", code: "full")
  }

  row.required(tx.execute_one<Day>("""
    insert into {access.editable_days(office)} (date, general_call, wrap, utc_offset_minutes)
    values ({date}, {times.general_call}, {times.wrap}, {times.utc_offset_minutes})
    on conflict (date) do update set general_call = excluded.general_call, wrap = excluded.wrap,
      utc_offset_minutes = excluded.utc_offset_minutes
    returning *
    """))
}

// Its calls go with it. A refusal for a day that has some would give away a minor's.
fn remove_day(office: Office, edit tx: Tx, date: Date) {
  // The harm: a day's wrap stops counting while a minor could still be resting after it.
  claim before access.editable_days(_) {
    any find(_, asked) returned day {
      any Clock.now returned now { asked == date and not rest.may_owe_rest(day, now) }
    }
  }

  // Any other day that's found is removed.
  claim after find(_, _) returned day {
    Tx.must_change called or any Clock.now returned now { rest.may_owe_rest(day, now) }
  }

  if rest.is_locked(find(edit tx, date), Clock.now()) { fail day_begun("removed") }

  tx.must_change("delete from {access.editable_days(office)} where date = {date}")
}

fn day_begun(change: Literal) -> error.Error {
  error.conflict(
    "a day can't be {change} from its general call until seven days after its wrap",
    code: "day_begun",
  )
}

data MoveRequest is Json { to: Date }

// The database's keys take its calls along, so nothing here can depend on a minor's.
fn move_day(office: Office, edit tx: Tx, date: http.Later<Date>, request: MoveRequest) -> Day {
  // The harm: a day's wrap leaves its date while a minor could still be resting after it.
  claim before access.editable_days(_) {
    any http.Later<Date>.read returned asked {
      any find(_, found) returned day {
        any Clock.now returned now { found == asked and not rest.may_owe_rest(day, now) }
      }
    }
  }

  // The harm: a move can't be undone. At one moment, the day has to be free to leave both dates.
  claim before access.editable_days(_) {
    any find returned day {
      any Clock.now returned now { can_go_and_return(day, request.to, now) }
    }
  }

  // Nothing is written unless the new date is free.
  claim before access.editable_days(_) { on(_, request.to) returned none }

  // Any other day that's found is moved.
  claim not (on(_, request.to) returned none and find returned _)
    or Tx.execute_one<Day> called
    or any find returned day {
      any Clock.now returned now { not can_go_and_return(day, request.to, now) }
    }

  // Every 400 for `to`, even the database's for year 0000, comes before any 404 for the path.
  is_taken = on(edit tx, request.to) is not none
  from = date.read()
  if request.to == from {
    fail error.with_field(error.bad_request("must be another date"), "to")
  }

  day = find(edit tx, from)
  if is_taken {
    fail error.conflict("that date is already a shooting day", code: "date_taken")
  }

  // Its wrap would stop counting where it was, just as if it were removed.
  now = Clock.now()
  if rest.is_locked(day, now) { fail day_begun("moved") }

  // If it would be locked on the new date, it couldn't be moved back.
  if rest.is_locked(Day { ..day, date: request.to }, now) {
    fail error.conflict(
      "on that date, the day would be between its general call and seven days after its wrap",
      code: "date_passed",
    )
  }

  row.required(
    tx.execute_one<Day>(
      "update {access.editable_days(office)} set date = {request.to} where date = {from} returning *"
    )
  )
}

// Says that at `now`, `day` owes no rest where it is, and would owe none on the date `to`.
spec fn can_go_and_return(day: Day, to: Date, now: Moment) -> Bool {
  not rest.may_owe_rest(day, now) and not rest.may_owe_rest(Day { ..day, date: to }, now)
}
