// A department head adds, reads, changes and removes their own crew's calls, one at a time.
// call_list.stet lists a day's calls, and copies.stet copies them.
import error
import json { Json }
import sql { Row }
import time { Date }
import server/db { Tx }
import server/http { Created }
import server/row
import server/row_ids { Id }
import server/verbs { Verbs }
import ./access { CrewCalls, CrewMembers, Head }
import ./call_time { CallTime, Offset }
import ./crew
import ./day { Day }
import ./days
import ./earlier_calls
import ./label { Label }
import ./turnaround

// For one department on one day.
pub const max_calls = 10_000

pub fn add_routes(edit router: http.Router<Text>) {
  router.change("POST /days/:date/calls", add_call)
  router.query("GET /calls/:id", show_call)
  router.change("PATCH /calls/:id", change_call)
  router.change("DELETE /calls/:id", remove_call)
}

// What a head may set.
data Details is Json, Row { name: Label, role: Label, location: Label, offset_minutes: Offset }

// `crew_id` is none for a call by name.
pub data Call is Row { id: Id<CrewCalls>, date: Date, crew_id: Id<CrewMembers>?, details: Details }

pub data CallView {
  id: Id<CrewCalls>,
  date: Date,
  crew_id: Id<CrewMembers>?,
  name: Text,
  role: Text,
  location: Text,
  offset_minutes: Int,
  call_time: CallTime,
  short_by_minutes: Int?,
}

pub CallView is Json { writes_null = true }

// A call outlasts its member, so a repeat still gets the first reply once they're removed.
pub CallView is row_ids.Searchable { skip crew_id }

fn Call.view(self, day: Day, ends: turnaround.Ends) -> CallView {
  // Both come from the database, so this is checked on every call.
  require day.date == @date
  claim succeeds == (0 <= day.general_call.minutes + @details.offset_minutes < 100 * 60)
  claim if succeeds { result.offset_minutes == @details.offset_minutes }
  claim if succeeds { is_timed_by(result, day) }
  claim if succeeds {
    result.id == @id
      and result.crew_id == @crew_id
      and result.name == @details.name
      and result.role == @details.role
      and result.location == @details.location
  }

  CallView {
    id: @id,
    date: @date,
    crew_id: @crew_id,
    name: @details.name,
    role: @details.role,
    location: @details.location,
    offset_minutes: @details.offset_minutes,
    call_time: day.call_at(@details.offset_minutes),
    short_by_minutes: @crew_id.map(
      id => turnaround.short_by(ends, id, day, @details.offset_minutes)
    ),
  }
}

// Says that `day` is the call's own, and that the call's time is its general call plus the offset.
pub spec fn is_timed_by(shown: CallView, day: Day) -> Bool {
  shown.date == day.date
    and shown.call_time.minutes == day.general_call.minutes + shown.offset_minutes
}

// Says that a call by name has no `short_by_minutes`, and that a member's is exactly right for
// their earlier calls, which have been loaded.
pub spec fn is_flagged_exactly(shown: CallView, day: Day) -> Bool {
  if shown.crew_id is some(id) {
    any earlier_calls.load(_, _, date, members) returned earlier {
      date == day.date
        and members.has(id)
        and shown.short_by_minutes is some(short)
        and turnaround.is_short_by(short, id, day, shown.offset_minutes, earlier)
    }
  } else {
    shown.short_by_minutes is none
  }
}

// Both of those, of a day that the handler has loaded.
spec fn is_right_for_its_day(shown: CallView) -> Bool {
  any days.find returned day { is_timed_by(shown, day) and is_flagged_exactly(shown, day) }
}

// Returns calls of one day as a head sees them.
pub fn views(edit tx: Tx, head: Head, day: Day, calls: [Call]) -> List<CallView> {
  earlier = earlier_calls.load(edit tx, head, day.date, calls.filter_map(call => call.crew_id))
  ends = turnaround.ends_for(day, earlier)
  calls.map(call => call.view(day, ends))
}

data NewCall is Json {
  name: Label?,
  crew_id: Id<CrewMembers>?,
  role: Label?,
  location: Label,
  offset_minutes: Offset,
}

// Returns the call's name and role. Fails with 400 unless it has a `crew_id`, or else both of
// those.
fn NewCall.name_and_role(self, edit tx: Tx, head: Head) -> (Label, Label) {
  id = @crew_id
    else return (
      error.check_field("name", @name, "is needed, unless there's a crew_id"),
      error.check_field("role", @role, "is needed, unless there's a crew_id"),
    )

  if @name is not none { fail name_is_the_members() }
  member = crew.find(edit tx, head, id)
  (member.name, @role else member.role)
}

fn name_is_the_members() -> error.Error {
  error.with_field(error.bad_request("can't be given for a member's call"), "name")
}

fn add_call(head: Head, edit tx: Tx, date: Date, new: NewCall) -> Created<CallView> {
  claim if succeeds { is_right_for_its_day(result.value) }

  (name, role) = new.name_and_role(edit tx, head)
  day = days.find(edit tx, date)
  if count_calls(edit tx, head, date) >= max_calls { fail day_is_full() }
  _ = day.call_at(new.offset_minutes)  // This refusal comes before already_called.

  call = tx.execute_one<Call>("""
    insert into {access.crew_calls(head)} (date, crew_id, name, role, location, offset_minutes)
    values ({date}, {new.crew_id}, {name}, {role}, {new.location}, {new.offset_minutes})
    on conflict (department_id, crew_id, date) where crew_id is not null do nothing returning *
    """)
    else fail error.conflict("that member already has a call that day", code: "already_called")
  Created(views(edit tx, head, day, [call])[0])
}

pub fn count_calls(edit tx: Tx, head: Head, date: Date) -> Int {
  row.required(tx.one<Int>("select count(*) from {access.crew_calls(head)} where date = {date}"))
}

pub fn day_is_full() -> error.Error {
  error.conflict("a department may have {max_calls} calls on a day", code: "full")
}

// Here and below, another department's call gets 404, as if it didn't exist.
fn show_call(head: Head, edit tx: Tx, id: Id<CrewCalls>) -> CallView {
  claim if succeeds { is_right_for_its_day(result) }

  call = error.found(tx.find<Call>(access.crew_calls(head), id))
  day = days.find(edit tx, call.date)
  views(edit tx, head, day, [call])[0]
}

fn change_call(
  head: Head,
  edit tx: Tx,
  id: Id<CrewCalls>,
  sent: http.Later<json.Doc>,
  patch: http.Patch<Details>,
) -> CallView {
  claim if succeeds { is_right_for_its_day(result) }

  calls = access.crew_calls(head)
  before = error.found(tx.find<Call>(calls, id))
  if before.crew_id is not none and sent.read().root().get("name") is not none {
    fail name_is_the_members()
  }

  after = Call { ..copy before, details: patch.applied_to(before.details) }
  tx.save(calls, before, after)
  day = days.find(edit tx, after.date)
  views(edit tx, head, day, [after])[0]
}

fn remove_call(head: Head, edit tx: Tx, id: Id<CrewCalls>) {
  tx.must_change("delete from {access.crew_calls(head)} where id = {id}")
}
