// A department head's calls for their own crew.
import error
import filters { Filter }
import json { Json }
import sql { Row }
import time { Date }
import server/db { Tx }
import server/db_query
import server/http { Created }
import server/owned
import server/row
import server/row_ids { Id }
import server/verbs { Verbs }
import ./access { CrewCalls, CrewMembers, Head }
import ./call_time { CallTime, Offset }
import ./crew
import ./day { Day }
import ./days
import ./earlier_calls
import ./label { Label }
import ./phrase { Phrase }
import ./turnaround { Worked }

// For one department on one day.
pub const max_calls = 10_000

pub fn add_routes(edit router: http.Router<Text>) {
  // That's the usual limit, but naming it lets more than two long searches run on a core at once.
  router.with(http.Options { time_limit: 30s }, group => {
    group.query("GET /days/:date/calls", list_calls)
  })

  router.change("POST /days/:date/calls", add_call)
  router.query("GET /calls/:id", show_call)
  router.change("PATCH /calls/:id", change_call)
  router.change("DELETE /calls/:id", remove_call)
}

// What a head may set.
data Details is Json, Row { name: Label, role: Label, location: Label, offset_minutes: Offset }

// `crew_id` is none for a call by name.
data Call is Row { id: Id<CrewCalls>, date: Date, crew_id: Id<CrewMembers>?, details: Details }

pub data CallView {
  id: Id<CrewCalls>,
  date: Date,
  crew_id: Id<CrewMembers>?,
  name: Text,
  role: Text,
  location: Text,
  offset_minutes: Int,
  call_time: CallTime,
  short_by_minutes: Int?,
}

pub CallView is Json { writes_null = true }

// A call outlasts its member, so a repeat still gets the first reply once they're removed.
pub CallView is row_ids.Searchable { skip crew_id }

fn Call.view(self, day: Day, ends: turnaround.Ends) -> CallView {
  // Both come from the database, so this is checked on every call.
  require day.date == @date
  claim succeeds == (0 <= day.general_call.minutes + @details.offset_minutes < 100 * 60)
  claim if succeeds { result.offset_minutes == @details.offset_minutes }
  claim if succeeds { is_timed_by(result, day) }
  claim if succeeds {
    result.id == @id
      and result.crew_id == @crew_id
      and result.name == @details.name
      and result.role == @details.role
      and result.location == @details.location
  }

  CallView {
    id: @id,
    date: @date,
    crew_id: @crew_id,
    name: @details.name,
    role: @details.role,
    location: @details.location,
    offset_minutes: @details.offset_minutes,
    call_time: day.call_at(@details.offset_minutes),
    short_by_minutes: @crew_id.map(
      id => turnaround.short_by(ends, id, day, @details.offset_minutes)
    ),
  }
}

// Says that `day` is the call's own, and that the call's time is its general call plus the offset.
spec fn is_timed_by(shown: CallView, day: Day) -> Bool {
  shown.date == day.date
    and shown.call_time.minutes == day.general_call.minutes + shown.offset_minutes
}

// Says that a call by name has no `short_by_minutes`, and that a member's is exactly right for
// their earlier calls, which have been loaded.
spec fn is_flagged_exactly(shown: CallView, day: Day) -> Bool {
  if shown.crew_id is some(id) {
    any earlier_calls.load(_, _, date, members) returned earlier {
      date == day.date
        and members.has(id)
        and shown.short_by_minutes is some(short)
        and turnaround.is_short_by(short, id, day, shown.offset_minutes, earlier)
    }
  } else {
    shown.short_by_minutes is none
  }
}

// Both of those, of a day that the handler has loaded.
spec fn is_right_for_its_day(shown: CallView) -> Bool {
  any days.find returned day { is_timed_by(shown, day) and is_flagged_exactly(shown, day) }
}

// Returns calls of one day as a head sees them.
fn views(edit tx: Tx, head: Head, day: Day, calls: [Call]) -> List<CallView> {
  earlier = earlier_calls.load(edit tx, head, day.date, calls.filter_map(call => call.crew_id))
  ends = turnaround.ends_for(day, earlier)
  calls.map(call => call.view(day, ends))
}

data NewCall is Json {
  name: Label?,
  crew_id: Id<CrewMembers>?,
  role: Label?,
  location: Label,
  offset_minutes: Offset,
}

// Returns the call's name and role. Fails with 400 unless it has a `crew_id`, or else both of
// those.
fn NewCall.name_and_role(self, edit tx: Tx, head: Head) -> (Label, Label) {
  id = @crew_id
    else return (
      error.check_field("name", @name, "is needed, unless there's a crew_id"),
      error.check_field("role", @role, "is needed, unless there's a crew_id"),
    )

  if @name is not none { fail name_is_the_members() }
  member = crew.find(edit tx, head, id)
  (member.name, @role else member.role)
}

fn name_is_the_members() -> error.Error {
  error.with_field(error.bad_request("can't be given for a member's call"), "name")
}

fn add_call(head: Head, edit tx: Tx, date: Date, new: NewCall) -> Created<CallView> {
  claim if succeeds { is_right_for_its_day(result.value) }

  (name, role) = new.name_and_role(edit tx, head)
  day = days.find(edit tx, date)
  if count_calls(edit tx, head, date) >= max_calls { fail day_is_full() }
  _ = day.call_at(new.offset_minutes)  // This refusal comes before already_called.

  call = tx.execute_one<Call>("""
    insert into {access.crew_calls(head)} (date, crew_id, name, role, location, offset_minutes)
    values ({date}, {new.crew_id}, {name}, {role}, {new.location}, {new.offset_minutes})
    on conflict (department_id, crew_id, date) where crew_id is not null do nothing returning *
    """)
    else fail error.conflict("that member already has a call that day", code: "already_called")
  Created(views(edit tx, head, day, [call])[0])
}

pub fn count_calls(edit tx: Tx, head: Head, date: Date) -> Int {
  row.required(tx.one<Int>("select count(*) from {access.crew_calls(head)} where date = {date}"))
}

pub fn day_is_full() -> error.Error {
  error.conflict("a department may have {max_calls} calls on a day", code: "full")
}

// Here and below, another department's call gets 404, as if it didn't exist.
fn show_call(head: Head, edit tx: Tx, id: Id<CrewCalls>) -> CallView {
  claim if succeeds { is_right_for_its_day(result) }

  call = error.found(tx.find<Call>(access.crew_calls(head), id))
  day = days.find(edit tx, call.date)
  views(edit tx, head, day, [call])[0]
}

fn change_call(
  head: Head,
  edit tx: Tx,
  id: Id<CrewCalls>,
  sent: http.Later<json.Doc>,
  patch: http.Patch<Details>,
) -> CallView {
  claim if succeeds { is_right_for_its_day(result) }

  calls = access.crew_calls(head)
  before = error.found(tx.find<Call>(calls, id))
  if before.crew_id is not none and sent.read().root().get("name") is not none {
    fail name_is_the_members()
  }

  after = Call { ..copy before, details: patch.applied_to(before.details) }
  tx.save(calls, before, after)
  day = days.find(edit tx, after.date)
  views(edit tx, head, day, [after])[0]
}

fn remove_call(head: Head, edit tx: Tx, id: Id<CrewCalls>) {
  tx.must_change("delete from {access.crew_calls(head)} where id = {id}")
}

// ## A day's list

// A Bool would also take words such as "yes" and "on".
type TrueOrFalse = Text where it == "true" or it == "false", "must be true or false"

// `role` and `location` have to match exactly. `search` is any part of a name, a role or a
// location. `short=false` keeps the calls by name too.
data Search is http.Query {
  role: Label? = none,
  location: Label? = none,
  search: Label? = none,
  short: TrueOrFalse? = none,
  sort: Text = "call_time",
}

// `total` counts the matches on all pages.
data CallList { day: Day, total: Int, items: List<CallView>, next: Text? }
CallList is Json { writes_null = true }

fn list_calls(
  head: Head,
  edit tx: Tx,
  date: Date,
  search: Search,
  paging: owned.Wanted<200>,
) -> CallList {
  claim if succeeds {
    any days.find(_, asked) returned day { asked == date and day == result.day }
  }

  claim if succeeds {
    every shown in result.items {
      is_timed_by(shown, result.day) and is_flagged_exactly(shown, result.day)
    }
  }

  day = days.find(edit tx, date)
  var calls = access.crew_calls(head).read_only()
  if search.short is some(wanted) {
    (ids, keeps_short) = (short_calls(edit tx, head, day), wanted == "true")
    calls = calls.where("(id in (select unnest({ids}::uuid[]))) = {keeps_short}")
  }

  if search.search is some(part) {
    ids = calls_with(edit tx, head, date, part)

    // With `is true`, Postgres hashes the ids, and doesn't look each one up.
    calls = calls.where("(id in (select unnest({ids}::uuid[]))) is true")
  }

  query = db_query.build("calls", search.filter(date), search.order(), _ => calls_table(calls))
  total = row.required(tx.one<Int>(query.select_count()))
  page = query.page_in<Call>(edit tx, paging.page())
  CallList { day, total, items: views(edit tx, head, day, page.items), next: page.next }
}

data Texts is Row { id: Id<CrewCalls>, name: Text, role: Text, location: Text, offset_minutes: Int }

// Returns the ids of the department's calls on `date` that have `part` in one of their texts.
// Fails with 400 if it has a NUL, as a text that's sent to the database does.
fn calls_with(edit tx: Tx, head: Head, date: Date, part: Str) -> List<Id<CrewCalls>> {
  if part.has('\0') {
    fail error.with_field(error.bad_request("can't have a NUL"), "search")
  }

  phrase = Phrase(part)
  calls = access.crew_calls(head).read_only().where("date = {date}")
  var ids = List<Id<CrewCalls>>(), wanted = db.PageRequest { limit: 500 }

  // A full day of long texts can take most of a second. Other requests run between its pages.
  loop {
    page = tx.page<Texts>(calls, "offset_minutes, name, id", wanted)
    ids.append(page.items.filter(call => call.has(phrase)).map(call => call.id))
    wanted.after = page.next else return ids
  }
}

fn Texts.has(self, phrase: Phrase) -> Bool {
  phrase.is_in(@name) or phrase.is_in(@role) or phrase.is_in(@location)
}

data MembersCall is Row { id: Id<CrewCalls>, crew_id: Id<CrewMembers>, offset_minutes: Offset }

// Returns the ids of the department's calls on `day` that are short by a minute or more.
fn short_calls(edit tx: Tx, head: Head, day: Day) -> List<Id<CrewCalls>> {
  // Of the calls that were loaded, no short one is left out, and no other is added.
  claim if succeeds {
    any Tx.all<MembersCall> returned calls {
      any earlier_calls.load(_, _, date, members) returned earlier {
        date == day.date
          and (every call in calls {
            members.has(call.crew_id) and (call.is_rested(day, earlier) or result.has(call.id))
          })
          and (every id in result {
            any call in calls { call.id == id and not call.is_rested(day, earlier) }
          })
      }
    }
  }

  calls = tx.all<MembersCall>("""
    select id, crew_id, offset_minutes from {access.crew_calls(head)}
    where date = {day.date} and crew_id is not null
    """)
  earlier = earlier_calls.load(edit tx, head, day.date, calls.map(call => call.crew_id))
  ends = turnaround.ends_for(day, earlier)
  calls
    .filter(call => turnaround.short_by(ends, call.crew_id, day, call.offset_minutes) > 0)
    .map(call => call.id)
}

spec fn MembersCall.is_rested(self, day: Day, earlier: [Worked]) -> Bool {
  turnaround.is_short_by(0, @crew_id, day, @offset_minutes, earlier)
}

fn calls_table(calls: sql.Rows<CrewCalls>) -> db_query.Table {
  db_query.table(
    calls,
    fields: [
      db_query.column("id", :uuid),
      db_query.column("date", :date),
      db_query.column("crew_id", :uuid),
      db_query.column("name", :text),
      db_query.column("role", :text),
      db_query.column("location", :text),
      db_query.column("offset_minutes", :int),
    ],
    rule: filters.everything(),  // The rows are already only this head's.
  )
}

fn Search.filter(self, date: Date) -> Filter {
  var tests: List<Filter> = [filters.compare("date", :equal, :date(date))]
  if @role is some(role) { tests.push(filters.compare("role", :equal, :text(role))) }
  if @location is some(place) {
    tests.push(filters.compare("location", :equal, :text(place)))
  }

  :all_of(tests)
}

// A day's calls share one general call, so their offsets are in the order of their times.
fn Search.order(self) -> List<filters.Sort> {
  filters.parse_sort(match @sort {
    "call_time" | "" => "offset_minutes,name"
    "-call_time" => "-offset_minutes,name"
    else => fail error.with_field(error.bad_request("must be call_time or -call_time"), "sort")
  })
}
