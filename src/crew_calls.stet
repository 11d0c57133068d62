// A department head's calls for their own crew.
import error
import filters { Filter }
import json { Json }
import sql { Row }
import time { Date }
import server/db { Tx }
import server/db_query
import server/http { Created }
import server/owned
import server/row
import server/row_ids { Id }
import server/verbs { Verbs }
import ./access { CrewCalls, Head }
import ./call_time { CallTime, Offset }
import ./day { Day }
import ./days
import ./label { Label }

// For one department on one day.
const max_calls = 10_000

pub fn add_routes(edit router: http.Router<Text>) {
  router.query("GET /days/:date/calls", list_calls)
  router.change("POST /days/:date/calls", add_call)
  router.query("GET /calls/:id", show_call)
  router.change("PATCH /calls/:id", change_call)
  router.change("DELETE /calls/:id", remove_call)
}

// What a head may set.
data Details is Json, Row { name: Label, role: Label, location: Label, offset_minutes: Offset }

data Call is Row { id: Id<CrewCalls>, date: Date, details: Details }

data CallView is Json {
  id: Id<CrewCalls>,
  date: Date,
  name: Text,
  role: Text,
  location: Text,
  offset_minutes: Int,
  call_time: CallTime,
}

fn Call.view(self, day: Day) -> CallView {
  // Both come from the database, so this is checked on every call.
  require day.date == @date
  claim succeeds == (0 <= day.general_call.minutes + @details.offset_minutes < 100 * 60)
  claim if succeeds { result.offset_minutes == @details.offset_minutes }
  claim if succeeds { is_timed_by(result, day) }
  claim if succeeds {
    result.id == @id
      and result.name == @details.name
      and result.role == @details.role
      and result.location == @details.location
  }

  CallView {
    id: @id,
    date: @date,
    name: @details.name,
    role: @details.role,
    location: @details.location,
    offset_minutes: @details.offset_minutes,
    call_time: day.call_at(@details.offset_minutes),
  }
}

// Says that `day` is the call's own, and that the call's time is its general call plus the offset.
spec fn is_timed_by(shown: CallView, day: Day) -> Bool {
  shown.date == day.date
    and shown.call_time.minutes == day.general_call.minutes + shown.offset_minutes
}

// The same, of a day that the handler has loaded.
spec fn is_timed_by_its_day(shown: CallView) -> Bool {
  any days.find returned day { is_timed_by(shown, day) }
}

fn add_call(head: Head, edit tx: Tx, date: Date, new: Details) -> Created<CallView> {
  claim if succeeds { is_timed_by_its_day(result.value) }

  (day, calls) = (days.find(edit tx, date), access.crew_calls(head))
  if row.required(tx.one<Int>("select count(*) from {calls} where date = {date}")) >= max_calls {
    fail error.conflict("a department may have {max_calls} calls on a day", code: "full")
  }

  call = row.required(tx.execute_one<Call>("""
    insert into {calls} (date, name, role, location, offset_minutes)
    values ({date}, {new.name}, {new.role}, {new.location}, {new.offset_minutes}) returning *
    """))
  Created(call.view(day))
}

// Here and below, another department's call gets 404, as if it didn't exist.
fn show_call(head: Head, edit tx: Tx, id: Id<CrewCalls>) -> CallView {
  claim if succeeds { is_timed_by_its_day(result) }

  call = error.found(tx.find<Call>(access.crew_calls(head), id))
  call.view(days.find(edit tx, call.date))
}

fn change_call(head: Head, edit tx: Tx, id: Id<CrewCalls>, patch: http.Patch<Details>) -> CallView {
  claim if succeeds { is_timed_by_its_day(result) }

  calls = access.crew_calls(head)
  before = error.found(tx.find<Call>(calls, id))
  after = Call { ..copy before, details: patch.applied_to(before.details) }
  tx.save(calls, before, after)
  after.view(days.find(edit tx, after.date))
}

fn remove_call(head: Head, edit tx: Tx, id: Id<CrewCalls>) {
  tx.must_change("delete from {access.crew_calls(head)} where id = {id}")
}

// ## A day's list

// `role` and `location` have to match exactly. `search` is any part of a name, a role or a
// location.
data Search is http.Query {
  role: Label? = none,
  location: Label? = none,
  search: Label? = none,
  sort: Text = "call_time",
}

// `total` counts the matches on all pages.
data CallList { day: Day, total: Int, items: List<CallView>, next: Text? }
CallList is Json { writes_null = true }

fn list_calls(
  head: Head,
  edit tx: Tx,
  date: Date,
  search: Search,
  paging: owned.Wanted<200>,
) -> CallList {
  claim if succeeds {
    any days.find(_, asked) returned day { asked == date and day == result.day }
  }

  claim if succeeds {
    every shown in result.items { is_timed_by(shown, result.day) }
  }

  (day, calls) = (days.find(edit tx, date), access.crew_calls(head).read_only())
  query = db_query.build("calls", search.filter(date), search.order(), _ => calls_table(calls))
  total = row.required(tx.one<Int>(query.select_count()))
  page = query.page_in<Call>(edit tx, paging.page())
  CallList { day, total, items: page.items.map(call => call.view(day)), next: page.next }
}

fn calls_table(calls: sql.Rows<CrewCalls>) -> db_query.Table {
  db_query.table(
    calls,
    fields: [
      db_query.column("id", :uuid),
      db_query.column("date", :date),
      db_query.column("name", :text),
      db_query.column("role", :text),
      db_query.column("location", :text),
      db_query.column("offset_minutes", :int),
    ],
    rule: filters.everything(),  // The rows are already only this head's.
  )
}

fn Search.filter(self, date: Date) -> Filter {
  var tests: List<Filter> = [filters.compare("date", :equal, :date(date))]
  if @role is some(role) { tests.push(filters.compare("role", :equal, :text(role))) }
  if @location is some(place) {
    tests.push(filters.compare("location", :equal, :text(place)))
  }

  if @search is some(part) {
    fields = ["name", "role", "location"]
    tests.push(:any_of(fields.map(field => filters.compare(field, :contains, :text(part)))))
  }

  :all_of(tests)
}

// A day's calls share one general call, so their offsets are in the order of their times.
fn Search.order(self) -> List<filters.Sort> {
  filters.parse_sort(match @sort {
    "call_time" | "" => "offset_minutes,name"
    "-call_time" => "-offset_minutes,name"
    else => fail error.with_field(error.bad_request("must be call_time or -call_time"), "sort")
  })
}
