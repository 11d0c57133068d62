// A head's list of their department's calls on one day, with its filters, its order and its pages.
import error
import filters { Filter }
import json { Json }
import sql { Row }
import time { Date }
import server/db { Tx }
import server/db_query
import server/http
import server/row
import server/row_ids { Id }
import server/verbs { Verbs }
import ./access { CrewCalls, CrewMembers, Head }
import ./call_time { Offset }
import ./crew_calls { Call, CallView, is_flagged_exactly, is_timed_by, views }
import ./day { Day }
import ./days
import ./earlier_calls
import ./label { Label }
import ./paging { Paging }
import ./searches
import ./turnaround { Worked }

pub fn add_routes(edit router: http.Router<Text>) {
  // Searching a full day can take more CPU time than a request normally gets. The server only lets
  // two such requests run on a core at once, unless their route has a time limit of its own. So
  // this route sets one, though it's the same as the default.
  router.with(http.Options { time_limit: 30s }, group => {
    group.query("GET /days/:date/calls", list_calls)
  })
}

// A Bool would also take words such as "yes" and "on".
type TrueOrFalse = Text where it == "true" or it == "false", "must be true or false"

// `role` and `location` have to match exactly. `search` is any part of a name, a role or a
// location. `short=false` keeps the calls by name too.
data Options is http.Query {
  role: Label? = none,
  location: Label? = none,
  search: Label? = none,
  short: TrueOrFalse? = none,
  sort: Text = "call_time",
}

// `total` counts the matches on all pages.
data CallList { day: Day, total: Int, items: List<CallView>, next: Text? }
CallList is Json { writes_null = true }

fn list_calls(head: Head, edit tx: Tx, date: Date, options: Options, paging: Paging) -> CallList {
  claim if succeeds {
    any days.find(_, asked) returned day { asked == date and day == result.day }
  }

  claim if succeeds {
    every shown in result.items {
      is_timed_by(shown, result.day) and is_flagged_exactly(shown, result.day)
    }
  }

  day = days.find(edit tx, date)
  calls = preselected(edit tx, head, day, options)
  query = db_query.build("calls", options.filter(date), options.order(), _ => calls_table(calls))
  total = row.required(tx.one<Int>(query.select_count()))
  page = query.page_in<Call>(edit tx, paging.page())
  CallList { day, total, items: views(edit tx, head, day, page.items), next: page.next }
}

// Returns the department's calls, narrowed by `short` and `search`. The server works those two out
// itself, and Postgres applies the rest of the options.
fn preselected(edit tx: Tx, head: Head, day: Day, options: Options) -> sql.Rows<CrewCalls> {
  var calls = access.crew_calls(head).read_only()
  if options.short is some(wanted) {
    calls = by_ids(calls, short_calls(edit tx, head, day), keep: wanted == "true")
  }

  if options.search is some(part) {
    calls = by_ids(calls, searches.matching_calls(edit tx, head, day.date, part), keep: true)
  }

  calls
}

// Returns the calls that have one of these ids if `keep` is true, and otherwise all the others.
fn by_ids(calls: sql.Rows<CrewCalls>, ids: [Id<CrewCalls>], keep: Bool) -> sql.Rows<CrewCalls> {
  // Inside a comparison, Postgres hashes the ids. With a bare `in`, it may look each one up.
  calls.where("(id in (select unnest({ids}::uuid[]))) = {keep}")
}

data MembersCall is Row { id: Id<CrewCalls>, crew_id: Id<CrewMembers>, offset_minutes: Offset }

// Returns the ids of the department's calls on `day` that are short by a minute or more.
fn short_calls(edit tx: Tx, head: Head, day: Day) -> List<Id<CrewCalls>> {
  // Of the calls that were loaded, no short one is left out, and no other is added.
  claim if succeeds {
    any Tx.all<MembersCall> returned calls {
      any earlier_calls.load(_, _, date, members) returned earlier {
        date == day.date
          and (every call in calls {
            members.has(call.crew_id) and (call.is_rested(day, earlier) or result.has(call.id))
          })
          and (every id in result {
            any call in calls { call.id == id and not call.is_rested(day, earlier) }
          })
      }
    }
  }

  calls = tx.all<MembersCall>("""
    select id, crew_id, offset_minutes from {access.crew_calls(head)}
    where date = {day.date} and crew_id is not null
    """)
  earlier = earlier_calls.load(edit tx, head, day.date, calls.map(call => call.crew_id))
  ends = turnaround.ends_for(day, earlier)
  calls
    .filter(call => turnaround.short_by(ends, call.crew_id, day, call.offset_minutes) > 0)
    .map(call => call.id)
}

spec fn MembersCall.is_rested(self, day: Day, earlier: [Worked]) -> Bool {
  turnaround.is_short_by(0, @crew_id, day, @offset_minutes, earlier)
}

fn calls_table(calls: sql.Rows<CrewCalls>) -> db_query.Table {
  db_query.table(
    calls,
    fields: [
      db_query.column("id", :uuid),
      db_query.column("date", :date),
      db_query.column("crew_id", :uuid),
      db_query.column("name", :text),
      db_query.column("role", :text),
      db_query.column("location", :text),
      db_query.column("offset_minutes", :int),
    ],
    rule: filters.everything(),  // The rows are already only this head's.
  )
}

fn Options.filter(self, date: Date) -> Filter {
  var tests: List<Filter> = [filters.compare("date", :equal, :date(date))]
  if @role is some(role) { tests.push(filters.compare("role", :equal, :text(role))) }
  if @location is some(place) {
    tests.push(filters.compare("location", :equal, :text(place)))
  }

  :all_of(tests)
}

// A day's calls share one general call, so their offsets are in the order of their times.
fn Options.order(self) -> List<filters.Sort> {
  filters.parse_sort(match @sort {
    "call_time" | "" => "offset_minutes,name"
    "-call_time" => "-offset_minutes,name"
    else => fail error.with_field(error.bad_request("must be call_time or -call_time"), "sort")
  })
}
