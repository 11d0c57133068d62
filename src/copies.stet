// A head copies their members' calls from one day to another.
import error
import json { Json }
import time { Date }
import server/db { Tx }
import server/http
import server/verbs { Verbs }
import ./access { Head }
import ./call_time { Offset }
import ./crew_calls { count_calls, day_is_full, max_calls }
import ./days
import ./label { Label }

pub fn add_routes(edit router: http.Router<Text>) {
  router.change("POST /days/:date/calls/copy", copy_calls)
}

// A `location` replaces the one in every copy.
data CopyRequest is Json { from: Date, location: Label? }

data CopyCounts is Json { copied: Int, skipped: Int }

fn copy_calls(head: Head, edit tx: Tx, date: Date, request: CopyRequest) -> CopyCounts {
  if request.from == date {
    fail error.with_field(error.bad_request("must be another date"), "from")
  }

  day = days.find(edit tx, date)
  _ = days.find(edit tx, request.from)
  calls = access.crew_calls(head)

  // Postgres hashes a `not in`. With `not exists`, it may scan a new day once for each member.
  originals = calls.read_only().where("""
    date = {request.from} and crew_id is not null and crew_id not in (
      select other.crew_id from {calls} other where other.date = {date} and other.crew_id is not null)
    """)

  offsets = tx.all<Offset>("select offset_minutes from {originals}")
  if count_calls(edit tx, head, date) + offsets.size > max_calls { fail day_is_full() }
  if offsets.any(offset => day.general_call.plus(offset) is none) {
    fail error.bad_request("that would put a call before 00:00 or after 99:59")
  }

  skipped = count_calls(edit tx, head, request.from) - offsets.size
  tx.execute("""
    insert into {calls} (date, crew_id, name, role, location, offset_minutes)
    select {date}::date, crew_id, name, role, coalesce({request.location}, location), offset_minutes
    from {originals}
    """)
  CopyCounts { copied: offsets.size, skipped }
}
