// Loads the calls that turnaround.stet measures a member's turnaround from.
import sql { Row }
import time { Date }
import server/db { Tx }
import server/row_ids { Id }
import ./access { CrewMembers, Head }
import ./call_time { Offset }
import ./crew
import ./day { Day }
import ./turnaround { Worked }

data EarlierCall is Row { crew_id: Id<CrewMembers>, day: Day, offset_minutes: Offset }

// Returns the calls whose turnarounds could still be running for these members on `date`.
pub fn load(edit tx: Tx, head: Head, date: Date, members: [Id<CrewMembers>]) -> List<Worked> {
  if members.is_empty() { return [] }
  calls = tx.all<EarlierCall>("""
    select crew_id, offset_minutes, shoot_day.*
    from {access.crew_calls(head)} join {access.days()} using (date)
    where crew_id = any({members})
      and date >= {date}::date - {turnaround.days_back}::int and date < {date}
    """)

  // In a join, Postgres may scan a new department's whole crew list for each call.
  needed = crew.turnarounds(edit tx, head, members)
  calls.map(call => Worked {
    crew_id: call.crew_id,
    turnaround_minutes: needed[call.crew_id],
    day: call.day,
    offset_minutes: call.offset_minutes,
  })
}
