// How far a member's call cuts into their turnaround. That's never stored. It's worked out here
// each time that it's shown, so it follows every change to a day, a call or a member.
import server/row_ids { Id }
import ./access { CrewMembers }
import ./call_time { Offset }
import ./crew { TurnaroundMinutes }
import ./day { Day, instant, is_before, wrapped_at }

// A call from more days ago than this can't make one short, so it needn't be loaded. See
// `older_calls_never_count`.
pub const days_back = 12

// A member's call on some day, and the turnaround that they need after it.
pub data Worked {
  crew_id: Id<CrewMembers>,
  turnaround_minutes: TurnaroundMinutes,
  day: Day,
  offset_minutes: Offset,
}

// When each member's turnaround ends, in minutes since 1970 in UTC.
pub type Ends = Map<Id<CrewMembers>, Int>

// Returns the ends that apply to calls on `day`. A member who has no earlier call has none.
pub fn ends_for(day: Day, calls: [Worked]) -> Ends {
  claim every call in calls {
    if is_before(call.day, day) {
      result.get(call.crew_id) is some(end) and end >= free_at(call)
    }
  }

  claim every member, end in result {
    any call in calls { is_earlier(call, member, day) and end == free_at(call) }
  }

  var ends = Ends()
  for call in calls {
    if call.day.date >= day.date { continue }
    finish = max(call.day.wrap.minutes, call.day.general_call.minutes + call.offset_minutes)
    end = call.day.midnight() + finish + call.turnaround_minutes
    ends[call.crew_id] = max(end, ends.get(call.crew_id) else end)
  }

  ends
}

// Returns the minutes from a member's call to the end of their turnaround, or 0 if that has ended.
pub fn short_by(ends: Ends, member: Id<CrewMembers>, day: Day, offset: Offset) -> Int {
  end = ends.get(member) else return 0
  max(end - (day.midnight() + day.general_call.minutes + offset), 0)
}

// Says that a member's call on `day` would have to be `short` minutes later, and no more, to leave
// their whole turnaround after each of their earlier `calls`.
pub spec fn is_short_by(
  short: Int,
  member: Id<CrewMembers>,
  day: Day,
  offset: Int,
  calls: [Worked],
) -> Bool {
  moved = called_at(day, offset) + short
  short >= 0
    and (every call in calls {
      if is_earlier(call, member, day) { moved >= free_at(call) }
    })
    and (short == 0
      or any call in calls { is_earlier(call, member, day) and moved == free_at(call) })
}

// The harm: a call shows 0 though it comes less than a turnaround after an earlier day's call, or
// after that day's wrap.
pub proof fn short_call_is_never_missed(day: Day, offset: Offset, calls: [Worked]) {
  claim every call in calls {
    if is_before(call.day, day) and short_by(ends_for(day, calls), call.crew_id, day, offset) == 0 {
      called_at(day, offset) - wrapped_at(call.day) >= call.turnaround_minutes
        and called_at(day, offset) - called_at(call.day, call.offset_minutes)
          >= call.turnaround_minutes
    }
  }
}

// The database keeps every call between 00:00 and 99:59.
pub proof fn older_calls_never_count(day: Day, offset: Offset, call: Worked) {
  require day.general_call.plus(offset) is not none
  require call.day.general_call.plus(call.offset_minutes) is not none
  claim if call.day.date.day_number() < day.date.day_number() - days_back {
    free_at(call) <= called_at(day, offset)
  }
}

spec fn is_earlier(call: Worked, member: Id<CrewMembers>, day: Day) -> Bool {
  call.crew_id == member and is_before(call.day, day)
}

spec fn called_at(day: Day, offset: Int) -> Int { instant(day, day.general_call.minutes + offset) }

// When the turnaround after this call's day ends.
spec fn free_at(call: Worked) -> Int {
  max(wrapped_at(call.day), called_at(call.day, call.offset_minutes)) + call.turnaround_minutes
}
