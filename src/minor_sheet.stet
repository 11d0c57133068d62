// A day's calls for minors, as the set teacher sees them. minor_calls.stet loads and saves them.
import json { Json }
import sql { Row }
import server/row_ids { Id }
import ./access { Minors }
import ./call_time { CallTime, Offset }
import ./day { Day, instant, is_before, wrapped_at }
import ./minors { Minor }
import ./rest

pub data Call is Row { minor: Minor, role: Text, location: Text, planned_offset_minutes: Offset }

// `call_time` and `offset_minutes` are none if the call would be after the day's wrap.
pub data CallView {
  id: Id<Minors>,
  name: Text,
  role: Text,
  location: Text,
  rest_minutes: Int,
  planned_offset_minutes: Int,
  offset_minutes: Int?,
  call_time: CallTime?,
  is_held: Bool,
}

pub CallView is Json { writes_null = true }

pub fn Call.view(self, day: Day, wrap: Int?) -> CallView {
  call_time = rest.minor_call(day, wrap, @minor.rest_minutes, @planned_offset_minutes)
  offset_minutes = call_time.map(time => time.minutes - day.general_call.minutes)
  CallView {
    id: @minor.id,
    name: @minor.name,
    role: @role,
    location: @location,
    rest_minutes: @minor.rest_minutes,
    planned_offset_minutes: @planned_offset_minutes,
    offset_minutes,
    call_time,
    is_held: offset_minutes != some(@planned_offset_minutes),
  }
}

// Returns the calls as the teacher sees them, earliest first. One that has no time comes before the
// others, since it needs attention.
pub fn sheet(day: Day, shoot: [Day], calls: [Call]) -> List<CallView> {
  // Nobody is left out or added, or shown with someone else's details or time.
  claim result.size == calls.size
  claim every call in calls {
    any shown in result { is_view_of(shown, call, day, shoot) }
  }

  // No time is in the minor's rest, after the day's wrap, or earlier than the teacher planned.
  claim every shown in result { leaves_whole_rest(shown, day, shoot) }
  claim every shown in result {
    if shown.call_time is some(time) { planned(shown, day) <= time.minutes <= day.wrap.minutes }
  }

  // The offset that's shown never disagrees with the time.
  claim every shown in result { has_offset_of_its_time(shown, day) }

  // The teacher is warned of each call that has moved, and of no other.
  claim every shown in result { shown.is_held == not is_at_planned_time(shown, day) }

  // No call is held without need.
  claim every shown in result {
    shown.is_held == not rest.is_allowed(day, shoot, shown.rest_minutes, planned(shown, day))
  }

  // The sheet is in order, and ties stay in the order that they were loaded in, which is by name.
  claim is_in_order_of_time(result)
  claim keeps_order_of_ties(result, calls)

  wrap = rest.last_wrap(day, shoot)
  var views = calls.map(call => call.view(day, wrap))
  views.sort_by(view => view.call_time?.minutes else -1)
  views
}

// The harm: two days' sheets call a minor less than their rest apart, in real minutes. It holds of
// any two calls, so it does of one minor's, whose rest is the same on both.
pub proof fn calls_are_a_rest_apart(
  first_day: Day,
  first_shoot: [Day],
  first_calls: [Call],
  day: Day,
  shoot: [Day],
  calls: [Call],
) {
  require is_before(first_day, day), shoot.has(first_day)
  claim every first in sheet(first_day, first_shoot, first_calls) {
    every next in sheet(day, shoot, calls) {
      if first.call_time is some(from) and next.call_time is some(to) {
        instant(day, to.minutes) - instant(first_day, from.minutes) >= next.rest_minutes
      }
    }
  }
}

// ## What those claims mean

spec fn planned(shown: CallView, day: Day) -> Int {
  day.general_call.minutes + shown.planned_offset_minutes
}

spec fn is_at_planned_time(shown: CallView, day: Day) -> Bool {
  shown.call_time is some(time) and time.minutes == planned(shown, day)
}

// Says that `shown` has this call's details, and the time that rest.stet gives it.
spec fn is_view_of(shown: CallView, call: Call, day: Day, shoot: [Day]) -> Bool {
  shown.id == call.minor.id
    and shown.name == call.minor.name
    and shown.role == call.role
    and shown.location == call.location
    and shown.rest_minutes == call.minor.rest_minutes
    and shown.planned_offset_minutes == call.planned_offset_minutes
    and shown.call_time == rest.minor_call(
      day,
      rest.last_wrap(day, shoot),
      call.minor.rest_minutes,
      call.planned_offset_minutes,
    )
}

// This doesn't use `rest.is_allowed`, so that a slip there can't hide a short rest.
spec fn leaves_whole_rest(shown: CallView, day: Day, shoot: [Day]) -> Bool {
  if shown.call_time is some(time) {
    every other in shoot {
      if is_before(other, day) {
        instant(day, time.minutes) >= wrapped_at(other) + shown.rest_minutes
      }
    }
  }
}

spec fn has_offset_of_its_time(shown: CallView, day: Day) -> Bool {
  if shown.call_time is some(time) {
    shown.offset_minutes is some(offset) and time.minutes == day.general_call.minutes + offset
  } else {
    shown.offset_minutes is none
  }
}

// Says that calls with no time come first, and then the earliest.
spec fn is_in_order_of_time(views: [CallView]) -> Bool {
  every at in 1..views.size {
    if views[at - 1].call_time is some(earlier) {
      views[at].call_time is some(later) and earlier.minutes <= later.minutes
    }
  }
}

spec fn keeps_order_of_ties(views: [CallView], calls: [Call]) -> Bool {
  every second in 0..views.size {
    every first in 0..second {
      if views[first].call_time == views[second].call_time {
        any j in 0..calls.size {
          any i in 0..j {
            calls[i].minor.id == views[first].id and calls[j].minor.id == views[second].id
          }
        }
      }
    }
  }
}
