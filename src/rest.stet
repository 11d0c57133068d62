// When a minor may be called. A minor's call time is never stored. It's worked out here each time
// that it's shown, so no change to a wrap, a general call or a rest can leave it too early or
// too late.
import ./call_time { CallTime, Offset }
import ./day { Day, instant, is_before, minutes_per_day, wrapped_at }

const longest_rest = 7 * minutes_per_day

pub type RestMinutes = Int where 1 <= it <= longest_rest

// Returns the latest wrap of the days before `day`, in minutes from the midnight that begins `day`,
// on its clock. Returns none on the shoot's first day.
pub fn last_wrap(day: Day, shoot: [Day]) -> Int? {
  claim (result is not none) == (any other in shoot { is_before(other, day) })
  claim if result is some(wrap) {
    (every other in shoot {
      if is_before(other, day) { wrapped_at(other) <= instant(day, wrap) }
    })
      and (any other in shoot {
        is_before(other, day) and wrapped_at(other) == instant(day, wrap)
      })
  }

  midnight = day.midnight()
  var latest: Int? = none
  for other in shoot {
    if other.date >= day.date { continue }
    wrap = other.midnight() + other.wrap.minutes - midnight
    latest = max(wrap, latest else wrap)
  }

  latest
}

// Returns the end of the rest that follows `wrap`, or 00:00 if that's later.
pub fn earliest_call(wrap: Int?, rest: RestMinutes) -> Int {
  if wrap is some(at) { max(at + rest, 0) } else { 0 }
}

// Returns the general call plus `offset`, unless that's before the rest ends or before 00:00, when
// the call is held until then. Returns none if it would be after the day's own wrap, since the next
// rest counts from there.
pub fn minor_call(day: Day, wrap: Int?, rest: RestMinutes, offset: Offset) -> CallTime? {
  spec planned = day.general_call.minutes + offset
  spec first_allowed = if wrap is some(at) and at + rest > 0 { at + rest } else { 0 }
  claim (result is not none) == (planned <= day.wrap.minutes and first_allowed <= day.wrap.minutes)
  claim if result is some(call) {
    call.minutes == if planned >= first_allowed { planned } else { first_allowed }
  }

  minutes = max(day.general_call.minutes + offset, earliest_call(wrap, rest))
  if minutes > day.wrap.minutes { return none }
  CallTime { minutes }
}

// The harm: a minor gets less than their rest, in real minutes, between any earlier day's wrap and
// their call.
pub proof fn rest_is_never_cut_short(day: Day, shoot: [Day], rest: RestMinutes, offset: Offset) {
  claim if minor_call(day, last_wrap(day, shoot), rest, offset) is some(call) {
    every other in shoot {
      if is_before(other, day) { instant(day, call.minutes) - wrapped_at(other) >= rest }
    }
  }
}

// Returns true while the day is locked to its date, so that it can't be removed or moved. That's
// from its general call until the longest rest after its wrap has ended. Going by the minors' own
// rests would tell the office about them.
pub fn is_locked(day: Day, now: Moment) -> Bool {
  claim result == may_owe_rest(day, now)

  minutes = now.micros().floor_div(60_000_000) - day.midnight()
  day.general_call.minutes <= minutes < day.wrap.minutes + longest_rest
}

// Says that this time is from 00:00 to the wrap of `day`, and that it leaves the whole rest after
// every earlier day's wrap.
pub spec fn is_allowed(day: Day, shoot: [Day], rest: Int, minutes: Int) -> Bool {
  0 <= minutes <= day.wrap.minutes and every other in shoot {
    if is_before(other, day) { instant(day, minutes) - wrapped_at(other) >= rest }
  }
}

// Says that `day` has begun, and that some minor's rest after it could still be to come or running.
pub spec fn may_owe_rest(day: Day, now: Moment) -> Bool {
  instant(day, day.general_call.minutes) * 60_000_000 <= now.micros()
    and any rest: RestMinutes { now.micros() < (wrapped_at(day) + rest) * 60_000_000 }
}
