// A shooting day, and its clock.
import error
import json { Json }
import sql { Row }
import time { Date }
import ./call_time { CallTime, Offset }

pub const minutes_per_day = 24 * 60

// From UTC-12 to UTC+14, which covers the world's clocks.
pub type UtcOffset = Int where -12 * 60 <= it <= 14 * 60

// All of a day's times are on one clock, which is `utc_offset_minutes` ahead of UTC. That keeps a
// rest its full length when the clocks change or the unit travels.
pub data Day is Json, Row {
  date: Date,
  general_call: CallTime,
  wrap: CallTime,
  utc_offset_minutes: UtcOffset,
}

// Returns the midnight that begins the day, in minutes since 1970 in UTC. Adding one of the day's
// times to it gives a number that can be compared with another day's.
pub fn Day.midnight(self) -> Int { @date.day_number() * minutes_per_day - @utc_offset_minutes }

// Returns the call that's `offset` minutes from the general call. Fails with 400 if HH:MM can't say
// it.
pub fn Day.call_at(self, offset: Offset) -> CallTime {
  claim succeeds == (0 <= @general_call.minutes + offset < 100 * 60)
  claim if succeeds { result.minutes == @general_call.minutes + offset }

  error.check_field(
    "offset_minutes",
    @general_call.plus(offset),
    "would put the call before 00:00 or after 99:59",
  )
}

// ## For claims
// These don't call `midnight`, since a slip there would then be in the claims too.

// A time on a day's call sheet, in minutes since 1970 in UTC.
pub spec fn instant(day: Day, minutes: Int) -> Int {
  day.date.day_number() * 1440 + minutes - day.utc_offset_minutes
}

pub spec fn wrapped_at(day: Day) -> Int { instant(day, day.wrap.minutes) }

pub spec fn is_before(one: Day, other: Day) -> Bool {
  one.date.day_number() < other.date.day_number()
}
