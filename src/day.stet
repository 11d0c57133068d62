// A shooting day.
import error
import json { Json }
import sql { Row }
import time { Date }
import ./call_time { CallTime, Offset }

// From UTC-12 to UTC+14, which covers the world's clocks.
pub type UtcOffset = Int where -12 * 60 <= it <= 14 * 60

// All of a day's times are on one clock, which is `utc_offset_minutes` ahead of UTC. That keeps a
// rest its full length when the clocks change or the unit travels.
pub data Day is Json, Row {
  date: Date,
  general_call: CallTime,
  wrap: CallTime,
  utc_offset_minutes: UtcOffset,
}

// Returns the call that's `offset` minutes from the general call. Fails with 400 if HH:MM can't say
// it.
pub fn Day.call_at(self, offset: Offset) -> CallTime {
  claim succeeds == (0 <= @general_call.minutes + offset < 100 * 60)
  claim if succeeds { result.minutes == @general_call.minutes + offset }

  error.check_field(
    "offset_minutes",
    @general_call.plus(offset),
    "would put the call before 00:00 or after 99:59",
  )
}
