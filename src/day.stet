// A shooting day.
import json { Json }
import sql { Row }
import time { Date }
import ./call_time { CallTime }

// From UTC-12 to UTC+14, which covers the world's clocks.
pub type UtcOffset = Int where -12 * 60 <= it <= 14 * 60

// All of a day's times are on one clock, which is `utc_offset_minutes` ahead of UTC. That keeps a
// rest its full length when the clocks change or the unit travels.
pub data Day is Json, Row {
  date: Date,
  general_call: CallTime,
  wrap: CallTime,
  utc_offset_minutes: UtcOffset,
}
