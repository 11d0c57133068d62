import time { Date }
import ./day { UtcOffset }

fn on(date: Str, wrap: Str = "19:00", utc_offset: UtcOffset = 0) -> Day {
  Day {
    date: Date.parse(date) else panic("not a date"),
    general_call: CallTime { minutes: 7 * 60 },
    wrap: CallTime.read(wrap) else panic("not a time"),
    utc_offset_minutes: utc_offset,
  }
}

// The general call is at 07:00.
fn called(day: Day, shoot: [Day], offset: Offset = 0, rest: RestMinutes = 12 * 60) -> Text {
  call = minor_call(day, last_wrap(day, shoot), rest, offset) else return "no call"
  call.text()
}

test "a call may be at the very end of the rest, and no earlier" {
  (day, shoot) = (on("2027-03-02"), [on("2027-03-01")])
  expect called(day, shoot, 1) == "07:01"
  expect called(day, shoot, 0) == "07:00"
  expect called(day, shoot, -1) == "07:00"
}

test "a wrap after midnight counts in full" {
  expect called(on("2027-03-02"), [on("2027-03-01", "26:30")]) == "14:30"
  expect called(on("2028-01-01"), [on("2027-12-31", "26:30")]) == "14:30"
}

test "the day's own wrap and later ones don't start a rest" {
  expect called(on("2027-03-01"), []) == "07:00"
  expect called(on("2027-03-01"), [on("2027-03-02"), on("2027-03-01", "30:00")]) == "07:00"
}

test "a rest runs through days off" {
  expect called(on("2027-03-08"), [on("2027-03-05", "30:00")]) == "07:00"
  expect called(on("2027-03-08"), [on("2027-03-05", "35:00")], rest: 48 * 60) == "11:00"
  expect called(on("9999-12-31"), [on("0000-01-01", "99:59")]) == "07:00"
}

test "the latest wrap counts, in whatever order the days come" {
  (long, short) = (on("2027-03-01", "50:00"), on("2027-03-02"))
  expect called(on("2027-03-03"), [long, short]) == "14:00"
  expect called(on("2027-03-03"), [short, long]) == "14:00"
}

test "the night that the clocks go forward is an hour short" {
  saturday = on("2027-03-13", utc_offset: -480)
  expect called(on("2027-03-14", utc_offset: -420), [saturday]) == "08:00"
}

test "a call is held until 00:00, and there's none after 99:59" {
  expect called(on("2027-03-01"), [], -500) == "00:00"
  expect called(on("2027-03-01", "99:59"), [], 5579) == "99:59"
  expect called(on("2027-03-01", "99:59"), [], 5580) == "no call"
  expect called(on("2027-03-02", "99:59"), [on("2027-03-01")], rest: 7 * 24 * 60) == "no call"
}

test "a call may be planned or held at the day's wrap, and no later" {
  expect called(on("2027-03-01"), [], 720) == "19:00"
  expect called(on("2027-03-01"), [], 721) == "no call"
  expect called(on("2027-03-02"), [on("2027-03-01", "31:00")]) == "19:00"
  expect called(on("2027-03-02"), [on("2027-03-01", "31:01")]) == "no call"
}
