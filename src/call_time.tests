import json

expect CallTime { minutes: 0 }.text() == "00:00"
expect CallTime { minutes: 7 * 60 + 5 }.text() == "07:05"
expect CallTime { minutes: 24 * 60 }.text() == "24:00"
expect CallTime { minutes: 25 * 60 + 30 }.text() == "25:30"

test "every time reads back from JSON as the same minutes" {
  for minutes in 0..=last_minute {
    expect json.decode<CallTime>(json.encode(CallTime { minutes })) == CallTime { minutes }
  }
}

test "only HH:MM is read" {
  text = each("", "7:30", "07:60", "07.30", "-1:30", "+7:30", " 7:30", "100:00", "07:30:00", "é:30")
  expect CallTime.read(text) is none
}

test "an offset can pass midnight, but can't leave what HH:MM can say" {
  general_call = CallTime { minutes: 23 * 60 }
  expect general_call.plus(150) == CallTime.read("25:30")
  expect general_call.plus(-23 * 60) == CallTime.read("00:00")
  expect general_call.plus(-23 * 60 - 1) is none
  expect general_call.plus(77 * 60) is none
  expect general_call.plus(Int.max_value()) is none
}
