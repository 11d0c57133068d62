import json
import server/scenarios { TestClient }
import ./call_list { listed }
import ./crew { post_member }
import ./crew_calls { CallView, call_member, calls_on, post_call }
import ./days { put_day }
import ./main { with_server }
import ./shoot { Shoot, first, new_shoot, second, third }

with scenarios

// Returns each call's name and how short it is, and checks that it reads the same by itself.
pub fn shorts(head: TestClient, date: Str) -> List<Text> {
  calls_on(head, date).map(call => {
    expect json.decode<CallView>(head.get("/calls/{call.id}").body) == call
    "{call.name} {call.short_by_minutes.map(short => "{short}") else "null"}"
  })
}

test "a late wrap makes a call short, for those who worked that day, and doesn't move it" {
  with_server(() => {
    Shoot { office, gus, ada, bo, .. } = new_shoot([first, second, third])
    _ = call_member(gus, ada, first)
    path = "/calls/{call_member(gus, ada, second, -45).text_at("id")}"
    _ = call_member(gus, bo, second, -45)
    expect shorts(gus, second) == ["Ada 0", "Bo 0"]

    expect put_day(office, first, wrap: "25:30").status() == 200
    expect shorts(gus, second) == ["Ada 315", "Bo 0"]
    expect gus.get(path).text_at("call_time") == "06:15"
    expect listed(gus, second, "short=true") == ["06:15 Ada"]
    expect listed(gus, second, "short=false") == ["06:15 Bo"]
    expect listed(gus, second, "short=true&search=bo").is_empty()
    for word in ["maybe", "yes", "1"] {
      expect gus.get("/days/{second}/calls?short={word}").status() == 400
    }

    expect gus.patch(path, `{"offset_minutes":269}`).int_at("short_by_minutes") == 1
    expect listed(gus, second, "short=true") == ["11:29 Ada"]
    expect gus.patch(path, `{"offset_minutes":270}`).int_at("short_by_minutes") == 0
    expect listed(gus, second, "short=true").is_empty()
  })
}

test "a turnaround starts at the latest finish, which may be a call after the wrap" {
  with_server(() => {
    Shoot { office, gus, ada, bo, .. } = new_shoot([first, second, third])
    late = call_member(gus, bo, first, 960)
    added = call_member(gus, bo, second)
    expect late.text_at("call_time") == "23:00"
    expect added.status() == 201 and added.int_at("short_by_minutes") == 240
    expect gus.delete("/calls/{late.text_at("id")}").status() == 204
    expect shorts(gus, second) == ["Bo 0"]

    for date in [first, second, third] { _ = call_member(gus, ada, date) }
    expect put_day(office, first, wrap: "50:00").status() == 200
    expect shorts(gus, first) == ["Ada 0"]
    expect shorts(gus, second) == ["Ada 1740", "Bo 0"]
    expect shorts(gus, third) == ["Ada 300"]
  })
}

test "a turnaround counts real minutes, and follows a change to the member" {
  with_server(() => {
    Shoot { office, gus, bo, .. } = new_shoot([first, second, third])
    _ = put_day(office, first, utc_offset: -480)
    _ = put_day(office, second, utc_offset: -420)
    for date in [first, second] { _ = call_member(gus, bo, date) }
    expect shorts(gus, second) == ["Bo 60"]
    expect gus.patch("/crew/{bo}", `{"turnaround_minutes":661}`).status() == 200
    expect shorts(gus, second) == ["Bo 1"]
    expect gus.patch("/crew/{bo}", `{"turnaround_minutes":660}`).status() == 200
    expect shorts(gus, second) == ["Bo 0"]
  })
}

test "only a member's own calls count, and only while their day is kept" {
  with_server(() => {
    Shoot { office, gus, ada, .. } = new_shoot([first, second, third])
    _ = put_day(office, second, wrap: "25:30")
    _ = post_call(gus, "Ada", second, 0)
    _ = call_member(gus, post_member(gus, "Ada").text_at("id"), second)
    _ = call_member(gus, ada, third)
    _ = post_call(gus, "Cy", third, 0)
    expect shorts(gus, third) == ["Ada 0", "Cy null"]
    _ = call_member(gus, ada, second)
    expect shorts(gus, third) == ["Ada 270", "Cy null"]
    expect office.delete("/days/{second}").status() == 204
    expect shorts(gus, third) == ["Ada 0", "Cy null"]
  })
}

test "the longest turnaround reaches twelve days on, in any year" {
  with_server(() => {
    Shoot { office, gus, .. } = new_shoot([first])
    ada = post_member(gus, "Ada", turnaround: 10_080).text_at("id")
    for (worked, called) in [
      ("0001-01-01", "0001-01-13"),
      ("2027-12-25", "2028-01-06"),
      ("9999-12-19", "9999-12-31"),
    ] {
      _ = put_day(office, worked, wrap: "99:59", utc_offset: -720)
      _ = put_day(office, called, "00:00", utc_offset: 840)
      expect call_member(gus, ada, worked).int_at("short_by_minutes") == 0
      expect call_member(gus, ada, called).int_at("short_by_minutes") == 359
    }
  })
}
