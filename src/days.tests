import sql { Sql }
import time
import server/scenarios { Reply, TestClient, anonymous, checkpoint, move_clock }
import server/test_db
import ./copies { copy_day }
import ./crew_calls { call_member, post_call }
import ./main { at_once, run_sql, statuses, with_server, with_upgraded_server }
import ./minor_calls { put_minor_call }
import ./shoot { Shoot, new_shoot }
import ./sign_in { signed_in }

with scenarios

const with_a_day_off: [Str] = ["2027-03-01", "2027-03-02", "2027-03-04"]

// None of those days has begun.
const eve = "2027-02-28T09:00:00Z"

pub fn put_day(
  client: TestClient,
  date: Str,
  general_call: Str = "07:00",
  wrap: Str = "19:00",
  utc_offset: Int = 0,
) -> Reply {
  times = json.object().put("general_call", general_call).put("wrap", wrap)
  client.put("/days/{date}", times.put("utc_offset_minutes", utc_offset).finish())
}

// A scene starts just after 2027-03-01T09:00:00Z.
pub fn set_clock(moment: Str) {
  move_clock((time.parse(moment) else panic("not a moment")) - Moment.from_ms(checkpoint().at))
}

test "the office adds, changes and removes days, which are listed in order" {
  with_server(() => {
    office = signed_in("office")
    expect put_day(office, "2027-03-02").status() == 200
    expect put_day(office, "2027-03-01").status() == 200
    expect put_day(office, "2027-03-01", "18:00", "29:45", -480).status() == 200

    listed = office.get("/days")
    expect listed.int_at("items.size") == 2
    expect listed.json_at("items.0")
      == `{"date":"2027-03-01","general_call":"18:00","wrap":"29:45","utc_offset_minutes":-480}`

    expect office.delete("/days/2027-03-01").status() == 204
    expect office.delete("/days/2027-03-01").status() == 404
    expect office.get("/days").text_at("items.0.date") == "2027-03-02"
    expect anonymous().get("/days").status() == 401
  })
}

test "a day's times have to make sense" {
  with_server(() => {
    office = signed_in("office")
    expect put_day(office, "2027-03-01", "18:00", "05:45").text_at("code") == "wrap_before_call"
    expect put_day(office, "2027-03-01", "7:00").text_at("field") == "general_call"
    expect put_day(office, "2027-03-01", utc_offset: 841).text_at("field") == "utc_offset_minutes"
    expect put_day(office, "2027-02-30").status() == 404
    expect office.get("/days").int_at("items.size") == 0
  })
}

test "a wrap may be at the general call, and not a minute before" {
  with_server(() => {
    office = signed_in("office")
    expect put_day(office, "2027-03-01", "07:00", "06:59").text_at("code") == "wrap_before_call"
    expect put_day(office, "2027-03-01", "07:00", "07:00").status() == 200
  })
}

test "a day can't be removed from its general call until a week after its wrap, on its own clock" {
  with_server(() => {
    office = signed_in("office")
    _ = put_day(office, "2027-03-01", utc_offset: -480)
    (moment, status) = each(
      ("2027-03-01T14:59:00Z", 204),
      ("2027-03-01T14:59:59Z", 204),
      ("2027-03-01T15:00:00Z", 409),
      ("2027-03-09T02:59:00Z", 409),
      ("2027-03-09T02:59:59Z", 409),
      ("2027-03-09T03:00:00Z", 204),
    )

    set_clock(moment)
    reply = office.delete("/days/2027-03-01")
    expect reply.status() == status
    expect status == 204 or reply.text_at("code") == "day_begun"
    expect office.get("/days").int_at("items.size") == if status == 204 { 0 } else { 1 }
  })
}

test "a day that has begun may be corrected, and its stored times decide if it can be removed" {
  with_server(() => {
    office = signed_in("office")
    _ = put_day(office, "2027-03-01")
    expect office.delete("/days/2027-03-01").status() == 409
    expect put_day(office, "2027-03-01", wrap: "09:00").status() == 200
    expect office.delete("/days/2027-03-01").status() == 409
    expect put_day(office, "2027-03-01", "10:00").status() == 200
    expect office.delete("/days/2027-03-01").status() == 204
  })
}

test "a day that's given a past general call just as it's removed ends up with those times" {
  with_server(() => {
    office = signed_in("office")
    _ = put_day(office, "2027-03-01", "10:00")
    replies =
      at_once(() => office.delete("/days/2027-03-01"), () => put_day(office, "2027-03-01", "07:00"))

    // If the removal came first, the other request added the day again.
    expect statuses(replies) == [204, 200] or statuses(replies) == [409, 200]
    expect office.get("/days").text_at("items.0.general_call") == "07:00"
  })
}

test "a late repeat of a day's times gets the first reply, and saves nothing" {
  with_server(() => {
    shoot = new_shoot(with_a_day_off, now: eve)
    _ = put_minor_call(shoot.teacher, shoot.zoe, "2027-03-02", 60)
    retrying = shoot.office.with_header("idempotency-key", "k")
    planned = put_day(retrying, "2027-03-01")
    expect put_day(shoot.office, "2027-03-01", wrap: "25:30").status() == 200

    repeated = put_day(retrying, "2027-03-01")
    expect repeated.status() == 200 and repeated.body == planned.body
    expect shoot.office.get("/days").text_at("items.0.wrap") == "25:30"
    expect shoot.calls("2027-03-02")[2] == "13:30 Zoe"

    expect post_move(shoot.office, "2027-03-01", "2027-03-08").status() == 200
    expect put_day(retrying, "2027-03-01").body == planned.body
    expect put_day(retrying, "2027-03-01", wrap: "20:00").text_at("code") == "key_reused"
    expect shoot.dates() == ["2027-03-02", "2027-03-04", "2027-03-08"]
  })
}

// ## Moving a day

pub fn post_move(client: TestClient, from: Str, to: Str) -> Reply {
  client.post("/days/{from}/move", json.object().put("to", to).finish())
}

fn Shoot.dates(self) -> List<Text> {
  json.decode<List<Day>>(@office.get("/days").json_at("items")).map(day => "{day.date}")
}

// Returns the replies with Gus's list, Cam's and the teacher's.
fn Shoot.lists(self, date: Str) -> List<Reply> {
  [
    @gus.get("/days/{date}/calls"),
    @cam.get("/days/{date}/calls"),
    @teacher.get("/days/{date}/minors"),
  ]
}

data Listed is Json { name: Text, call_time: Text }

// Returns the calls on each of those lists, with commas between them.
fn Shoot.calls(self, date: Str) -> List<Text> {
  @lists(date).map(list => {
    calls = json.decode<List<Listed>>(list.json_at("items"))
    calls.map(call => "{call.call_time} {call.name}").join(", ")
  })
}

// Returns all that anyone can read of the days and their calls.
fn Shoot.everything(self) -> List<Text> {
  @dates().flat_map(date => @lists(date).map(list => copy list.body))
}

test "a moved day takes all of its calls, and leaves none on the old date" {
  with_server(() => {
    shoot = new_shoot(with_a_day_off, now: eve)
    ada = call_member(shoot.gus, shoot.ada, "2027-03-02", -45).text_at("id")
    _ = post_call(shoot.cam, "Cy", "2027-03-02", 30)
    _ = put_minor_call(shoot.teacher, shoot.zoe, "2027-03-02", 60)
    lists = shoot.lists("2027-03-02")

    moved = post_move(shoot.office, "2027-03-02", "2027-03-08")
    expect moved.status() == 200
    expect moved.body
      == `{"date":"2027-03-08","general_call":"07:00","wrap":"19:00","utc_offset_minutes":0}`
    expect shoot.dates() == ["2027-03-01", "2027-03-04", "2027-03-08"]
    expect shoot.calls("2027-03-08") == ["06:15 Ada", "07:30 Cy", "08:00 Zoe"]
    expect shoot.gus.get("/calls/{ada}").text_at("date") == "2027-03-08"

    // Every id and detail is the same.
    expect shoot.lists("2027-03-08").map(list => copy list.body)
      == lists.map(list => list.body.replace("2027-03-02", "2027-03-08"))

    expect shoot.lists("2027-03-02").all(list => list.status() == 404)
    expect put_day(shoot.office, "2027-03-02").status() == 200
    expect shoot.calls("2027-03-02") == ["", "", ""]
  })
}

test "a refused move gets the first of its refusals, and changes nothing" {
  with_server(() => {
    shoot = new_shoot(with_a_day_off, now: eve)
    _ = call_member(shoot.gus, shoot.ada, "2027-03-02")
    _ = put_minor_call(shoot.teacher, shoot.zoe, "2027-03-02", 0)
    at_first = shoot.everything()

    taken = post_move(shoot.office, "2027-03-02", "2027-03-04")
    expect taken.status() == 409 and taken.text_at("code") == "date_taken"
    for from in ["2027-03-02", "2027-03-09", "2027-02-30"] {
      for to in [from, "2027-02-30", "0000-03-08", "soon"] {
        expect post_move(shoot.office, from, to).status() == 400
      }

      expect shoot.office.post("/days/{from}/move", "\{}").text_at("field") == "to"
    }

    for from in ["2027-03-09", "2027-02-30"] {
      expect post_move(shoot.office, from, "2027-03-04").status() == 404
    }

    for other in [copy shoot.gus, copy shoot.teacher] {
      expect post_move(other, "2027-03-02", "2027-03-08").status() == 403
    }

    expect post_move(anonymous(), "2027-03-02", "2027-03-08").status() == 401
    expect shoot.everything() == at_first
    expect shoot.calls("2027-03-02") == ["07:00 Ada", "", "07:00 Zoe"]
  })
}

test "a moved call is as short as its new date makes it" {
  with_server(() => {
    Shoot { office, gus, ada, .. } = new_shoot(with_a_day_off, now: eve)
    _ = put_day(office, "2027-03-01", wrap: "25:30")
    _ = call_member(gus, ada, "2027-03-01")
    added = call_member(gus, ada, "2027-03-02", -45)
    expect added.int_at("short_by_minutes") == 315

    path = "/calls/{added.text_at("id")}"
    expect post_move(office, "2027-03-02", "2027-03-03").status() == 200
    expect gus.get(path).int_at("short_by_minutes") == 0
    expect gus.get("/days/2027-03-03/calls?short=true").int_at("total") == 0
    expect post_move(office, "2027-03-03", "2027-03-02").status() == 200
    expect gus.get(path).int_at("short_by_minutes") == 315
  })
}

test "a moved day's wrap holds a minor on the day after its new date" {
  with_server(() => {
    Shoot { office, teacher, zoe, .. } = new_shoot(with_a_day_off, now: eve)
    _ = put_day(office, "2027-03-02", wrap: "25:30")
    expect put_minor_call(teacher, zoe, "2027-03-04", 60).text_at("call_time") == "08:00"
    expect post_move(office, "2027-03-02", "2027-03-03").status() == 200

    sheet = teacher.get("/days/2027-03-04/minors")
    expect sheet.text_at("items.0.call_time") == "13:30"
    expect sheet.json_at("items.0.is_held") == "true"
    expect sheet.int_at("items.0.offset_minutes") == 390
    expect sheet.int_at("items.0.planned_offset_minutes") == 60
  })
}

test "a day that's moved past another keeps its clock, and its turnarounds start from that one" {
  with_server(() => {
    Shoot { office, gus, ada, .. } = new_shoot(with_a_day_off, now: eve)
    for date in ["2027-03-01", "2027-03-04"] { _ = call_member(gus, ada, date) }
    _ = put_day(office, "2027-03-04", wrap: "23:00")
    _ = put_day(office, "2027-03-01", utc_offset: 60)
    moved = post_move(office, "2027-03-01", "2027-03-05")
    expect moved.status() == 200 and moved.int_at("utc_offset_minutes") == 60

    expect gus.get("/days/2027-03-04/calls").int_at("items.0.short_by_minutes") == 0
    list = gus.get("/days/2027-03-05/calls")
    expect list.text_at("items.0.call_time") == "07:00"
    expect list.int_at("items.0.short_by_minutes") == 180
    again = call_member(gus, ada, "2027-03-05")
    expect again.status() == 409 and again.text_at("code") == "already_called"
  })
}

test "yesterday can't be moved while a minor rests, and the reply is the same with no minors" {
  with_server(() => {
    shoot = new_shoot(with_a_day_off, now: eve)
    has_minor = each(true, false)
    if has_minor {
      _ = put_minor_call(shoot.teacher, shoot.zoe, "2027-03-02", 60)
    }

    _ = put_day(shoot.office, "2027-03-01", wrap: "25:30")
    at_first = shoot.everything()

    set_clock("2027-03-02T03:00:00Z")
    for to in ["2027-02-27", "2027-03-03", "2027-04-01"] {
      refused = post_move(shoot.office, "2027-03-01", to)
      expect refused.status() == 409 and refused.text_at("code") == "day_begun"
      expect refused.text_at("error")
        == "a day can't be moved from its general call until seven days after its wrap"
    }

    expect post_move(shoot.office, "2027-03-01", "2027-03-04").text_at("code") == "date_taken"
    expect shoot.everything() == at_first
    if has_minor { expect shoot.calls("2027-03-02")[2] == "13:30 Zoe" }
  })
}

test "a day can be moved until its general call, and from a week after its wrap" {
  with_server(() => {
    office = signed_in("office")
    _ = put_day(office, "2027-03-01", utc_offset: -480)
    (moment, status) = each(
      ("2027-03-01T14:59:59Z", 200),
      ("2027-03-01T15:00:00Z", 409),
      ("2027-03-09T02:59:59Z", 409),
      ("2027-03-09T03:00:00Z", 200),
    )

    set_clock(moment)
    expect post_move(office, "2027-03-01", "2027-03-20").status() == status
  })
}

test "a day can't be moved to where it would have begun, and can be moved back from anywhere else" {
  with_server(() => {
    shoot = new_shoot(with_a_day_off, now: "2027-01-07T12:00:00Z")
    _ = call_member(shoot.gus, shoot.ada, "2027-03-02")
    if each(true, false) {
      _ = put_minor_call(shoot.teacher, shoot.zoe, "2027-03-02", 60)
    }

    at_first = shoot.everything()
    for to in ["2027-01-04", "2027-01-07", "2026-12-31"] {
      refused = post_move(shoot.office, "2027-03-02", to)
      expect refused.status() == 409 and refused.text_at("code") == "date_passed"
      expect shoot.everything() == at_first
    }

    // On the second clock, the general call on 01-07 is at 15:00 UTC.
    for (to, utc_offset) in [("2026-12-30", 0), ("2027-01-07", -480)] {
      _ = put_day(shoot.office, "2027-03-02", utc_offset: utc_offset)
      expect post_move(shoot.office, "2027-03-02", to).status() == 200
      expect post_move(shoot.office, to, "2027-03-02").status() == 200
    }
  })
}

test "a date has passed from the day's general call there until a week after its wrap" {
  with_server(() => {
    office = signed_in("office")
    _ = put_day(office, "2027-03-20", utc_offset: -480)
    (moment, status) = each(
      ("2027-03-01T14:59:59Z", 200),
      ("2027-03-01T15:00:00Z", 409),
      ("2027-03-09T02:59:59Z", 409),
      ("2027-03-09T03:00:00Z", 200),
    )

    set_clock(moment)
    expect post_move(office, "2027-03-20", "2027-03-01").status() == status
  })
}

test "a day may be set on a date that has passed, and a move's other refusals come first" {
  with_server(() => {
    office = new_shoot(with_a_day_off, now: "2027-01-07T12:00:00Z").office
    expect put_day(office, "2027-01-05").status() == 200
    expect post_move(office, "2027-03-02", "2027-01-05").text_at("code") == "date_taken"
    expect post_move(office, "2027-01-05", "2027-01-04").text_at("code") == "day_begun"
    expect post_move(office, "2027-03-09", "2027-01-04").status() == 404
    expect post_move(office, "2027-01-04", "2027-01-04").status() == 400
  })
}

test "a retry of a move gets the first reply, even if one is lost, and moves nothing again" {
  with_server(() => {
    shoot = new_shoot(with_a_day_off, now: eve)
    retrying = shoot.office.with_header("idempotency-key", "k")
    _ = simulate(only: [:lost_reply], () => post_move(retrying, "2027-03-02", "2027-03-08"))
    moved = post_move(retrying, "2027-03-02", "2027-03-08")
    expect moved.status() == 200 and moved.text_at("date") == "2027-03-08"
    expect post_move(shoot.office, "2027-03-02", "2027-03-08").status() == 404

    // Now the request would work afresh.
    _ = post_move(shoot.office, "2027-03-08", "2027-03-02")
    repeated = post_move(retrying, "2027-03-02", "2027-03-08")
    expect repeated.status() == 200 and repeated.body == moved.body
    expect shoot.dates() == ["2027-03-01", "2027-03-02", "2027-03-04"]
  })
}

test "a retry of a call gets the first reply after its day has moved, and adds no call" {
  with_server(() => {
    shoot = new_shoot(with_a_day_off, now: eve)
    retrying = shoot.gus.with_header("idempotency-key", "k")
    added = call_member(retrying, shoot.ada, "2027-03-02")
    _ = post_move(shoot.office, "2027-03-02", "2027-03-08")
    _ = put_day(shoot.office, "2027-03-02")
    expect call_member(retrying, shoot.ada, "2027-03-02").body == added.body
    expect shoot.calls("2027-03-02") == ["", "", ""]
    expect shoot.calls("2027-03-08") == ["07:00 Ada", "", ""]
  })
}

test "when two days are moved to one date at once, one stays where it is" {
  with_server(() => {
    shoot = new_shoot(with_a_day_off, now: eve)
    _ = call_member(shoot.gus, shoot.ada, "2027-03-01")
    _ = call_member(shoot.gus, shoot.ada, "2027-03-02", 30)
    days = [("2027-03-01", "07:00 Ada"), ("2027-03-02", "07:30 Ada")]
    replies = at_once(
      () => post_move(shoot.office, days[0].0, "2027-03-08"),
      () => post_move(shoot.office, days[1].0, "2027-03-08"),
    )

    (moved, stayed) = if replies[0].status() == 200 { (0, 1) } else { (1, 0) }
    expect replies[moved].status() == 200
    expect replies[stayed].status() == 409 and replies[stayed].text_at("code") == "date_taken"
    expect shoot.dates() == [days[stayed].0, "2027-03-04", "2027-03-08"]
    expect shoot.calls("2027-03-08") == [days[moved].1, "", ""]
    expect shoot.calls(days[stayed].0) == [days[stayed].1, "", ""]
  })
}

test "a call that's made just as its day is moved goes along, or is refused" {
  with_server(() => {
    shoot = new_shoot(with_a_day_off, now: eve)
    _ = call_member(shoot.gus, shoot.ada, "2027-03-01")
    way = each("member", "copy", "minor")
    replies = at_once(
      () => post_move(shoot.office, "2027-03-02", "2027-03-08"),
      () => {
        match way {
          "member" => call_member(shoot.gus, shoot.ada, "2027-03-02")
          "copy" => copy_day(shoot.gus, "2027-03-01", "2027-03-02")
          else => put_minor_call(shoot.teacher, shoot.zoe, "2027-03-02", 0)
        }
      },
    )

    calls = shoot.calls("2027-03-08")
    if statuses(replies) == [200, 404] {
      expect calls == ["", "", ""]
    } else {
      expect statuses(replies) == [200, if way == "member" { 201 } else { 200 }]
      expect calls == if way == "minor" { ["", "", "07:00 Zoe"] } else { ["07:00 Ada", "", ""] }
    }

    _ = put_day(shoot.office, "2027-03-02")
    expect shoot.calls("2027-03-02") == ["", "", ""]
  })
}

test "a day is moved or removed, though a head removes one of its calls at that moment" {
  set_time_limit(5m)
  with_server(() => {
    shoot = new_shoot(with_a_day_off, now: eve)
    _ = post_call(shoot.gus, "Bo", "2027-03-02", 0)
    cy = post_call(shoot.gus, "Cy", "2027-03-02", 0).text_at("id")
    (is_move, has_key) = (each(true, false), each(true, false))
    office = if has_key { shoot.office.with_header("idempotency-key", "k") } else { shoot.office }
    replies = at_once(
      () => if is_move {
        post_move(office, "2027-03-02", "2027-03-08")
      } else {
        office.delete("/days/2027-03-02")
      },
      () => shoot.gus.delete("/calls/{cy}"),
    )

    if is_move {
      expect statuses(replies) == [200, 204] and shoot.calls("2027-03-08") == ["07:00 Bo", "", ""]
    } else {
      expect statuses(replies) == [204, 204] or statuses(replies) == [204, 404]
      expect shoot.dates() == ["2027-03-01", "2027-03-04"]
    }
  })
}

test "a day that's set on either date just as one is moved comes before the move, or after it" {
  with_server(() => {
    shoot = new_shoot(with_a_day_off, now: eve)
    _ = call_member(shoot.gus, shoot.ada, "2027-03-02")
    date = each("2027-03-02", "2027-03-08")

    // By this general call, 03-02 has begun.
    set_clock("2027-03-02T06:00:00Z")
    replies = at_once(
      () => post_move(shoot.office, "2027-03-02", "2027-03-08"),
      () => put_day(shoot.office, date, "05:00"),
    )

    expect replies[1].status() == 200
    is_old_date = date == "2027-03-02"
    if replies[0].status() == 200 {
      expect replies[0].text_at("general_call") == "07:00"
      expect shoot.calls("2027-03-08")[0] == if is_old_date { "07:00 Ada" } else { "05:00 Ada" }
    } else {
      expect replies[0].text_at("code") == if is_old_date { "day_begun" } else { "date_taken" }
      expect shoot.calls("2027-03-02")[0] == if is_old_date { "05:00 Ada" } else { "07:00 Ada" }
    }
  })
}

test "calls that were stored before days could move follow their day's date" {
  rows: [Sql] = [
    "insert into shoot_day values ('2027-03-02', '07:00', '19:00', 0)",
    "insert into department (id, name) values (7, 'Grip')",
    """
      insert into crew_call (department_id, date, name, role, location, offset_minutes)
      values (7, '2027-03-02', 'Ada', 'Rigger', 'Quarry', -45)
      """,
    "insert into minor (name, rest_minutes) values ('Zoe', 720)",
    "insert into minor_call select '2027-03-02', id, 'Lead', 'Quarry', 60 from minor",
  ]
  with_upgraded_server(:before_moves, rows, () => {
    run_sql("update shoot_day set date = '2027-03-08'")
    dates = test_db.rows("select date from crew_call union all select date from minor_call")
    expect dates.map(row => row[0] else "null") == ["2027-03-08", "2027-03-08"]
  })
}
