import sql { Sql }
import tasks
import time
import server/db
import server/scenarios { Reply, TestClient, anonymous, checkpoint, move_clock }
import server/test_db
import ./crew { post_member }
import ./crew_calls { call_member, post_call }
import ./departments { new_head }
import ./main { with_server, with_upgraded_server }
import ./minor_calls { put_minor_call }
import ./minors { post_minor }
import ./sign_in { signed_in }

with scenarios

pub fn put_day(
  client: TestClient,
  date: Str,
  general_call: Str = "07:00",
  wrap: Str = "19:00",
  utc_offset: Int = 0,
) -> Reply {
  times = json.object().put("general_call", general_call).put("wrap", wrap)
  client.put("/days/{date}", times.put("utc_offset_minutes", utc_offset).finish())
}

// A scene starts just after 2027-03-01T09:00:00Z.
pub fn set_clock(moment: Str) {
  move_clock((time.parse(moment) else panic("not a moment")) - Moment.from_ms(checkpoint().at))
}

test "the office adds, changes and removes days, which are listed in order" {
  with_server(() => {
    office = signed_in("office")
    expect put_day(office, "2027-03-02").status() == 200
    expect put_day(office, "2027-03-01").status() == 200
    expect put_day(office, "2027-03-01", "18:00", "29:45", -480).status() == 200

    listed = office.get("/days")
    expect listed.int_at("items.size") == 2
    expect listed.json_at("items.0")
      == `{"date":"2027-03-01","general_call":"18:00","wrap":"29:45","utc_offset_minutes":-480}`

    expect office.delete("/days/2027-03-01").status() == 204
    expect office.delete("/days/2027-03-01").status() == 404
    expect office.get("/days").text_at("items.0.date") == "2027-03-02"
    expect anonymous().get("/days").status() == 401
  })
}

test "a day's times have to make sense" {
  with_server(() => {
    office = signed_in("office")
    expect put_day(office, "2027-03-01", "18:00", "05:45").text_at("code") == "wrap_before_call"
    expect put_day(office, "2027-03-01", "7:00").text_at("field") == "general_call"
    expect put_day(office, "2027-03-01", utc_offset: 841).text_at("field") == "utc_offset_minutes"
    expect put_day(office, "2027-02-30").status() == 404
    expect office.get("/days").int_at("items.size") == 0
  })
}

test "a wrap may be at the general call, and not a minute before" {
  with_server(() => {
    office = signed_in("office")
    expect put_day(office, "2027-03-01", "07:00", "06:59").text_at("code") == "wrap_before_call"
    expect put_day(office, "2027-03-01", "07:00", "07:00").status() == 200
  })
}

test "a day can't be removed from its general call until a week after its wrap, on its own clock" {
  with_server(() => {
    office = signed_in("office")
    _ = put_day(office, "2027-03-01", utc_offset: -480)
    (moment, status) = each(
      ("2027-03-01T14:59:00Z", 204),
      ("2027-03-01T14:59:59Z", 204),
      ("2027-03-01T15:00:00Z", 409),
      ("2027-03-09T02:59:00Z", 409),
      ("2027-03-09T02:59:59Z", 409),
      ("2027-03-09T03:00:00Z", 204),
    )

    set_clock(moment)
    reply = office.delete("/days/2027-03-01")
    expect reply.status() == status
    expect status == 204 or reply.text_at("code") == "day_begun"
    expect office.get("/days").int_at("items.size") == if status == 204 { 0 } else { 1 }
  })
}

test "a day that has begun may be corrected, and its stored times decide if it can be removed" {
  with_server(() => {
    office = signed_in("office")
    _ = put_day(office, "2027-03-01")
    expect office.delete("/days/2027-03-01").status() == 409
    expect put_day(office, "2027-03-01", wrap: "09:00").status() == 200
    expect office.delete("/days/2027-03-01").status() == 409
    expect put_day(office, "2027-03-01", "10:00").status() == 200
    expect office.delete("/days/2027-03-01").status() == 204
  })
}

test "a day that's moved into the past just as it's removed is kept with those times" {
  with_server(() => {
    office = signed_in("office")
    _ = put_day(office, "2027-03-01", "10:00")
    statuses = simulate(only: [], () => tasks.map_index(2, i => {
      if i == 0 {
        office.delete("/days/2027-03-01").status()
      } else {
        put_day(office, "2027-03-01", "07:00").status()
      }
    }))

    // If the removal came first, the other request added the day again.
    expect statuses == [204, 200] or statuses == [409, 200]
    expect office.get("/days").text_at("items.0.general_call") == "07:00"
  })
}

// ## Moving a day

pub fn post_move(client: TestClient, from: Str, to: Str) -> Reply {
  client.post("/days/{from}/move", json.object().put("to", to).finish())
}

// Gus is Grip's head, and Cam is Camera's. `ada` is the id of a member of Grip, whose turnaround is
// 600, and `zoe` that of a minor, whose rest is 720.
data Shoot {
  office: TestClient,
  teacher: TestClient,
  gus: TestClient,
  cam: TestClient,
  ada: Text,
  zoe: Text,
}

// Each day runs from 07:00 to 19:00, and none has begun.
fn three_days() -> Shoot {
  set_clock("2027-02-28T09:00:00Z")
  (office, teacher) = (signed_in("office"), signed_in("teacher"))
  for date in ["2027-03-01", "2027-03-02", "2027-03-04"] {
    expect put_day(office, date).status() == 200
  }

  (gus, cam) = (new_head(office, "gus"), new_head(office, "cam"))
  (ada, zoe) = (post_member(gus, "Ada").text_at("id"), post_minor(teacher, "Zoe").text_at("id"))
  Shoot { office, teacher, gus, cam, ada, zoe }
}

fn Shoot.dates(self) -> List<Text> {
  json.decode<List<Day>>(@office.get("/days").json_at("items")).map(day => "{day.date}")
}

// Returns the replies with Grip's list, Camera's and the teacher's.
fn Shoot.lists(self, date: Str) -> List<Reply> {
  [
    @gus.get("/days/{date}/calls"),
    @cam.get("/days/{date}/calls"),
    @teacher.get("/days/{date}/minors"),
  ]
}

data Listed is Json { name: Text, call_time: Text }

// Returns the calls on each of those lists, with commas between them.
fn Shoot.calls(self, date: Str) -> List<Text> {
  @lists(date).map(list => {
    calls = json.decode<List<Listed>>(list.json_at("items"))
    calls.map(call => "{call.call_time} {call.name}").join(", ")
  })
}

// Returns all that anyone can read of the days and their calls.
fn Shoot.everything(self) -> List<Text> {
  @dates().flat_map(date => @lists(date).map(list => copy list.body))
}

test "a moved day takes all of its calls, and leaves none on the old date" {
  with_server(() => {
    shoot = three_days()
    ada = call_member(shoot.gus, shoot.ada, "2027-03-02", -45).text_at("id")
    _ = post_call(shoot.cam, "Cy", 30, date: "2027-03-02")
    _ = put_minor_call(shoot.teacher, shoot.zoe, 60)
    lists = shoot.lists("2027-03-02")

    moved = post_move(shoot.office, "2027-03-02", "2027-03-08")
    expect moved.status() == 200
    expect moved.body
      == `{"date":"2027-03-08","general_call":"07:00","wrap":"19:00","utc_offset_minutes":0}`
    expect shoot.dates() == ["2027-03-01", "2027-03-04", "2027-03-08"]
    expect shoot.calls("2027-03-08") == ["06:15 Ada", "07:30 Cy", "08:00 Zoe"]
    expect shoot.gus.get("/calls/{ada}").text_at("date") == "2027-03-08"

    // Every id and detail is the same.
    expect shoot.lists("2027-03-08").map(list => copy list.body)
      == lists.map(list => list.body.replace("2027-03-02", "2027-03-08"))

    expect shoot.lists("2027-03-02").all(list => list.status() == 404)
    expect put_day(shoot.office, "2027-03-02").status() == 200
    expect shoot.calls("2027-03-02") == ["", "", ""]
  })
}

test "a refused move gets the first of its refusals, and changes nothing" {
  with_server(() => {
    shoot = three_days()
    _ = call_member(shoot.gus, shoot.ada, "2027-03-02")
    _ = put_minor_call(shoot.teacher, shoot.zoe, 0)
    at_first = shoot.everything()

    taken = post_move(shoot.office, "2027-03-02", "2027-03-04")
    expect taken.status() == 409 and taken.text_at("code") == "date_taken"
    for from in ["2027-03-02", "2027-03-09", "2027-02-30"] {
      for to in [from, "2027-02-30", "0000-03-08", "soon"] {
        expect post_move(shoot.office, from, to).status() == 400
      }

      expect shoot.office.post("/days/{from}/move", "\{}").text_at("field") == "to"
    }

    for from in ["2027-03-09", "2027-02-30"] {
      expect post_move(shoot.office, from, "2027-03-04").status() == 404
    }

    for other in [copy shoot.gus, copy shoot.teacher] {
      expect post_move(other, "2027-03-02", "2027-03-08").status() == 403
    }

    expect post_move(anonymous(), "2027-03-02", "2027-03-08").status() == 401
    expect shoot.everything() == at_first
    expect shoot.calls("2027-03-02") == ["07:00 Ada", "", "07:00 Zoe"]
  })
}

test "yesterday can't be moved while a minor rests, and the reply is the same with no minors" {
  with_server(() => {
    shoot = three_days()
    has_minor = each(true, false)
    if has_minor { _ = put_minor_call(shoot.teacher, shoot.zoe, 60) }
    _ = put_day(shoot.office, "2027-03-01", wrap: "25:30")
    at_first = shoot.everything()

    set_clock("2027-03-02T03:00:00Z")
    for to in ["2027-02-27", "2027-03-03", "2027-04-01"] {
      refused = post_move(shoot.office, "2027-03-01", to)
      expect refused.status() == 409 and refused.text_at("code") == "day_begun"
      expect refused.text_at("error")
        == "a day can't be moved from its general call until seven days after its wrap"
    }

    expect post_move(shoot.office, "2027-03-01", "2027-03-04").text_at("code") == "date_taken"
    expect shoot.everything() == at_first
    if has_minor { expect shoot.calls("2027-03-02")[2] == "13:30 Zoe" }
  })
}

test "a day can be moved until its general call, and from a week after its wrap" {
  with_server(() => {
    office = signed_in("office")
    _ = put_day(office, "2027-03-01", utc_offset: -480)
    (moment, status) = each(
      ("2027-03-01T14:59:59Z", 200),
      ("2027-03-01T15:00:00Z", 409),
      ("2027-03-09T02:59:59Z", 409),
      ("2027-03-09T03:00:00Z", 200),
    )

    set_clock(moment)
    expect post_move(office, "2027-03-01", "2027-03-20").status() == status
  })
}

test "calls that were stored before days could move follow their day's date" {
  rows: [Sql] = [
    "insert into shoot_day values ('2027-03-02', '07:00', '19:00', 0)",
    "insert into department (id, name) values (7, 'Grip')",
    """
      insert into crew_call (department_id, date, name, role, location, offset_minutes)
      values (7, '2027-03-02', 'Ada', 'Rigger', 'Quarry', -45)
      """,
    "insert into minor (name, rest_minutes) values ('Zoe', 720)",
    "insert into minor_call select '2027-03-02', id, 'Lead', 'Quarry', 60 from minor",
  ]
  with_upgraded_server(15, rows, () => {
    with db.Pool = db.new_pool(), db.Db = test_db.of_scene() {
      db.transaction(tx => tx.execute("update shoot_day set date = '2027-03-08'"))
    }

    dates = test_db.rows("select date from crew_call union all select date from minor_call")
    expect dates.map(row => row[0] else "null") == ["2027-03-08", "2027-03-08"]
  })
}
