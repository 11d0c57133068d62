import sql { Sql }
import tasks
import time
import server/db
import server/scenarios { Reply, TestClient, anonymous, checkpoint, move_clock }
import server/test_db
import ./main { with_server, with_upgraded_server }
import ./sign_in { signed_in }

with scenarios

pub fn put_day(
  client: TestClient,
  date: Str,
  general_call: Str = "07:00",
  wrap: Str = "19:00",
  utc_offset: Int = 0,
) -> Reply {
  times = json.object().put("general_call", general_call).put("wrap", wrap)
  client.put("/days/{date}", times.put("utc_offset_minutes", utc_offset).finish())
}

// A scene starts just after 2027-03-01T09:00:00Z.
pub fn set_clock(moment: Str) {
  move_clock((time.parse(moment) else panic("not a moment")) - Moment.from_ms(checkpoint().at))
}

test "the office adds, changes and removes days, which are listed in order" {
  with_server(() => {
    office = signed_in("office")
    expect put_day(office, "2027-03-02").status() == 200
    expect put_day(office, "2027-03-01").status() == 200
    expect put_day(office, "2027-03-01", "18:00", "29:45", -480).status() == 200

    listed = office.get("/days")
    expect listed.int_at("items.size") == 2
    expect listed.json_at("items.0")
      == `{"date":"2027-03-01","general_call":"18:00","wrap":"29:45","utc_offset_minutes":-480}`

    expect office.delete("/days/2027-03-01").status() == 204
    expect office.delete("/days/2027-03-01").status() == 404
    expect office.get("/days").text_at("items.0.date") == "2027-03-02"
    expect anonymous().get("/days").status() == 401
  })
}

test "a day's times have to make sense" {
  with_server(() => {
    office = signed_in("office")
    expect put_day(office, "2027-03-01", "18:00", "05:45").text_at("code") == "wrap_before_call"
    expect put_day(office, "2027-03-01", "7:00").text_at("field") == "general_call"
    expect put_day(office, "2027-03-01", utc_offset: 841).text_at("field") == "utc_offset_minutes"
    expect put_day(office, "2027-02-30").status() == 404
    expect office.get("/days").int_at("items.size") == 0
  })
}

test "a wrap may be at the general call, and not a minute before" {
  with_server(() => {
    office = signed_in("office")
    expect put_day(office, "2027-03-01", "07:00", "06:59").text_at("code") == "wrap_before_call"
    expect put_day(office, "2027-03-01", "07:00", "07:00").status() == 200
  })
}

test "a day can't be removed from its general call until a week after its wrap, on its own clock" {
  with_server(() => {
    office = signed_in("office")
    _ = put_day(office, "2027-03-01", utc_offset: -480)
    (moment, status) = each(
      ("2027-03-01T14:59:00Z", 204),
      ("2027-03-01T14:59:59Z", 204),
      ("2027-03-01T15:00:00Z", 409),
      ("2027-03-09T02:59:00Z", 409),
      ("2027-03-09T02:59:59Z", 409),
      ("2027-03-09T03:00:00Z", 204),
    )

    set_clock(moment)
    reply = office.delete("/days/2027-03-01")
    expect reply.status() == status
    expect status == 204 or reply.text_at("code") == "day_begun"
    expect office.get("/days").int_at("items.size") == if status == 204 { 0 } else { 1 }
  })
}

test "a day that has begun may be corrected, and its stored times decide if it can be removed" {
  with_server(() => {
    office = signed_in("office")
    _ = put_day(office, "2027-03-01")
    expect office.delete("/days/2027-03-01").status() == 409
    expect put_day(office, "2027-03-01", wrap: "09:00").status() == 200
    expect office.delete("/days/2027-03-01").status() == 409
    expect put_day(office, "2027-03-01", "10:00").status() == 200
    expect office.delete("/days/2027-03-01").status() == 204
  })
}

test "a day that's moved into the past just as it's removed is kept with those times" {
  with_server(() => {
    office = signed_in("office")
    _ = put_day(office, "2027-03-01", "10:00")
    statuses = simulate(only: [], () => tasks.map_index(2, i => {
      if i == 0 {
        office.delete("/days/2027-03-01").status()
      } else {
        put_day(office, "2027-03-01", "07:00").status()
      }
    }))

    // If the removal came first, the other request added the day again.
    expect statuses == [204, 200] or statuses == [409, 200]
    expect office.get("/days").text_at("items.0.general_call") == "07:00"
  })
}

test "calls that were stored before days could move follow their day's date" {
  rows: [Sql] = [
    "insert into shoot_day values ('2027-03-02', '07:00', '19:00', 0)",
    "insert into department (id, name) values (7, 'Grip')",
    """
      insert into crew_call (department_id, date, name, role, location, offset_minutes)
      values (7, '2027-03-02', 'Ada', 'Rigger', 'Quarry', -45)
      """,
    "insert into minor (name, rest_minutes) values ('Zoe', 720)",
    "insert into minor_call select '2027-03-02', id, 'Lead', 'Quarry', 60 from minor",
  ]
  with_upgraded_server(15, rows, () => {
    with db.Pool = db.new_pool(), db.Db = test_db.of_scene() {
      db.transaction(tx => tx.execute("update shoot_day set date = '2027-03-08'"))
    }

    dates = test_db.rows("select date from crew_call union all select date from minor_call")
    expect dates.map(row => row[0] else "null") == ["2027-03-08", "2027-03-08"]
  })
}
