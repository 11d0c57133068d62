import sql { Sql }
import server/scenarios { Reply, TestClient }
import server/test_db
import ./call_list { listed }
import ./crew { no_such_id, post_member }
import ./days { put_day, set_clock }
import ./departments { post_department, post_head, second_head }
import ./main { at_once, run_sql, statuses, with_server, with_upgraded_server }
import ./shoot { Shoot, first, new_shoot, second, third }
import ./sign_in { signed_in }

with scenarios

pub fn post_call(
  head: TestClient,
  name: Str,
  date: Str,
  offset: Int,
  role: Str = "Grip",
  location: Str = "Stage 1",
) -> Reply {
  details = json.object().put("name", name).put("role", role).put("location", location)
  head.post("/days/{date}/calls", details.put("offset_minutes", offset).finish())
}

pub fn calls_on(head: TestClient, date: Str) -> List<CallView> {
  json.decode<List<CallView>>(head.get("/days/{date}/calls").json_at("items"))
}

test "a call follows its offset and the general call, past midnight too" {
  with_server(() => {
    Shoot { office, gus, .. } = new_shoot([first])
    added = post_call(gus, "Ada", first, -45)
    expect added.status() == 201 and added.text_at("call_time") == "06:15"

    path = "/calls/{added.text_at("id")}"
    expect gus.patch(path, `{"offset_minutes":150}`).text_at("call_time") == "09:30"
    expect put_day(office, first, "23:00", "33:00").status() == 200
    shown = gus.get(path)
    expect shown.text_at("call_time") == "25:30" and shown.text_at("name") == "Ada"

    expect gus.delete(path).status() == 204
    expect gus.get(path).status() == 404
  })
}

test "each route times a call by the general call of its own day" {
  with_server(() => {
    Shoot { office, gus, .. } = new_shoot([first])
    _ = put_day(office, "2027-03-04", "22:00", "30:00")
    _ = put_day(office, second, "12:30")
    for (date, at_first, moved) in [
      (first, "07:30", "10:00"),
      (second, "13:00", "15:30"),
      ("2027-03-04", "22:30", "25:00"),
    ] {
      added = post_call(gus, "Ada", date, 30)
      expect added.text_at("date") == date and added.text_at("call_time") == at_first

      path = "/calls/{added.text_at("id")}"
      changed = gus.patch(path, `{"offset_minutes":180}`)
      expect changed.text_at("date") == date and changed.text_at("call_time") == moved
      expect gus.get(path).body == changed.body
      expect gus.get("/days/{date}/calls").json_at("items") == "[{changed.body}]"
    }
  })
}

test "only a call's own day limits its offset, and only its own calls limit a day" {
  with_server(() => {
    Shoot { office, gus, .. } = new_shoot([first])
    _ = put_day(office, second, "12:00")
    expect post_call(gus, "Ada", second, -720).text_at("call_time") == "00:00"
    expect post_call(gus, "Ada", first, -720).status() == 400
    expect put_day(office, first, "00:00").status() == 200
    expect put_day(office, second, "11:59").status() == 409
  })
}

test "nobody else can read, change or remove a department's call" {
  with_server(() => {
    Shoot { office, teacher, gus, cam, .. } = new_shoot([first])
    path = "/calls/{post_call(gus, "Ada", first, 0).text_at("id")}"
    for (other, status) in [(cam, 404), (office, 403)] {
      expect other.get(path).status() == status
      expect other.patch(path, `{"offset_minutes":5}`).status() == status
      expect other.delete(path).status() == status
    }

    for asked in [
      copy path,
      "/calls/{no_such_id}",
      "/days/{first}/calls",
      "/days/2027-03-09/calls",
    ] {
      for other in [copy office, copy teacher] { expect other.get(asked).status() == 403 }
    }

    expect gus.patch(path, `{"department_id":2}`).status() == 400
    expect gus.get(path).text_at("call_time") == "07:00"
  })
}

test "a call can't leave 00:00 to 99:59, by its offset or by the general call" {
  with_server(() => {
    Shoot { office, gus, .. } = new_shoot([first])
    expect post_call(gus, "Ada", first, -421).text_at("field") == "offset_minutes"
    expect post_call(gus, "Ada", first, 5580).text_at("field") == "offset_minutes"
    expect post_call(gus, "Bo", first, 5579).text_at("call_time") == "99:59"
    path = "/calls/{post_call(gus, "Ada", first, -420).text_at("id")}"
    expect gus.patch(path, `{"offset_minutes":-421}`).status() == 400
    expect put_day(office, first, "06:59").status() == 409
    expect put_day(office, first, "07:01").status() == 409
    expect gus.get(path).text_at("call_time") == "00:00"
  })
}

// No route gets this far, since each refuses such an offset itself.
test "the database refuses an offset that leaves 00:00 to 99:59" {
  with_server(() => {
    _ = post_call(new_shoot([first]).gus, "Ada", first, 0)
    for offset in [-420, 5579] {
      expect run_sql("update crew_call set offset_minutes = {offset}") succeeds
    }

    for offset in [-421, 5580] {
      expect run_sql("update crew_call set offset_minutes = {offset}") fails error.Error {
        status: 409,
        ..,
      }
    }
  })
}

test "the database refuses a call on a date that has no day" {
  with_server(() => {
    _ = post_call(new_shoot([first]).gus, "Ada", first, 0)
    expect run_sql("update crew_call set date = '2027-03-02'") fails error.Error { status: 409, .. }
  })
}

test "once a database is upgraded, a general call is refused only if a call wouldn't fit" {
  rows: [Sql] = [
    "insert into shoot_day values ('2027-03-02', '07:00', '19:00', 0)",
    "insert into department (id, name) values (7, 'Grip')",
    """
      insert into crew_call (department_id, date, name, role, location, offset_minutes)
      values (7, '2027-03-02', 'Ada', 'Rigger', 'Quarry', -400)
      """,
  ]
  with_upgraded_server(:before_used_names, rows, () => {
    office = signed_in("office")
    expect put_day(office, second, "06:00").text_at("error")
      == "That would put a crew call before 00:00 or after 99:59."
    expect put_day(office, second, "06:40").status() == 200
  })
}

test "a call needs a day, and goes when its day does" {
  with_server(() => {
    Shoot { office, gus, .. } = new_shoot([first])
    expect post_call(gus, "Ada", second, 0).status() == 404
    path = "/calls/{post_call(gus, "Ada", first, 0).text_at("id")}"
    expect office.delete("/days/{first}").status() == 409
    expect gus.get(path).status() == 200
    set_clock("2027-03-08T19:00:00Z")
    expect office.delete("/days/{first}").status() == 204
    expect gus.get(path).status() == 404
  })
}

test "when a head and the office each move a call at once, it still can't pass 00:00" {
  with_server(() => {
    Shoot { office, gus, .. } = new_shoot([first])
    path = "/calls/{post_call(gus, "Ada", first, 0).text_at("id")}"
    replies = at_once(
      () => gus.patch(path, `{"offset_minutes":-300}`),
      () => put_day(office, first, "04:00"),
    )

    call_time = gus.get(path).text_at("call_time")
    expect (statuses(replies) == [200, 409] and call_time == "02:00")
      or (statuses(replies) == [400, 200] and call_time == "04:00")
  })
}

test "a retry doesn't add a call twice, even if a reply is lost" {
  with_server(() => {
    gus = new_shoot([first]).gus.with_header("idempotency-key", "k")
    _ = simulate(only: [:lost_reply], () => post_call(gus, "Ada", first, 0))
    expect post_call(gus, "Ada", first, 0).status() == 201
    expect test_db.rows("select id from crew_call").size == 1
  })
}

test "a name, a role or a location has up to 200 characters" {
  with_server(() => {
    gus = new_shoot([first]).gus
    (longest, too_long) = ("é".repeat(200), "é".repeat(201))
    expect post_call(gus, longest, first, 0, longest, longest).status() == 201
    expect post_call(gus, too_long, first, 0).text_at("field") == "name"
    expect post_call(gus, "Ada", first, 0, too_long).text_at("field") == "role"
    expect post_call(gus, "Ada", first, 0, "Grip", too_long).text_at("field") == "location"
  })
}

test "two heads of one department share its calls" {
  with_server(() => {
    Shoot { office, gus, .. } = new_shoot([first])
    gil = second_head(office)
    ada = "/calls/{post_call(gus, "Ada", first, 0).text_at("id")}"
    bo = "/calls/{post_call(gil, "Bo", first, 30).text_at("id")}"
    expect gil.patch(ada, `{"offset_minutes":60}`).status() == 200
    for head in [gus, gil] { expect listed(head, first) == ["07:30 Bo", "08:00 Ada"] }

    expect gus.delete(bo).status() == 204
    expect listed(gil, first) == ["08:00 Ada"]
  })
}

test "when two heads change one call at once, neither change is lost" {
  with_server(() => {
    Shoot { office, gus, .. } = new_shoot([first])
    gil = second_head(office)
    path = "/calls/{post_call(gus, "Ada", first, 0).text_at("id")}"
    replies = at_once(
      () => gus.patch(path, `{"offset_minutes":60}`),
      () => gil.patch(path, `{"name":"Ava"}`),
    )

    expect statuses(replies) == [200, 200] and listed(gus, first) == ["08:00 Ava"]
  })
}

test "a department's calls stay when its head is removed, and don't follow that head elsewhere" {
  with_server(() => {
    Shoot { office, gus, .. } = new_shoot([first])
    path =
      "/calls/{post_call(gus.with_header("idempotency-key", "k"), "Ada", first, 0).text_at("id")}"
    heads = office.get("/heads")
    expect heads.text_at("items.1.name") == "gus"
    expect office.delete("/heads/{heads.text_at("items.1.id")}").status() == 204

    // The same name and password now belong to the head of another department.
    _ = post_head(office, "gus", post_department(office, "Camera").int_at("id"))
    moved = signed_in("gus")
    expect gus.get(path).status() == 401
    expect moved.get(path).status() == 404 and listed(moved, first).is_empty()
    expect post_call(moved.with_header("idempotency-key", "k"), "Bo", first, 0).text_at("name")
      == "Bo"

    _ = post_head(office, "gil", heads.int_at("items.1.department_id"))
    expect listed(signed_in("gil"), first) == ["07:00 Ada"]
  })
}

// ## Members' calls

pub fn call_member(
  head: TestClient,
  id: Str,
  date: Str,
  offset: Int = 0,
  location: Str = "Quarry",
) -> Reply {
  details = json.object().put("crew_id", id).put("location", location)
  head.post("/days/{date}/calls", details.put("offset_minutes", offset).finish())
}

// Returns a call at Quarry as JSON, with these fields too.
pub fn call_with(fields: [(Str, Str)], offset: Int = 0) -> Text {
  var call = json.object().put("location", "Quarry").put("offset_minutes", offset)
  for (name, value) in fields { call = call.put(name, value) }
  call.finish()
}

test "a member is called once on a day, with their name and role" {
  with_server(() => {
    Shoot { gus, cam, ada, bo, .. } = new_shoot([first, second, third])
    added = call_member(gus, ada, first, -45)
    expect added.status() == 201 and added.text_at("crew_id") == ada
    expect added.text_at("name") == "Ada" and added.text_at("role") == "Rigger"
    expect added.text_at("call_time") == "06:15" and added.int_at("short_by_minutes") == 0
    expect gus.get("/calls/{added.text_at("id")}").body == added.body

    again = call_member(gus, ada, first, -45)
    expect again.status() == 409 and again.text_at("code") == "already_called"
    path = "/days/{first}/calls"
    expect gus.post(path, call_with([("crew_id", ada), ("name", "Ada")], -45)).status() == 400
    by_name = post_call(gus, "Ada", first, 0)
    expect by_name.status() == 201 and by_name.json_at("crew_id") == "null"
    expect by_name.json_at("short_by_minutes") == "null"
    expect gus.post(path, call_with([("crew_id", bo), ("role", "Driver")])).text_at("role")
      == "Driver"
    expect call_member(gus, ada, second).status() == 201

    theirs = call_member(cam, ada, first)
    expect theirs.status() == 404 and theirs.body == call_member(cam, no_such_id, first).body
    expect cam.delete("/crew/{ada}").status() == 404
    expect gus.get("/calls/{added.text_at("id")}").body == added.body
  })
}

// No route sends any of these.
test "the database refuses a member's second call on a day, and a call that isn't like its member" {
  with_server(() => {
    Shoot { gus, ada, .. } = new_shoot([first, second, third])
    for date in [first, second] { _ = call_member(gus, ada, date) }
    changes: List<sql.Fragment<Call>> = [
      "date = '2027-03-01'",
      "name = 'Zed'",
      "department_id = (select max(id) from department)",
    ]
    for change in changes {
      expect run_sql("update crew_call set {change}") fails error.Error { status: 409, .. }
    }
  })
}

test "a call's other refusals come before already_called" {
  with_server(() => {
    Shoot { gus, ada, .. } = new_shoot([first, second, third])
    _ = call_member(gus, ada, first)
    expect call_member(gus, ada, first, -421).text_at("field") == "offset_minutes"
    expect call_member(gus, ada, "2027-03-09").status() == 404
    expect call_member(gus, no_such_id, first, -421).status() == 404

    // A bad body is refused even before the day is looked for.
    for date in [first, "2027-03-09"] {
      for (field, body) in [
        ("name", call_with([("role", "Grip")])),
        ("name", call_with([("crew_id", ada), ("name", "Ada"), ("role", "Grip")])),
        ("role", call_with([("name", "Ada")])),
        ("crew_id", call_with([("crew_id", "Ada")])),
      ] {
        reply = gus.post("/days/{date}/calls", body)
        expect reply.status() == 400 and reply.text_at("field") == field
      }
    }

    nulls = `{"crew_id":null,"name":"Cy","role":"Grip","location":"Quarry","offset_minutes":0}`
    expect gus.post("/days/{first}/calls", nulls).status() == 201
  })
}

test "a member's calls follow their name but not their role, and stay when they're removed" {
  with_server(() => {
    Shoot { gus, ada, bo, .. } = new_shoot([first, second, third])
    path = "/calls/{call_member(gus, ada, first).text_at("id")}"
    _ = call_member(gus, bo, first)
    expect gus.patch("/crew/{ada}", `{"name":"Zed","role":"Key Grip"}`).status() == 200
    expect listed(gus, first) == ["07:00 Bo", "07:00 Zed"]
    expect gus.get(path).text_at("role") == "Rigger"
    expect listed(gus, first, "search=zed") == ["07:00 Zed"]
      and listed(gus, first, "search=ada").is_empty()
    expect gus.patch(path, `{"name":"Ada"}`).status() == 400
    expect call_member(gus, ada, third).text_at("role") == "Key Grip"

    expect gus.delete("/crew/{ada}").status() == 204
    kept = gus.get(path)
    expect kept.text_at("name") == "Zed" and kept.json_at("crew_id") == "null"
    expect kept.json_at("short_by_minutes") == "null"
    expect gus.get("/days/{first}/calls").text_at("items.0.crew_id") == bo
    expect gus.patch(path, `{"name":"Ada"}`).text_at("name") == "Ada"
    expect call_member(gus, ada, second).status() == 404
  })
}

test "a patch can't name a member's call, or change whose any call is" {
  with_server(() => {
    Shoot { gus, ada, bo, .. } = new_shoot([first, second, third])
    members = "/calls/{call_member(gus, ada, first).text_at("id")}"
    by_name = "/calls/{post_call(gus, "Bo", first, 0).text_at("id")}"
    for body in [`{"name":"Ada"}`, `{"name":null}`] {
      expect gus.patch(members, body).text_at("field") == "name"
    }

    for body in [json.object().put("crew_id", bo).finish(), `{"crew_id":null}`] {
      for path in [copy members, copy by_name] { expect gus.patch(path, body).status() == 400 }
    }

    for body in ["", "[]", "\{"] { expect gus.patch(members, body).status() == 400 }
    merging = gus.with_header("content-type", "application/merge-patch+json")
    changed = merging.patch(members, `{"role":"Driver","location":"Beach","offset_minutes":5}`)
    expect changed.text_at("role") == "Driver" and changed.text_at("location") == "Beach"
    expect changed.text_at("call_time") == "07:05" and changed.text_at("crew_id") == ada
  })
}

test "a retry of a member's call gets the first reply, even once they're removed" {
  with_server(() => {
    Shoot { gus, ada, .. } = new_shoot([first, second, third])
    retrying = gus.with_header("idempotency-key", "k")
    added = call_member(retrying, ada, first)
    expect call_member(retrying, ada, first).body == added.body
    expect gus.delete("/crew/{ada}").status() == 204
    expect call_member(retrying, ada, first).body == added.body
  })
}

test "when two heads call one member at once, only one call is made" {
  with_server(() => {
    Shoot { office, gus, ada, .. } = new_shoot([first, second, third])
    gil = second_head(office)
    replies = at_once(() => call_member(gus, ada, first), () => call_member(gil, ada, first))
    expect statuses(replies).sorted() == [201, 409]
    expect replies.any(reply => reply.contains("already_called"))
    expect listed(gus, first) == ["07:00 Ada"]
  })
}

test "a member who's renamed or removed just as they're called leaves a call that agrees" {
  with_server(() => {
    Shoot { office, gus, ada, .. } = new_shoot([first, second, third])
    (gil, is_removed) = (second_head(office), each(false, true))
    replies = at_once(
      () => call_member(gus, ada, first),
      () => {
        if is_removed {
          gil.delete("/crew/{ada}")
        } else {
          gil.patch("/crew/{ada}", `{"name":"Zed"}`)
        }
      },
    )

    if not is_removed {
      expect statuses(replies) == [201, 200] and listed(gus, first) == ["07:00 Zed"]
    } else if statuses(replies) == [201, 204] {
      expect gus.get("/days/{first}/calls").json_at("items.0.crew_id") == "null"
    } else {
      expect statuses(replies) == [404, 204] and listed(gus, first).is_empty()
    }
  })
}

test "a call that was stored before there were crew lists is a call by name" {
  rows: [Sql] = [
    "insert into shoot_day values ('2027-03-01', '07:00', '19:00', 0)",
    "insert into department (id, name) values (7, 'Grip')",
    """
      insert into crew_call (department_id, date, name, role, location, offset_minutes)
      values (7, '2027-03-01', 'Ada', 'Rigger', 'Quarry', -45)
      """,
  ]
  with_upgraded_server(:before_crew_lists, rows, () => {
    _ = post_head(signed_in("office"), "gus", 7)
    gus = signed_in("gus")
    expect call_member(gus, post_member(gus, "Ada").text_at("id"), first).status() == 201
    expect listed(gus, first) == ["06:15 Ada", "07:00 Ada"]

    path = "/calls/{gus.get("/days/{first}/calls").text_at("items.0.id")}"
    renamed = gus.patch(path, `{"name":"Ava"}`)
    expect renamed.text_at("name") == "Ava" and renamed.json_at("crew_id") == "null"
  })
}
