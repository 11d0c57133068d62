import server/scenarios { Reply, TestClient, move_clock }
import ./crew { no_such_id }
import ./crew_calls { post_call }
import ./days { post_move, put_day, set_clock }
import ./main { at_once, run_sql, statuses, with_server }
import ./minors { post_minor }
import ./shoot { Shoot, first, new_shoot, second }
import ./sign_in { signed_in }

with scenarios

pub fn put_minor_call(client: TestClient, id: Str, date: Str, offset: Int) -> Reply {
  details = json.object().put("role", "Young lead").put("location", "Stage 1")
  client.put("/days/{date}/minors/{id}", details.put("offset_minutes", offset).finish())
}

fn listed(teacher: TestClient, date: Str) -> List<Text> {
  json.decode<CallList>(teacher.get("/days/{date}/minors").body).items.map(call => {
    time = call.call_time.map(at => at.text()) else "no call"
    "{time} {call.name}{if call.is_held { ", held" } else { "" }}"
  })
}

test "the teacher sees every minor on the day, in the order of their calls" {
  with_server(() => {
    Shoot { office, teacher, gus, zoe, .. } = new_shoot()
    (milo, kit) =
      (post_minor(teacher, "Milo").text_at("id"), post_minor(teacher, "Kit").text_at("id"))
    expect put_minor_call(teacher, milo, second, 120).text_at("call_time") == "09:00"
    _ = put_minor_call(teacher, zoe, second, 30)
    _ = put_minor_call(teacher, kit, first, 0)
    expect listed(teacher, second) == ["07:30 Zoe", "09:00 Milo"]

    _ = put_minor_call(teacher, zoe, second, 120)
    expect listed(teacher, second) == ["09:00 Milo", "09:00 Zoe"]
    expect teacher.delete("/days/{second}/minors/{kit}").status() == 404
    expect teacher.delete("/days/{second}/minors/{zoe}").status() == 204
    expect teacher.delete("/minors/{milo}").status() == 204
    expect listed(teacher, second).is_empty()

    for other in [gus, office] {
      expect other.get("/days/{first}/minors").status() == 403
      expect put_minor_call(other, kit, second, 0).status() == 403
      expect other.delete("/days/{first}/minors/{kit}").status() == 403
    }
  })
}

test "the reply and the list show all of a call's details, as they were last set" {
  with_server(() => {
    Shoot { office, teacher, zoe, .. } = new_shoot()
    _ = put_day(office, second, wrap: "25:00")
    _ = put_minor_call(teacher, zoe, second, 0)
    details = `{"role":"Double","location":"Quarry","offset_minutes":1050}`
    reply = teacher.put("/days/{second}/minors/{zoe}", details)
    expect reply.body
      == `{"id":"`
        + zoe
        + `","name":"Zoe","role":"Double","location":"Quarry",`
        + `"rest_minutes":720,"planned_offset_minutes":1050,"offset_minutes":1050,`
        + `"call_time":"24:30","is_held":false}`
    expect teacher.get("/days/{second}/minors").json_at("items") == "[{reply.body}]"
  })
}

test "minors who are held to the same time are in the order of their names" {
  with_server(() => {
    Shoot { office, teacher, zoe, .. } = new_shoot()
    _ = put_minor_call(teacher, zoe, second, 0)
    for (name, offset) in [("Kit", 90), ("Milo", 30), ("Ann", 60), ("Lea", 180), ("Eve", 120)] {
      _ = put_minor_call(teacher, post_minor(teacher, name).text_at("id"), second, offset)
    }

    _ = put_day(office, first, wrap: "22:00")
    expect listed(teacher, second) == [
      "10:00 Ann, held",
      "10:00 Eve, held",
      "10:00 Kit, held",
      "10:00 Lea",
      "10:00 Milo, held",
      "10:00 Zoe, held",
    ]
  })
}

test "a general call may push a minor's call before 00:00 or past 99:59, and the teacher is warned" {
  with_server(() => {
    Shoot { office, teacher, zoe, .. } = new_shoot()
    set_clock("2027-03-01T06:00:00Z")
    expect office.delete("/days/{first}").status() == 204
    _ = put_day(office, second, wrap: "99:59")
    _ = put_minor_call(teacher, zoe, second, -420)
    _ = put_minor_call(teacher, post_minor(teacher, "Milo").text_at("id"), second, 5579)
    expect listed(teacher, second) == ["00:00 Zoe", "99:59 Milo"]
    expect put_day(office, second, "06:59", "99:59").status() == 200
    expect listed(teacher, second) == ["00:00 Zoe, held", "99:58 Milo"]
    expect put_day(office, second, "07:01", "99:59").status() == 200
    expect listed(teacher, second) == ["no call Milo, held", "00:01 Zoe"]
  })
}

test "a call during the rest is refused, and changes nothing" {
  with_server(() => {
    Shoot { teacher, zoe, .. } = new_shoot()
    expect put_minor_call(teacher, zoe, second, 0).status() == 200
    refused = put_minor_call(teacher, zoe, second, -1)
    expect refused.status() == 409 and refused.text_at("code") == "still_resting"
    expect refused.text_at("error").ends_with("the earliest offset is 0")
    expect put_minor_call(teacher, zoe, first, -421).status() == 400
    expect put_minor_call(teacher, zoe, "2027-03-03", 0).status() == 404
    expect listed(teacher, second) == ["07:00 Zoe"]
  })
}

test "a late wrap holds a call, and correcting the wrap lets it go" {
  with_server(() => {
    Shoot { office, teacher, zoe, .. } = new_shoot()
    _ = put_minor_call(teacher, zoe, second, 60)
    _ = put_minor_call(teacher, post_minor(teacher, "Milo", 10 * 60).text_at("id"), second, 300)
    expect put_day(office, first, wrap: "25:30").status() == 200
    expect listed(teacher, second) == ["12:00 Milo", "13:30 Zoe, held"]

    sheet = teacher.get("/days/{second}/minors")
    expect sheet.int_at("items.1.offset_minutes") == 390
    expect sheet.int_at("items.1.planned_offset_minutes") == 60

    _ = put_day(office, first, wrap: "19:30")
    expect listed(teacher, second) == ["08:00 Zoe", "12:00 Milo"]
  })
}

test "so does an earlier general call, a clock change, a longer rest or a day that's added before" {
  with_server(() => {
    Shoot { office, teacher, zoe, .. } = new_shoot()
    _ = put_minor_call(teacher, zoe, second, 0)
    expect put_day(office, second, "05:00").status() == 200
    expect listed(teacher, second) == ["07:00 Zoe, held"]
    _ = put_day(office, second, utc_offset: 60)
    expect listed(teacher, second) == ["08:00 Zoe, held"]
    _ = teacher.patch("/minors/{zoe}", `{"rest_minutes":840}`)
    expect listed(teacher, second) == ["10:00 Zoe, held"]
    _ = put_day(office, "2027-02-28", wrap: "45:00")
    expect listed(teacher, second) == ["12:00 Zoe, held"]
  })
}

// Checks that a call is refused a minute before `offset`, and is then set and listed at `offset`.
fn expect_earliest(teacher: TestClient, id: Str, date: Str, offset: Int, line: Str) {
  refused = put_minor_call(teacher, id, date, offset - 1)
  expect refused.status() == 409
  expect refused.text_at("error").ends_with("the earliest offset is {offset}")
  expect put_minor_call(teacher, id, date, offset).status() == 200
  expect listed(teacher, date) == [line]
}

test "a rest runs through days off" {
  with_server(() => {
    (office, teacher) = (signed_in("office"), signed_in("teacher"))
    zoe = post_minor(teacher, "Zoe", 48 * 60).text_at("id")
    _ = put_day(office, "2027-12-31", wrap: "35:00")
    _ = put_day(office, "2028-01-03")
    expect_earliest(teacher, zoe, "2028-01-03", 240, "11:00 Zoe")

    _ = put_day(office, "2027-12-31", wrap: "36:30")
    expect listed(teacher, "2028-01-03") == ["12:30 Zoe, held"]
  })
}

test "a wrap counts from as far back as any can reach, which is 12 days" {
  with_server(() => {
    (office, teacher) = (signed_in("office"), signed_in("teacher"))
    zoe = post_minor(teacher, "Zoe", 7 * 24 * 60).text_at("id")
    _ = put_day(office, "2027-03-01", wrap: "99:59", utc_offset: -12 * 60)
    _ = put_day(office, "2027-03-13", utc_offset: 14 * 60)
    expect_earliest(teacher, zoe, "2027-03-13", -61, "05:59 Zoe")
  })
}

test "a rest holds at each end of the calendar" {
  with_server(() => {
    Shoot { office, teacher, zoe, .. } = new_shoot([])
    expect put_day(office, "0000-12-31").status() == 400  // Postgres has no year 0.
    for (before, date) in [("0001-01-01", "0001-01-02"), ("9999-12-30", "9999-12-31")] {
      expect put_day(office, before, wrap: "23:00").text_at("date") == before
      expect put_day(office, date).text_at("date") == date
      expect_earliest(teacher, zoe, date, 240, "11:00 Zoe")
    }
  })
}

test "the latest wrap of several earlier days decides, and the day's own and later ones don't" {
  with_server(() => {
    Shoot { office, teacher, zoe, .. } = new_shoot([])
    for date in ["2027-03-03", "2027-03-05", "2027-03-01", "2027-03-04", "2027-03-02"] {
      _ = put_day(office, date)
    }

    for date in ["2027-03-04", "2027-03-05"] { _ = put_day(office, date, wrap: "99:59") }

    // Each of these ends at 23:00 on the 3rd.
    (date, wrap) = each(("2027-03-01", "71:00"), ("2027-03-02", "47:00"), ("2027-03-03", "23:00"))
    _ = put_day(office, date, wrap: wrap)
    expect_earliest(teacher, zoe, "2027-03-04", 240, "11:00 Zoe")
  })
}

test "a removed day takes its minors' calls with it, and its wrap stops counting" {
  with_server(() => {
    Shoot { office, teacher, zoe, .. } = new_shoot()
    for date in [first, second] { _ = put_minor_call(teacher, zoe, date, 0) }
    _ = put_day(office, "2027-02-28", wrap: "44:00")
    _ = put_day(office, first, wrap: "25:30")
    expect listed(teacher, second) == ["13:30 Zoe, held"]

    // Neither has begun. The day before that one now decides, until it goes too.
    set_clock("2027-02-28T06:00:00Z")
    expect office.delete("/days/{first}").status() == 204
    expect teacher.get("/days/{first}/minors").status() == 404
    expect listed(teacher, second) == ["08:00 Zoe, held"]
    expect office.delete("/days/2027-02-28").status() == 204
    expect listed(teacher, second) == ["07:00 Zoe"]

    _ = put_day(office, first)
    expect listed(teacher, first).is_empty()
    expect teacher.get("/minors").int_at("items.size") == 1
  })
}

test "yesterday can't be removed while a minor rests, and the reply is the same with no minors" {
  with_server(() => {
    (office, teacher) = (signed_in("office"), signed_in("teacher"))
    for date in [first, second] { _ = put_day(office, date) }
    has_minor = each(true, false)
    if has_minor {
      _ = put_minor_call(teacher, post_minor(teacher, "Zoe").text_at("id"), second, 60)
    }

    _ = put_day(office, first, wrap: "25:30")

    set_clock("2027-03-02T03:00:00Z")
    refused = office.delete("/days/{first}")
    expect refused.status() == 409 and refused.text_at("code") == "day_begun"
    expect refused.text_at("error")
      == "a day can't be removed from its general call until seven days after its wrap"
    if has_minor { expect listed(teacher, second) == ["13:30 Zoe, held"] }
    expect office.delete("/days/{second}").status() == 204
  })
}

test "a repeat of a call shows it held if the wrap has run late since" {
  with_server(() => {
    Shoot { office, teacher, zoe, .. } = new_shoot()
    retrying = teacher.with_header("idempotency-key", "k")
    expect put_minor_call(retrying, zoe, second, 0).text_at("call_time") == "07:00"
    _ = put_day(office, first, wrap: "22:00")
    expect put_minor_call(retrying, zoe, second, 0).text_at("call_time") == "10:00"
    expect put_minor_call(teacher, zoe, second, 0).text_at("code") == "still_resting"
  })
}

test "a repeat of a call gets already_done once its minor is removed, or its day has left that date" {
  with_server(() => {
    Shoot { office, teacher, zoe, .. } = new_shoot()
    retrying = teacher.with_header("idempotency-key", "k")
    _ = put_minor_call(retrying, zoe, second, 0)
    _ = put_minor_call(teacher, post_minor(teacher, "Kit").text_at("id"), second, 0)
    _ = put_minor_call(teacher, zoe, first, 0)
    change = match each("minor", "day", "move") {
      "minor" => teacher.delete("/minors/{zoe}")
      "day" => office.delete("/days/{second}")
      else => post_move(office, second, "2027-03-08")
    }

    expect change.status() < 300
    gone = put_minor_call(retrying, zoe, second, 0)
    expect gone.status() == 409 and gone.text_at("code") == "already_done"
  })
}

test "a call's key is for one request, and a refusal doesn't use it up" {
  with_server(() => {
    Shoot { office, teacher, zoe, .. } = new_shoot()
    retrying = teacher.with_header("idempotency-key", "k")
    expect put_minor_call(retrying, zoe, second, -60).text_at("code") == "still_resting"
    _ = put_day(office, first, wrap: "18:00")
    expect put_minor_call(retrying, zoe, second, -60).text_at("call_time") == "06:00"
    expect put_minor_call(retrying, zoe, second, 0).text_at("code") == "key_reused"
    expect post_minor(retrying, "Kit").text_at("code") == "key_reused"

    // After a day, it counts as new.
    move_clock(25h)
    expect put_minor_call(retrying, zoe, second, 0).text_at("call_time") == "07:00"
  })
}

test "what an earlier build stored under a key still says which call to look up" {
  stored = `{"call_at":["2027-03-02","` + no_such_id + `"]}`
  expect json.decode<PendingReply>(stored) is :look_up(date, id)
    and "{date} {id}" == "{second} {no_such_id}"
}

test "a retry of a call finds it saved, even if a reply is lost" {
  with_server(() => {
    Shoot { teacher, zoe, .. } = new_shoot()
    retrying = teacher.with_header("idempotency-key", "k")
    _ = simulate(only: [:lost_reply], () => put_minor_call(retrying, zoe, second, 60))
    expect put_minor_call(retrying, zoe, second, 60).text_at("call_time") == "08:00"
    expect listed(teacher, second) == ["08:00 Zoe"]
  })
}

test "a late repeat of a call saves nothing, and shows the call as it now stands" {
  with_server(() => {
    Shoot { office, teacher, zoe, .. } = new_shoot()
    retrying = teacher.with_header("idempotency-key", "k")
    expect put_minor_call(retrying, zoe, second, 60).text_at("call_time") == "08:00"
    expect put_minor_call(teacher, zoe, second, 180).status() == 200

    changed = put_minor_call(retrying, zoe, second, 60)
    expect changed.status() == 200 and changed.text_at("call_time") == "10:00"
    expect changed.int_at("planned_offset_minutes") == 180

    _ = put_day(office, first, wrap: "25:30")
    held = put_minor_call(retrying, zoe, second, 60)
    expect held.status() == 200 and held.text_at("call_time") == "13:30"
    expect held.json_at("is_held") == "true"
    expect teacher.get("/days/{second}/minors").json_at("items") == "[{held.body}]"

    expect teacher.delete("/days/{second}/minors/{zoe}").status() == 204
    gone = put_minor_call(retrying, zoe, second, 60)
    expect gone.status() == 409 and gone.text_at("code") == "already_done"
    expect listed(teacher, second).is_empty()
  })
}

test "a minor whose rest outlasts the day is still listed, first, with no time" {
  with_server(() => {
    Shoot { teacher, zoe, .. } = new_shoot()
    _ = put_minor_call(teacher, zoe, second, 60)
    _ = put_minor_call(teacher, post_minor(teacher, "Milo").text_at("id"), second, 0)
    _ = teacher.patch("/minors/{zoe}", `{"rest_minutes":10080}`)
    expect listed(teacher, second) == ["no call Zoe, held", "07:00 Milo"]
    expect put_minor_call(teacher, zoe, second, 5579).text_at("code") == "still_resting"
  })
}

test "a minor may be called at the wrap and no later, though crew may be" {
  with_server(() => {
    Shoot { teacher, gus, zoe, .. } = new_shoot()
    expect put_minor_call(teacher, zoe, first, 720).text_at("call_time") == "19:00"
    for offset in [721, 960] {
      refused = put_minor_call(teacher, zoe, first, offset)
      expect refused.status() == 409 and refused.text_at("code") == "after_wrap"
      expect listed(teacher, first) == ["19:00 Zoe"]
    }

    expect put_minor_call(teacher, zoe, second, 0).text_at("call_time") == "07:00"
    crew = post_call(gus, "Ada", first, 960)
    expect crew.status() == 201 and crew.text_at("call_time") == "23:00"
  })
}

// Calls Zoe and Max at 08:00 on the second day, and then has the first wrap at that time. So her
// rest ends at 20:00, which is after the second day's wrap, and his at 18:00.
fn after_a_night_shoot() -> Shoot {
  shoot = new_shoot()
  for id in [copy shoot.zoe, post_minor(shoot.teacher, "Max", 600).text_at("id")] {
    expect put_minor_call(shoot.teacher, id, second, 60).status() == 200
  }

  expect put_day(shoot.office, first, "20:00", "32:00").status() == 200
  shoot
}

test "a call that's held past the wrap has no time, until the wrap allows one" {
  with_server(() => {
    Shoot { office, teacher, .. } = after_a_night_shoot()
    expect listed(teacher, second) == ["no call Zoe, held", "18:00 Max, held"]
    sheet = teacher.get("/days/{second}/minors")
    expect sheet.json_at("items.0").ends_with(
      `"planned_offset_minutes":60,"offset_minutes":null,"call_time":null,"is_held":true}`
    )
    expect sheet.int_at("items.1.offset_minutes") == 660

    expect put_day(office, second, wrap: "20:00").status() == 200
    expect listed(teacher, second) == ["18:00 Max, held", "20:00 Zoe, held"]
    expect teacher.get("/days/{second}/minors").int_at("items.1.offset_minutes") == 780
  })
}

test "a call in the rest is refused as that first, and is offered no offset past the wrap" {
  with_server(() => {
    Shoot { office, teacher, zoe, .. } = after_a_night_shoot()
    for offset in [60, 750, 779] {
      refused = put_minor_call(teacher, zoe, second, offset)
      expect refused.status() == 409 and refused.text_at("code") == "still_resting"
      expect refused.text_at("error") == "their rest lasts past that day's wrap"
    }

    rested = put_minor_call(teacher, zoe, second, 780)
    expect rested.status() == 409 and rested.text_at("code") == "after_wrap"
    expect put_minor_call(teacher, zoe, second, 5580).status() == 400
    expect teacher.get("/days/{second}/minors").int_at("items.0.planned_offset_minutes") == 60

    _ = put_day(office, second, wrap: "20:00")
    expect put_minor_call(teacher, zoe, second, 779)
      .text_at("error")
      .ends_with("the earliest offset is 780")
  })
}

test "an earlier wrap leaves a planned call with no time, until it's put back" {
  with_server(() => {
    Shoot { office, teacher, zoe, .. } = new_shoot()
    expect put_minor_call(teacher, zoe, first, 600).text_at("call_time") == "17:00"
    expect put_day(office, first, wrap: "16:59").status() == 200
    expect listed(teacher, first) == ["no call Zoe, held"]
    expect put_day(office, first, wrap: "17:00").status() == 200
    expect listed(teacher, first) == ["17:00 Zoe"]
  })
}

test "a call that's already stored after the wrap has no time" {
  with_server(() => {
    Shoot { office, teacher, zoe, .. } = new_shoot()
    _ = put_minor_call(teacher, zoe, second, 0)
    run_sql("update minor_call set planned_offset_minutes = 960")
    expect listed(teacher, second) == ["no call Zoe, held"]
    _ = put_day(office, second, wrap: "23:00")
    expect listed(teacher, second) == ["23:00 Zoe"]
  })
}

test "a call that's set just as the wrap runs late is refused or held" {
  with_server(() => {
    Shoot { office, teacher, zoe, .. } = new_shoot()
    replies = at_once(
      () => put_minor_call(teacher, zoe, second, 0),
      () => put_day(office, first, wrap: "22:00"),
    )

    expect (statuses(replies) == [200, 200] and listed(teacher, second) == ["10:00 Zoe, held"])
      or (statuses(replies) == [409, 200] and listed(teacher, second).is_empty())
  })
}

test "a call that's set just as the day wraps early is refused or has no time" {
  with_server(() => {
    Shoot { office, teacher, zoe, .. } = new_shoot()
    replies = at_once(
      () => put_minor_call(teacher, zoe, second, 600),
      () => put_day(office, second, wrap: "16:59"),
    )

    expect (statuses(replies) == [200, 200] and listed(teacher, second) == ["no call Zoe, held"])
      or (statuses(replies) == [409, 200] and listed(teacher, second).is_empty())
  })
}
