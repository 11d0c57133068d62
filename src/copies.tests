import server/scenarios { Reply, TestClient }
import ./crew { post_member }
import ./crew_calls { call_member, call_with, calls_on, post_call }
import ./days { put_day }
import ./departments { second_head }
import ./main { at_once, with_server }
import ./minor_calls { put_minor_call }
import ./shoot { Shoot, first, new_shoot, second, third }
import ./turnaround { shorts }

with scenarios

pub fn copy_day(head: TestClient, from: Str, to: Str, location: Str? = none) -> Reply {
  var body = json.object().put("from", from)
  if location is some(place) { body = body.put("location", place) }
  head.post("/days/{to}/calls/copy", body.finish())
}

// Returns how many calls were copied, and how many were skipped.
fn counts(reply: Reply) -> (Int, Int) {
  expect reply.status() == 200
  (reply.int_at("copied"), reply.int_at("skipped"))
}

fn sheet(head: TestClient, date: Str) -> List<Text> {
  calls_on(head, date).map(call => "{call.call_time} {call.name}, {call.role}, {call.location}")
}

test "a copy calls the department's members who aren't called yet, and nobody else" {
  with_server(() => {
    Shoot { office, teacher, gus, cam, ada, bo, zoe, .. } = new_shoot([first, second, third])
    _ = call_member(gus, ada, first, -45)
    _ = call_member(gus, bo, first, 30)
    _ = post_call(gus, "Cy", first, 0)
    expect call_member(cam, post_member(cam, "Dee").text_at("id"), first).status() == 201
    expect put_minor_call(teacher, zoe, first, 0).status() == 200
    _ = put_day(office, second, "08:00")
    _ = call_member(gus, bo, second, 0, "Stage 1")

    expect counts(copy_day(gus, first, second, "Beach")) == (1, 2)
    expect sheet(gus, second) == ["07:15 Ada, Rigger, Beach", "08:00 Bo, Dolly Grip, Stage 1"]
    expect sheet(cam, second).is_empty()
    expect teacher.get("/days/{second}/minors").int_at("items.size") == 0
    expect counts(copy_day(gus, first, second, "Beach")) == (0, 3)
    for other in [office, teacher] { expect copy_day(other, first, third).status() == 403 }
  })
}

test "a copy from a later day keeps each call's own role and location, and is the member's" {
  with_server(() => {
    Shoot { gus, ada, bo, .. } = new_shoot([first, second, third])
    _ = gus.post("/days/{third}/calls", call_with([("crew_id", ada), ("role", "Driver")]))
    _ = call_member(gus, bo, third, 30, "Beach")
    _ = post_call(gus, "Ada", first, 60)
    expect counts(copy_day(gus, third, first)) == (2, 0)
    expect sheet(gus, first)
      == ["07:00 Ada, Driver, Quarry", "07:30 Bo, Dolly Grip, Beach", "08:00 Ada, Grip, Stage 1"]
    expect call_member(gus, ada, first).text_at("code") == "already_called"
    expect counts(copy_day(gus, second, first)) == (0, 0)
  })
}

test "a refused copy copies nothing" {
  with_server(() => {
    Shoot { office, gus, ada, bo, .. } = new_shoot([first, second, third])
    _ = call_member(gus, ada, first, -45)
    _ = call_member(gus, bo, first, 30)
    for general_call in ["00:30", "00:44", "99:30"] {
      _ = put_day(office, second, general_call, "99:59")
      expect copy_day(gus, first, second).status() == 400 and sheet(gus, second).is_empty()
    }

    expect copy_day(gus, second, second).status() == 400
    expect copy_day(gus, "2027-03-09", "2027-03-09").status() == 400
    expect copy_day(gus, "2027-03-09", second).status() == 404
    expect copy_day(gus, first, "2027-03-09").status() == 404
    expect copy_day(gus, "soon", third).text_at("field") == "from"
    expect copy_day(gus, first, third, " ").text_at("field") == "location"

    _ = put_day(office, second, "00:45")
    expect counts(copy_day(gus, first, second)) == (2, 0)
    expect sheet(gus, second) == ["00:00 Ada, Rigger, Quarry", "01:15 Bo, Dolly Grip, Quarry"]
    expect shorts(gus, second) == ["Ada 300", "Bo 345"]
  })
}

test "a call that's skipped doesn't have to fit the day" {
  with_server(() => {
    Shoot { office, gus, ada, bo, .. } = new_shoot([first, second, third])
    _ = call_member(gus, ada, first, -45)
    _ = call_member(gus, bo, first, 30)
    _ = post_call(gus, "Cy", first, -45)
    _ = put_day(office, second, "00:30")
    _ = call_member(gus, ada, second)
    expect counts(copy_day(gus, first, second)) == (1, 2)
  })
}

test "a removed member's call isn't copied" {
  with_server(() => {
    Shoot { gus, ada, bo, .. } = new_shoot([first, second, third])
    for id in [copy ada, bo] { _ = call_member(gus, id, first) }
    expect gus.delete("/crew/{ada}").status() == 204
    expect counts(copy_day(gus, first, second)) == (1, 1)
    expect sheet(gus, second) == ["07:00 Bo, Dolly Grip, Quarry"]
  })
}

test "a retry of a copy gets the first counts, even if a reply is lost" {
  with_server(() => {
    Shoot { gus, ada, .. } = new_shoot([first, second, third])
    _ = call_member(gus, ada, first)
    retrying = gus.with_header("idempotency-key", "k")
    _ = simulate(only: [:lost_reply], () => copy_day(retrying, first, second))
    expect counts(copy_day(retrying, first, second)) == (1, 0)
  })
}

test "when two heads copy a day at once, each member is copied once" {
  with_server(() => {
    Shoot { office, gus, ada, bo, .. } = new_shoot([first, second, third])
    for id in [ada, bo] { _ = call_member(gus, id, first) }
    gil = second_head(office)
    replies = at_once(() => copy_day(gus, first, second), () => copy_day(gil, first, second))
    expect replies.map(reply => counts(reply)).sorted() == [(0, 2), (2, 0)]
    expect sheet(gus, second) == ["07:00 Ada, Rigger, Quarry", "07:00 Bo, Dolly Grip, Quarry"]
  })
}

test "when a member is called just as their day is copied, one of the two makes their call" {
  with_server(() => {
    Shoot { office, gus, ada, .. } = new_shoot([first, second, third])
    _ = call_member(gus, ada, first)
    gil = second_head(office)
    replies = at_once(() => copy_day(gus, first, second), () => call_member(gil, ada, second, 30))

    if counts(replies[0]) == (1, 0) {
      expect replies[1].text_at("code") == "already_called"
      expect sheet(gus, second) == ["07:00 Ada, Rigger, Quarry"]
    } else {
      expect counts(replies[0]) == (0, 1) and replies[1].status() == 201
      expect sheet(gus, second) == ["07:30 Ada, Rigger, Quarry"]
    }
  })
}
