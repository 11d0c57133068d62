import codec
import server/scenarios { Reply, TestClient, anonymous, checkpoint, kill, start }
import server/test_db
import ./crew_calls { post_call }
import ./days { put_day }
import ./departments { new_head, post_department }
import ./main { run_sql, settings_for, with_server }
import ./sign_in { signed_in }

with scenarios

pub fn post_minor(client: TestClient, name: Str, rest: Int = 12 * 60) -> Reply {
  client.post("/minors", json.object().put("name", name).put("rest_minutes", rest).finish())
}

test "the teacher keeps the roll of minors, each with a rest" {
  with_server(() => {
    teacher = signed_in("teacher")
    path = "/minors/{post_minor(teacher, "Zoe").text_at("id")}"
    expect post_minor(teacher, "Milo").status() == 201
    expect post_minor(teacher, "Kit", 0).text_at("field") == "rest_minutes"
    expect post_minor(teacher, "Kit", 7 * 24 * 60 + 1).text_at("field") == "rest_minutes"
    expect teacher.patch(path, `{"rest_minutes":0}`).text_at("field") == "rest_minutes"
    expect teacher.post("/minors", `{"name":"Kit"}`).status() == 400
    expect teacher.patch(path, `{"rest_minutes":840}`).status() == 200

    roll = teacher.get("/minors")
    expect roll.int_at("items.size") == 2 and roll.text_at("items.0.name") == "Milo"
    expect roll.text_at("items.1.name") == "Zoe" and roll.int_at("items.1.rest_minutes") == 840

    expect teacher.delete(path).status() == 204
    expect teacher.get("/minors").int_at("items.size") == 1
  })
}

test "neither the office nor a head reaches the roll" {
  with_server(() => {
    office = signed_in("office")
    path = "/minors/{post_minor(signed_in("teacher"), "Zoe").text_at("id")}"
    for (other, status) in [(new_head(office, "gus"), 403), (office, 403), (anonymous(), 401)] {
      expect other.get("/minors").status() == status
      expect post_minor(other, "Kit").status() == status
      expect other.patch(path, `{"rest_minutes":1}`).status() == status
      expect other.delete(path).status() == status
    }
  })
}

test "the office can't remove the teacher, and the teacher is neither the office nor a head" {
  with_server(() => {
    (office, teacher) = (signed_in("office"), signed_in("teacher"))
    id = test_db.rows("select member_id from post where title = 'teacher'")[0][0]
      else panic("no id")
    expect office.delete("/heads/{id}").status() == 404
    expect put_day(teacher, "2027-03-01").status() == 403
    expect post_call(teacher, "Ada", "2027-03-01", 0).status() == 403
    expect teacher.get("/minors").status() == 200
  })
}

// Listing the teacher as a head takes the request past the route's own check, so that only the
// office's permission stands in its way, as it would for a route that resets a password.
test "the office's permission doesn't cover the teacher's account, whoever holds either post" {
  with_server(() => {
    (office_name, teacher_name) = (each("office", "relief"), each("teacher", "tutor"))
    start(settings_for(office_name, teacher_name))
    (office, teacher) = (signed_in(office_name), signed_in(teacher_name))
    _ = post_department(office, "Grip")
    run_sql("""
      insert into head (member_id, department_id, name)
      select member_id, department.id, title from post, department where title = 'teacher'
      """)

    refused = office.delete("/heads/{office.get("/heads").text_at("items.0.id")}")
    expect refused.status() == 403 and refused.text_at("code") == "outranked"
    expect teacher.get("/minors").status() == 200
  })
}

test "a new teacher gets the roll, and the last one loses it" {
  with_server(() => {
    before = signed_in("teacher")
    _ = post_minor(before, "Zoe")
    kill()
    start(["TEACHER_NAME=tutor", "TEACHER_PASSWORD=tutor's password"])
    expect before.get("/minors").status() == 401
    expect signed_in("tutor").get("/minors").text_at("items.0.name") == "Zoe"
  })
}

test "an account that the office made can't become the teacher's by having the name" {
  with_server(() => {
    tutor = new_head(signed_in("office"), "tutor")
    kill()
    since = checkpoint()
    start(["TEACHER_NAME=tutor", "TEACHER_PASSWORD=tutor's password"])
    expect since.exit_codes() == [2]

    start(["TEACHER_NAME=teacher"])
    expect tutor.get("/minors").status() == 403
  })
}

test "a substitute doesn't keep the roll when the settings name the first teacher again" {
  with_server(() => {
    _ = post_minor(signed_in("teacher"), "Zoe")
    start(["TEACHER_NAME=tutor", "TEACHER_PASSWORD=tutor's password"])
    tutor = signed_in("tutor")
    kill()
    since = checkpoint()
    start(["TEACHER_NAME=teacher", "TEACHER_PASSWORD=teacher's password"])
    expect since.exit_codes() == [2]

    start(["TEACHER_NAME=returned", "TEACHER_PASSWORD=returned's password"])
    expect tutor.get("/minors").status() == 401
    expect signed_in("returned").get("/minors").contains("Zoe")
  })
}

test "the teacher reads a long roll without putting a minor's name in a URL" {
  with_server(() => {
    teacher = signed_in("teacher")
    for n in 0..201 { _ = post_minor(teacher, "Zoe Quill {n}") }
    roll = teacher.get("/minors")
    next = json.parse(roll.body).at("next").opt_text() else ""
    expect not (codec.from_base64(next) else panic("not base64")).contains("Zoe Quill")
    expect roll.int_at("items.size") == 201
  })
}
