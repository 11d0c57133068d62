import server/scenarios { Reply, TestClient, anonymous }
import ./departments { new_head }
import ./main { with_server }
import ./sign_in { signed_in }

with scenarios

pub fn post_minor(client: TestClient, name: Str, rest: Int = 12 * 60) -> Reply {
  client.post("/minors", json.object().put("name", name).put("rest_minutes", rest).finish())
}

test "the teacher keeps the roll of minors, each with a rest" {
  with_server(() => {
    teacher = signed_in("teacher")
    path = "/minors/{post_minor(teacher, "Zoe").text_at("id")}"
    expect post_minor(teacher, "Milo").status() == 201
    expect post_minor(teacher, "Kit", 0).text_at("field") == "rest_minutes"
    expect post_minor(teacher, "Kit", 7 * 24 * 60 + 1).text_at("field") == "rest_minutes"
    expect teacher.patch(path, `{"rest_minutes":0}`).text_at("field") == "rest_minutes"
    expect teacher.post("/minors", `{"name":"Kit"}`).status() == 400
    expect teacher.patch(path, `{"rest_minutes":840}`).status() == 200

    roll = teacher.get("/minors")
    expect roll.int_at("items.size") == 2 and roll.text_at("items.0.name") == "Milo"
    expect roll.text_at("items.1.name") == "Zoe" and roll.int_at("items.1.rest_minutes") == 840

    expect teacher.delete(path).status() == 204
    expect teacher.get("/minors").int_at("items.size") == 1
  })
}

test "neither the office nor a head reaches the roll" {
  with_server(() => {
    office = signed_in("office")
    path = "/minors/{post_minor(signed_in("teacher"), "Zoe").text_at("id")}"
    for (other, status) in [(new_head(office, "gus"), 403), (office, 403), (anonymous(), 401)] {
      expect other.get("/minors").status() == status
      expect post_minor(other, "Kit").status() == status
      expect other.patch(path, `{"rest_minutes":1}`).status() == status
      expect other.delete(path).status() == status
    }
  })
}

test "the teacher gets a long roll at once, with no cursor to put a minor's name in a URL" {
  with_server(() => {
    teacher = signed_in("teacher")
    for n in 0..201 { _ = post_minor(teacher, "Zoe Quill {n}") }
    roll = teacher.get("/minors")
    expect json.parse(roll.body).root().get("next") is none
    expect roll.int_at("items.size") == 201
  })
}
