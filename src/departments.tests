import server/scenarios { Reply, TestClient }
import ./days { put_day }
import ./main { with_server }
import ./sign_in { signed_in }

with scenarios

pub fn post_department(office: TestClient, name: Str) -> Reply {
  office.post("/departments", json.object().put("name", name).finish())
}

pub fn post_head(office: TestClient, name: Str, department_id: Int) -> Reply {
  login = json.object().put("name", name).put("password", "{name}'s password")
  office.post("/heads", login.put("department_id", department_id).finish())
}

// Adds a department, and returns its head, signed in.
pub fn new_head(office: TestClient, name: Str) -> TestClient {
  id = post_department(office, "{name}'s crew").int_at("id")
  expect post_head(office, name, id).status() == 201
  signed_in(name)
}

// Adds Gil as another head of the first department, and returns him, signed in.
pub fn second_head(office: TestClient) -> TestClient {
  id = office.get("/departments").int_at("items.0.id")
  expect post_head(office, "gil", id).status() == 201
  signed_in("gil")
}

test "the office adds a head, who can sign in until they're removed" {
  with_server(() => {
    office = signed_in("office")
    gus = new_head(office, "gus")
    expect gus.get("/days").status() == 200
    expect office.get("/departments").text_at("items.0.name") == "gus's crew"

    id = office.get("/heads").text_at("items.0.id")
    expect office.delete("/heads/{id}").status() == 204
    expect office.delete("/heads/{id}").status() == 404
    expect office.get("/heads").int_at("items.size") == 0
    expect gus.get("/days").status() == 401
  })
}

test "a head needs a department, a free name and a fair password" {
  with_server(() => {
    office = signed_in("office")
    id = post_department(office, "Grip").int_at("id")
    expect post_department(office, "Grip").status() == 409
    expect post_department(office, " ").status() == 400
    expect post_head(office, "gus", id + 99).status() == 404
    expect post_head(office, "Office", id).status() == 409
    expect office.post("/heads", `{"name":"gus","password":"x","department_id":1}`).status() == 400
    expect office.get("/heads").int_at("items.size") == 0
  })
}

test "a head can't do the office's work" {
  with_server(() => {
    gus = new_head(signed_in("office"), "gus")
    expect put_day(gus, "2027-03-01").status() == 403
    expect post_department(gus, "Camera").status() == 403
    expect post_head(gus, "cam", 1).status() == 403
    expect gus.get("/heads").status() == 403
  })
}
