import json
import server/scenarios { Reply, TestClient, anonymous, as_user, kill, start }
import ./days { put_day }
import ./main { with_server }

with scenarios

fn try_password(name: Str, password: Str) -> Reply {
  anonymous().post("/login", json.object().put("name", name).put("password", password).finish())
}

pub fn signed_in(name: Str) -> TestClient {
  as_user(name).with_login(try_password(name, "{name}'s password"))
}

test "the office signs in with the password from the settings, and no other" {
  with_server(() => {
    expect try_password("office", "office's password").text_at("token").size > 0
    expect try_password("office", "another password").status() == 401
    expect try_password("nobody", "office's password").status() == 401
  })
}

test "a new name in the settings takes the post, and the last holder's account ends" {
  with_server(() => {
    before = signed_in("office")
    kill()
    start(["OFFICE_NAME=relief", "OFFICE_PASSWORD=relief's password"])
    expect before.get("/days").status() == 401
    expect try_password("office", "office's password").status() == 401
    expect put_day(signed_in("relief"), "2027-03-01").status() == 200
  })
}

test "a session outlasts a restart, and ends at a logout" {
  with_server(() => {
    office = signed_in("office")
    kill()
    start([])
    expect office.get("/days").status() == 200
    expect office.post("/logout", "").status() == 204
    expect office.get("/days").status() == 401
  })
}

test "a new password ends the old one, and its sessions" {
  with_server(() => {
    (here, elsewhere) = (signed_in("office"), signed_in("office"))
    guess = `{"password":"just a guess","new_password":"quiet on the set"}`
    expect here.post("/password", guess).status() == 403

    changed = here.post("/password", guess.replace("just a guess", "office's password"))
    expect as_user("office").with_login(changed).get("/days").status() == 200
    expect elsewhere.get("/days").status() == 401
    expect try_password("office", "office's password").status() == 401
    expect try_password("office", "quiet on the set").status() == 200
  })
}
