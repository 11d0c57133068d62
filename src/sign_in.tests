import json
import server/scenarios { Reply, TestClient, anonymous, as_user, kill, start }
import ./days { put_day }
import ./main { with_server }

with scenarios

fn try_password(name: Str, password: Str) -> Reply {
  anonymous().post("/login", json.object().put("name", name).put("password", password).finish())
}

pub fn signed_in(name: Str) -> TestClient {
  as_user(name).with_login(try_password(name, "{name}'s password"))
}

test "the office signs in with the password from the settings, and no other" {
  with_server(() => {
    expect try_password("office", "office's password").text_at("token").size > 0
    expect try_password("office", "another password").status() == 401
    expect try_password("nobody", "office's password").status() == 401
  })
}

test "a new name in the settings takes the post, and the last holder's account ends" {
  with_server(() => {
    before = signed_in("office")
    kill()
    start(["OFFICE_NAME=relief", "OFFICE_PASSWORD=relief's password"])
    expect before.get("/days").status() == 401
    expect try_password("office", "office's password").status() == 401
    expect put_day(signed_in("relief"), "2027-03-01").status() == 200
  })
}
