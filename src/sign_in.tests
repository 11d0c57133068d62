import json
import server/scenarios { Reply, TestClient, anonymous, as_user, day, kill, move_clock, start }
import ./departments { new_head }
import ./main { with_server }

with scenarios

pub fn try_password(name: Str, password: Str) -> Reply {
  anonymous().post("/login", json.object().put("name", name).put("password", password).finish())
}

pub fn signed_in(name: Str) -> TestClient {
  as_user(name).with_login(try_password(name, "{name}'s password"))
}

test "the office signs in with the password from the settings, and no other" {
  with_server(() => {
    expect try_password("office", "office's password").text_at("token").size > 0
    expect try_password("office", "another password").status() == 401
    expect try_password("nobody", "office's password").status() == 401
  })
}

test "a session outlasts a restart, and ends at a logout" {
  with_server(() => {
    office = signed_in("office")
    kill()
    start([])
    expect office.get("/days").status() == 200
    expect office.post("/logout", "").status() == 204
    expect office.get("/days").status() == 401
  })
}

test "a session lasts 30 days, whether or not it's used" {
  with_server(() => {
    name = each("office", "teacher", "gus")
    _ = new_head(signed_in("office"), "gus")
    (busy, idle) = (signed_in(name), signed_in(name))
    for _ in 0..29 {
      move_clock(day)
      expect busy.get("/days").status() == 200
    }

    move_clock(day - 1m)
    for session in [copy busy, copy idle] { expect session.get("/days").status() == 200 }
    move_clock(2m)
    for session in [busy, idle] { expect session.get("/days").status() == 401 }
    expect signed_in(name).get("/days").status() == 200
  })
}

test "an account has 20 sessions, and one more ends the one that was used longest ago" {
  with_server(() => {
    sessions = List.filled_by(20, _ => {
      move_clock(1h)
      signed_in("office")
    })

    expect sessions[0].get("/days").status() == 200
    expect signed_in("office").get("/days").status() == 200
    for at, session in sessions {
      expect session.get("/days").status() == if at == 1 { 401 } else { 200 }
    }
  })
}

test "a new password ends the old one, and its sessions" {
  with_server(() => {
    (here, elsewhere) = (signed_in("office"), signed_in("office"))
    guess = `{"password":"just a guess","new_password":"quiet on the set"}`
    expect here.post("/password", guess).status() == 403

    changed = here.post("/password", guess.replace("just a guess", "office's password"))
    expect as_user("office").with_login(changed).get("/days").status() == 200
    expect elsewhere.get("/days").status() == 401
    expect try_password("office", "office's password").status() == 401
    expect try_password("office", "quiet on the set").status() == 200
  })
}
