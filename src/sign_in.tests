import json
import shlex
import sql { Sql }
import server/scenarios {
  Reply, TestClient, anonymous, as_user, checkpoint, day, kill, move_clock, program_is_running,
  run_command, start, start_command, wait,
}
import ./days { put_day }
import ./departments { new_head }
import ./main { settings_for, with_server, with_upgraded_server }

with scenarios

fn try_password(name: Str, password: Str) -> Reply {
  anonymous().post("/login", json.object().put("name", name).put("password", password).finish())
}

pub fn signed_in(name: Str) -> TestClient {
  as_user(name).with_login(try_password(name, "{name}'s password"))
}

test "the office signs in with the password from the settings, and no other" {
  with_server(() => {
    expect try_password("office", "office's password").text_at("token").size > 0
    expect try_password("office", "another password").status() == 401
    expect try_password("nobody", "office's password").status() == 401
  })
}

test "a new name in the settings takes the post, and the last holder's account ends" {
  with_server(() => {
    before = signed_in("office")
    kill()
    start(["OFFICE_NAME=relief", "OFFICE_PASSWORD=relief's password"])
    expect before.get("/days").status() == 401
    expect try_password("office", "office's password").status() == 401
    expect put_day(signed_in("relief"), "2027-03-01").status() == 200
  })
}

test "a start that's refused leaves both accounts, and its names can be used once it's mended" {
  with_server(() => {
    start(settings_for("office", "tutor"))
    (office, teacher) = (signed_in("office"), signed_in("tutor"))
    _ = new_head(office, "gus")

    since = checkpoint()
    start(
      settings_for("relief", "coach") + [
        each(
          "TEACHER_PASSWORD=x",
          "TEACHER_NAME=gus",
          "TEACHER_NAME=teacher",
          "TEACHER_NAME=relief",
          "OFFICE_PASSWORD=x",
          "HOST=0.0.0.0",  // That needs HOSTS too.
        ),
      ]
    )
    expect not program_is_running() and since.exit_codes().last() == some(2)

    start(settings_for("office", "tutor") + ["HOST=127.0.0.1"])
    expect program_is_running()
    expect office.get("/heads").status() == 200 and teacher.get("/minors").status() == 200
    for name in ["relief", "coach"] {
      expect try_password(name, "{name}'s password").status() == 401
    }

    start(settings_for("relief", "coach"))
    expect office.get("/days").status() == 401 and teacher.get("/days").status() == 401
    expect signed_in("relief").get("/heads").status() == 200
    expect signed_in("coach").get("/minors").status() == 200
  })
}

test "a start on a port that's in use leaves both accounts" {
  with_server(() => {
    (office, teacher) = (signed_in("office"), signed_in("teacher"))
    expect run_command(shlex.join(settings_for("relief", "coach"))).exit_code == 1
    expect office.get("/heads").status() == 200 and teacher.get("/minors").status() == 200
  })
}

test "when copies start at once, those that agree all run, and one that's refused replaces nobody" {
  with_server(() => {
    teacher = each("coach", "gus")
    _ = new_head(signed_in("office"), "gus")
    wanted = [settings_for("relief", "coach"), settings_for("relief", teacher)]
    copies = simulate(only: [], () => {
      started = List.filled_by(2, i => start_command(shlex.join(wanted[i] + ["PORT={9001 + i}"])))
      wait(10s)
      started
    })

    expect copies[0].exit_code() is none
    expect copies[1].exit_code() == if teacher == "gus" { some(2) } else { none }
    expect signed_in("relief").get("/heads").status() == 200
    expect signed_in("coach").get("/minors").status() == 200
  })
}

test "a name that held a post under an earlier build can't hold one again" {
  // That build's hash of "Émile", and of "ÉMILE".
  rows: [Sql] = [
    "insert into st_added_admin values ('afb4b674db82eb614f344e86306dbb80fb08d5fa1df423da1bac63ed42200bb6')",
  ]
  with_upgraded_server(:before_used_names, rows, () => {
    since = checkpoint()
    start(settings_for("office", each("Émile", "ÉMILE")))
    expect not program_is_running() and since.exit_codes().last() == some(2)
    start(settings_for("office", "Emile"))
    expect signed_in("Emile").get("/minors").status() == 200
  })
}

test "a former holder's name counts as new if a letter outside ASCII is in another case" {
  with_server(() => {
    for name in ["ÉMILE", "tutor"] {
      start(settings_for("office", name))
      expect program_is_running()
    }

    since = checkpoint()
    start(settings_for("office", "Émile"))
    expect not program_is_running() and since.exit_codes().last() == some(2)
    start(settings_for("office", "émile"))
    expect signed_in("émile").get("/minors").status() == 200
  })
}

test "a session outlasts a restart, and ends at a logout" {
  with_server(() => {
    office = signed_in("office")
    kill()
    start([])
    expect office.get("/days").status() == 200
    expect office.post("/logout", "").status() == 204
    expect office.get("/days").status() == 401
  })
}

test "a session lasts 30 days, whether or not it's used" {
  with_server(() => {
    name = each("office", "teacher", "gus")
    _ = new_head(signed_in("office"), "gus")
    (busy, idle) = (signed_in(name), signed_in(name))
    for _ in 0..29 {
      move_clock(day)
      expect busy.get("/days").status() == 200
    }

    move_clock(day - 1m)
    for session in [copy busy, copy idle] { expect session.get("/days").status() == 200 }
    move_clock(2m)
    for session in [busy, idle] { expect session.get("/days").status() == 401 }
    expect signed_in(name).get("/days").status() == 200
  })
}

test "an account has 20 sessions, and one more ends the one that was used longest ago" {
  with_server(() => {
    sessions = List.filled_by(20, _ => {
      move_clock(1h)
      signed_in("office")
    })

    expect sessions[0].get("/days").status() == 200
    expect signed_in("office").get("/days").status() == 200
    for at, session in sessions {
      expect session.get("/days").status() == if at == 1 { 401 } else { 200 }
    }
  })
}

test "a new password ends the old one, and its sessions" {
  with_server(() => {
    (here, elsewhere) = (signed_in("office"), signed_in("office"))
    guess = `{"password":"just a guess","new_password":"quiet on the set"}`
    expect here.post("/password", guess).status() == 403

    changed = here.post("/password", guess.replace("just a guess", "office's password"))
    expect as_user("office").with_login(changed).get("/days").status() == 200
    expect elsewhere.get("/days").status() == 401
    expect try_password("office", "office's password").status() == 401
    expect try_password("office", "quiet on the set").status() == 200
  })
}
